import random
import ./samples
import ./scuffs

// Returns as many bytes as the symbol holds.
fn random_text(edit rng: random.Rng, layout: Layout) -> List<u8> {
  List.filled_by(layout.data_size() - 2, _ => u8(rng.below(256)))
}

fn every_layout() -> List<Layout> {
  List.filled_by(16, at => Layout { version: 1 + at / 4, level: layouts.Level.all[at % 4] })
}

test "a clean symbol needs no repair, in every layout, mask and turn" {
  for layout in every_layout() {
    for mask in 0..8 {
      for quarter_turns in 0..4 {
        readings =
          read(scuffs.turned_clockwise(samples.draw_text("Navel", layout, mask), quarter_turns))
        expect readings.size == 1
        expect readings[0].text == "Navel".bytes and readings[0].blocks.layout == layout
        expect readings[0].quarter_turns == quarter_turns
        expect readings[0].repaired_squares == 0 and readings[0].repaired_codewords == 0
      }
    }
  }
}

test "the worst damage within the capacity is repaired, and counted" (
  mask: Mask,
  quarter_turns: QuarterTurns,
  seed: u64,
) {
  var rng = random.new(seed)
  for layout in every_layout() {
    text = random_text(edit rng, layout)
    var symbol = samples.draw_text(text, layout, mask)
    flipped = scuffs.spoil_codewords(edit symbol, edit rng, layout, layout.block_plan().capacity)
      + scuffs.spoil_patterns(edit symbol, edit rng)
      + scuffs.spoil_format(edit symbol, edit rng)

    readings = read(scuffs.turned_clockwise(symbol, quarter_turns))
    found = readings.filter(reading => reading.blocks.layout == layout)
    expect found.size == 1
    expect found[0].text == text and found[0].quarter_turns == quarter_turns
    expect found[0].repaired_squares == flipped
    expect found[0].repaired_codewords == layout.block_plan().count * layout.block_plan().capacity
  }
}

test "one codeword beyond the capacity is refused" (mask: Mask, seed: u64) {
  var rng = random.new(seed)
  for layout in every_layout() {
    var symbol = samples.draw_text(random_text(edit rng, layout), layout, mask)
    _ = scuffs.spoil_codewords(edit symbol, edit rng, layout, layout.block_plan().capacity + 1)
    expect read(symbol).is_empty()
  }
}

// Makes one square unsure in each of the first `count` codewords of every block.
fn doubt_codewords(edit symbol: Grid, edit rng: random.Rng, layout: Layout, count: Size) {
  positions = patterns.data_positions(layout.version)
  scuffs.make_unsure(
    edit symbol,
    List.filled_by(count * layout.block_plan().count, at => positions[8 * at + rng.below(8)]),
  )
}

test "every layout is read with as many unsure codewords as it can take, and no more" (
  mask: Mask,
  seed: u64,
) {
  var rng = random.new(seed)
  for layout in every_layout() {
    text = random_text(edit rng, layout)
    var symbol = samples.draw_text(text, layout, mask)
    doubt_codewords(edit symbol, edit rng, layout, layout.block_plan().parity_size - 3)
    expect read(symbol).map(reading => (reading.text, reading.repaired_squares)) == [(text, 0)]

    doubt_codewords(edit symbol, edit rng, layout, layout.block_plan().parity_size - 2)
    expect read(symbol).is_empty()
  }
}

test "a symbol with both copies of its format marks unreadable is refused" {
  var symbol = samples.draw_text("Navel", Layout { version: 1, level: :high }, 3)
  for positions in patterns.format_positions(1) {
    _ = scuffs.flip_bits(edit symbol, positions, 0b1111)
  }

  expect read(symbol).is_empty()
}

test "a blank grid has nothing to read" {
  version = each(1..5)
  square = each(grid.Square.all)
  expect read(Grid.of(version, grid.positions(version).map(_ => square))).is_empty()
}
