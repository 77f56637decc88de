import codec
import random
import ./qr/bits
import ./qr/codewords
import ./qr/format_marks { Format }
import ./qr/masks
import ./qr/patterns
import ./qr/samples
import ./qr/scuffs
import ./record { Date }
import ./tests/helpers {
  Orchard, Turns, carton_of, grid_from, grid_of, label_for, packing_day, scan_of,
}
import ./tests/solved
import ./tests/smudged { Smudged, area, label_21_medium, label_25_high, label_33_high, printed }

test "a clean label gives back its record" {
  carton = carton_of("D1234-07", "1")
  symbol = encode(carton, 25)
  expect decode(symbol.squares, symbol.side) == Scan {
    record: carton,
    text: "D1234-07:1:20270108".bytes,
    level: :high,
    quarter_turns: 0,
    repaired_squares: 0,
    repaired_codewords: 0,
    unsure_squares: 0,
    unsure_codewords: 0,
    spare: 14,
  }
}

test "a label has the strongest level that fits, in the smallest size for it" {
  expect label_for(carton_of("D1234", "1"), 21) == "21 quartile D1234:1:20270108"

  carton = carton_of(grade: "1")
  expect label_for(carton, each(21, 24)) == "21 medium D1234-07:1:20270108"
  expect label_for(carton, each(25, Int.max_value())) == "25 high D1234-07:1:20270108"

  accented = carton_of("Môreson blok 7", "1")
  expect label_for(accented, 25) == "25 medium Môreson blok 7:1:20270108"
  expect label_for(accented, 29) == "29 high Môreson blok 7:1:20270108"
}

test "an ordinary label has the mask with the lowest penalty" (orchard: Orchard) {
  carton = carton_of(orchard, "1")
  written = writer.write(carton.text(), 33) else panic("it fits")
  expect written.map(symbol => masks.penalty(symbol.grid)).min()
    == masks.penalty(grid_of(encode(carton, 33)))
}

test "a record that can't be written is refused" {
  expect encode(carton_of("", "1"), 33) fails :no_orchard
  expect encode(carton_of("A", ""), 33) fails :no_grade
  expect encode(carton_of("A", "1:2"), 33) fails :colon_in_grade
  expect encode(carton_of("A", "1", packed: Date { ..packing_day, day: 32 }), 33) fails :bad_date
  expect encode(carton_of("A", "1"), 20) fails :side_too_small
  expect encode(carton_of("Sondagsriviervallei", "1"), 21) fails :too_long
  expect encode(carton_of("7".repeat(1_000_000), "1"), 33) fails :too_long
}

test "a grid that isn't one of ours is refused" {
  expect decode([], 0) fails :bad_size
  expect decode(List.filled(441, u8(0)), -21) fails :bad_size
  expect decode(List.filled(441, u8(0)), 25) fails :bad_size
  expect decode(List.filled(37 * 37, u8(0)), 37) fails :bad_size
  expect decode(List.filled(441, u8(255)), 21) fails :bad_square
  expect decode(List.filled(441, u8(3)), 21) fails :bad_square
  expect decode(List.filled(441, u8(3)), 25) fails :bad_size
  expect decode(List.filled(441, u8(0)), 21) fails :unreadable
  expect decode(List.filled(625, u8(2)), 25) fails :unreadable

  advert = writer.write("EAT MORE ORANGES", 21) else panic("it fits")
  expect scan_of(advert[0].grid) fails :not_a_record
}

const low_25 = Layout { version: 2, level: :low }
const low_33 = Layout { version: 4, level: :low }

// Spells the usual record as one byte segment, which isn't how `encode` would.
fn byte_segment() -> List<Bool> {
  text = "D1234-07:1A:20270108"
  var stream = List<Bool>()
  bits.append(edit stream, 0b0100, 4)
  bits.append(edit stream, text.size, 8)
  stream + bits.from_bytes(text)
}

test "another writer's segments and padding are read" {
  var stream = byte_segment()
  stream.grow_to(8 * low_25.data_size(), false)

  scan = scan_of(samples.draw_stream(stream, low_25, each(0..8)))
  expect scan.record == carton_of()
  expect (scan.level, scan.repaired_squares, scan.repaired_codewords, scan.spare) == (:low, 0, 0, 4)
}

test "a symbol with an ECI segment is unreadable" {
  var eci = List<Bool>()
  bits.append(edit eci, 0b0111_00011010, 12)
  expect scan_of(samples.draw_stream(eci + byte_segment(), low_25, each(0..8))) fails :unreadable
}

test "a symbol with no segments isn't a record" {
  expect scan_of(samples.draw_stream([], low_25, each(0..8))) fails :not_a_record
}

test "a mirror image is refused" {
  version = each(1..5)
  symbol = encode(carton_of("D1234-07".repeat(version), "1"), layouts.side_of(version))
  expect symbol.side == layouts.side_of(version)

  mirrored = symbol.squares.chunks(symbol.side).map(row => row.reversed()).flat_map(row => copy row)
  expect scan_of(
    scuffs.turned_clockwise(to_grid(mirrored, symbol.side), each(0..4))
  ) fails :unreadable
}

test "noise is refused" (version: layouts.Version, seed: u64) {
  var rng = random.new(seed)
  side = layouts.side_of(version)
  expect decode(List.filled_by(side * side, _ => u8(rng.below(2))), side) fails :unreadable
}

test "a grid that's within the capacity of two records is refused" {
  sampled = solved.grid_of_two_records()
  expect reader.read(sampled).map(reading => reading.quarter_turns) == [0, 1]
  expect scan_of(scuffs.turned_clockwise(sampled, each(0..4))) fails :ambiguous
}

test "a clean drawing that's within the capacity of another record is refused" {
  carton = solved.ambiguous_after_half_turn()
  drawing = samples.draw_text(carton.text(), low_33, 2)

  [own, other] = reader.read(drawing) else panic("there are two readings")
  expect own.text == carton.text() and own.repaired_squares == 0
  expect other.quarter_turns == 2 and other.text != own.text
  expect scan_of(drawing) fails :ambiguous
  expect scan_of(grid_of(encode(carton, 33))).record == carton
}

test "a label that also reads upside down has its true turn and counts" {
  carton = solved.alike_upside_down()
  var sampled = samples.draw_text(carton.text(), low_33, 0)
  flipped = each(0..3)
  for column in 0..flipped { scuffs.flip(edit sampled, Position { row: 0, column }) }
  if each(false, true) { scuffs.make_unsure(edit sampled, area((2, 3), (1, 7))) }
  expect reader.read(sampled).map(reading => reading.quarter_turns) == [0, 2]

  quarter_turns = each(0..4)
  scan = scan_of(scuffs.turned_clockwise(sampled, quarter_turns))
  expect (scan.quarter_turns, scan.repaired_squares, scan.repaired_codewords)
    == (quarter_turns, flipped, 0)
}

test "a label is never written so that it reads as two records" {
  carton = solved.ambiguous_after_quarter_turn()
  expect scan_of(samples.draw_text(carton.text(), low_33, 0)) fails :ambiguous

  symbol = encode(carton, 33)
  scan = scan_of(scuffs.turned_clockwise(grid_of(symbol), each(0..4)))
  expect scan.record == carton and scan.repaired_squares == 0
}

// With this square flipped, another record's label has ten wrong codewords, which is its capacity.
fn barely_ambiguous() -> Smudged {
  printed(solved.one_square_from_ambiguous(), 33, 33, :low).flipped(25, [3])
}

// One wrong square is enough for the exception in `label_reads_back`, if the orchard is solved for.
// The grid is refused though one label is nearer, by rule 1 in NOTES.md.
test "a label that one wrong square makes ambiguous is refused" {
  carton = solved.one_square_from_ambiguous()
  expect scan_of(grid_of(encode(carton, 33))).record == carton
  expect barely_ambiguous().outcome() == "ambiguous"
}

test "the wider capacity decides whether a grid is ambiguous" {
  var label = barely_ambiguous()
  expect label.outcome() == "ambiguous"

  // An unsure codeword that was right takes the other label past its capacity.
  label = label.unsure((22, 22), (6, 6))
  expect label.outcome() == "repaired 1/1, unsure 1/1, spare 8"

  // It's within its capacity again once four of those ten are unsure too.
  for (row, column) in [(1, 32), (1, 29), (22, 29), (21, 23)] {
    expect label.outcome() != "ambiguous"
    label = label.unsure((row, row), (column, column))
  }

  expect label.outcome() == "ambiguous"
}

test "noise with unsure squares is refused" (version: layouts.Version, seed: u64) {
  var rng = random.new(seed)
  side = layouts.side_of(version)
  rarity = 2 + rng.below(60)
  noise =
    List.filled_by(side * side, _ => u8(if rng.below(rarity) == 0 { 2 } else { rng.below(2) }))
  expect decode(noise, side) fails :unreadable
}

test "an unnumbered label is never written so that it reads as a numbered one too" {
  carton = solved.ambiguous_with_numbered_label()
  written = writer.write(carton.text(), 33) else panic("it fits")
  expect reader.read(written[0].grid).map(reading => reading.text)
    == [carton.text(), carton_of("A", "1", 7).text()]
  expect scan_of(written[0].grid) fails :ambiguous

  symbol = encode(carton, 33)
  expect grid_of(symbol) == written[1].grid
  expect scan_of(scuffs.turned_clockwise(grid_of(symbol), each(0..4))).record == carton
}

test "a label's mask passes over a drawing that's near the weaker of a pair" {
  carton = solved.neighbor_of_pair()
  written = writer.write(carton.text(), 33) else panic("it fits")
  expect reader.read(written[0].grid).map(reading => (reading.text, reading.blocks.layout.level))
    == [(carton.text(), :low), (carton_of("A", "1").text(), :medium)]
  expect grid_of(encode(carton, 33)) == written[1].grid

  // That symbol isn't a label, so the drawing would be read.
  expect scan_of(scuffs.turned_clockwise(written[0].grid, each(0..4))).record == carton
}

test "a stronger level's parity alone doesn't cost a record its label" {
  carton = solved.with_stronger_parity()
  expect label_for(carton, 21) == "21 low holdkmm:a:20270108"

  [reading] = reader.read(grid_of(encode(carton, 21))) else panic("there's one reading")
  content = reading.blocks.codewords()
  expect codewords.with_parity(content[..16], Layout { version: 1, level: :medium }) == content
}

test "of two records with the same data squares, only the stronger is read" {
  var label = printed(solved.stronger_of_pair(), 21, 21, :medium)
  expect label.outcome() == "repaired 0/0, unsure 0/0, spare 4"

  weaker = writer.write(solved.weaker_of_pair().text(), 21) else panic("it fits")
  twin = weaker.map(symbol => symbol.grid).min_by(drawing => drawing.count_wrong(label.sampled))
    else panic("there are 8")
  copies = patterns.format_positions(1)
  first = each(0, 1)
  for at in copies[first] { label.sampled.set(at, twin.is_black(at)) }
  expect label.outcome() == "repaired 8/0, unsure 0/0, spare 4"

  for at in copies[1 - first] { label.sampled.set(at, twin.is_black(at)) }
  expect label.sampled == twin
  expect label.outcome() == "unreadable"
}

test "a record whose label would be the weaker of a pair is refused" {
  carton = solved.weaker_of_pair()
  expect label_for(carton, 21) == "ambiguous"
  expect label_for(carton, 25) == "25 quartile 870495nw:a:20270108:4"
}
