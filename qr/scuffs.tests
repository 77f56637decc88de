// Ways for tests to damage and turn a symbol.

import random
import ./format_marks { Format }
import ./grid { Grid, Position }
import ./layouts { Layout }
import ./patterns

pub fn flip(edit symbol: Grid, at: Position) { symbol.set(at, not symbol.is_black(at)) }

pub fn make_unsure(edit symbol: Grid, positions: [Position]) {
  var squares = symbol.squares()
  for at in positions { squares[at.row * symbol.side() + at.column] = :unsure }
  symbol = Grid.of(symbol.version, squares)
}

pub fn turned_clockwise(symbol: Grid, quarter_turns: Size) -> Grid {
  if quarter_turns == 0 { return symbol }

  turned = grid.positions(symbol.version).map(at => {
    symbol.square(Position { row: symbol.side() - 1 - at.column, column: at.row })
  })

  turned_clockwise(Grid.of(symbol.version, turned), quarter_turns - 1)
}

// Spoils exactly `count` codewords in each block, and returns how many squares that flipped.
pub fn spoil_codewords(
  edit symbol: Grid,
  edit rng: random.Rng,
  layout: Layout,
  count: Size,
) -> Int {
  positions = patterns.data_positions(layout.version)
  var flipped = 0
  for block in 0..layout.block_plan().count {
    var starts = List.filled_by(
      layout.block_plan().block_size(),
      at => 8 * (at * layout.block_plan().count + block),
    )
    rng.shuffle(edit starts)
    for start in starts[..count] {
      flipped += flip_bits(edit symbol, positions[start..start + 8], 1 + rng.below(255))
    }
  }

  flipped
}

// Turns the finder, timing and alignment patterns to noise, and returns how many squares that
// flipped.
pub fn spoil_patterns(edit symbol: Grid, edit rng: random.Rng) -> Int {
  fixed =
    grid.positions(symbol.version).filter(at => patterns.role_of(symbol.version, at) is :fixed(_))
  var flipped = 0
  for at in fixed { flipped += flip_bits(edit symbol, [at], rng.below(2)) }
  flipped
}

// Flips three squares in one copy of the format marks, and turns the other copy to noise. Returns
// how many squares that flipped.
pub fn spoil_format(edit symbol: Grid, edit rng: random.Rng) -> Int {
  var copies = patterns.format_positions(symbol.version)
  rng.shuffle(edit copies)
  rng.shuffle(edit copies[0])
  flip_bits(edit symbol, copies[0], 0b111) + flip_bits(edit symbol, copies[1], rng.below(1 << 15))
}

// Turns one copy of the format marks into those of a format.
pub fn set_marks(edit symbol: Grid, positions: [Position], format: Format) {
  marks = format_marks.encode(format)
  for index, at in positions { symbol.set(at, (marks >> (14 - index)) & 1 == 1) }
}

// Flips the squares whose bits are set, with the highest bit first, and returns how many there are.
pub fn flip_bits(edit symbol: Grid, positions: [Position], error: Int) -> Int {
  for index, at in positions {
    if (error >> (positions.size - 1 - index)) & 1 == 1 { flip(edit symbol, at) }
  }

  u64(error).count_ones()
}
