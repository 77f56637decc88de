// Says what each square of a symbol is for.

import ./grid { Position }
import ./layouts { Side, Version }

pub const format_width = 15

// A proof knows little of a large constant but the claims of its type.
type DataSquares { version: Version, positions: List<Position> }
  claim is_list_of(@positions, @version, :data)

const data_squares_by_version = [
  list_data_squares(1),
  list_data_squares(2),
  list_data_squares(3),
  list_data_squares(4),
]

// The finder, timing and alignment patterns are the same in every symbol of a size.
pub type Role = fixed(is_black: Bool) | format | data

pub fn role_of(version: Version, at: Position) -> Role {
  side = layouts.side_of(version)

  // A finder is rings around a center, and the outermost one separates it from the data.
  for (row, column) in [(3, 3), (3, side - 4), (side - 4, 3)] {
    ring = distance(at, row, column)
    if ring <= 4 { return :fixed(ring != 2 and ring != 4) }
  }

  alignment_ring = distance(at, side - 7, side - 7)
  if version >= 2 and alignment_ring <= 2 { return :fixed(alignment_ring != 1) }
  if at.row == 6 or at.column == 6 { return :fixed((at.row + at.column) % 2 == 0) }
  if at.row == side - 8 and at.column == 8 { return :fixed(true) }

  is_beside_finder = (at.row == 8 and is_near_edge(at.column, side))
    or (at.column == 8 and is_near_edge(at.row, side))
  if is_beside_finder { :format } else { :data }
}

// Says that a list has each of the squares with a role, once, and no others.
pub spec fn is_list_of(positions: [Position], version: Version, role: Role) -> Bool {
  has_no_repeats(positions)
    and every at: Position { positions.has(at) == has_role(at, version, role) }
}

spec fn has_role(at: Position, version: Version, role: Role) -> Bool {
  grid.is_inside(at, version) and role_of(version, at) == role
}

spec fn has_no_repeats(positions: [Position]) -> Bool {
  every i in 0..positions.size {
    every j in 0..i { positions[j] != positions[i] }
  }
}

// Returns where the two copies of the format marks are, each with its highest bit first. One goes
// around the top left finder, and the other is split between the other two finders.
pub fn format_positions(version: Version) -> [[Position; format_width]; 2] {
  claim is_list_of(result[0] + result[1], version, :format)

  side = layouts.side_of(version)
  var around = [Position { row: 8, column: 8 }; format_width], split = around
  for bit in 0..8 {
    // The first copy steps over the timing patterns, and has its middle bit in the corner.
    offset = if bit < 6 { bit } else { bit + 1 }
    around[bit].column = offset
    around[14 - bit].row = offset
    split[14 - bit].column = side - 1 - bit
    if bit < 7 { split[bit].row = side - 1 - bit }
  }

  [around, split]
}

// Returns the data squares in the order of their bits. That zigzags up and down strips two columns
// wide, starting at the bottom right.
pub fn data_positions(version: Version) -> [Position] {
  claim result.size / 8 == layouts.codeword_count(version)
  claim is_list_of(result, version, :data)

  data_squares_by_version[version - 1].positions
}

pub proof fn listed_squares_are_inside(version: Version) {
  claim every at in data_positions(version) { grid.is_inside(at, version) }
  claim every positions in format_positions(version) {
    every at in positions { grid.is_inside(at, version) }
  }
}

fn list_data_squares(version: Version) -> DataSquares {
  side = layouts.side_of(version)
  var positions = List<Position>(), is_upward = true
  for strip in reverse 0..side / 2 {
    // The strips step over the timing pattern in column 6.
    left = if strip < 3 { 2 * strip } else { 2 * strip + 1 }
    for step in 0..side {
      row = if is_upward { side - 1 - step } else { step }
      for across, column in [left + 1, left] {
        invariant lists_up_to(positions, version, strip, is_upward, 2 * step + across)

        at = Position { row, column }
        if role_of(version, at) is :data { positions.push(at) }
      }
    }

    is_upward = not is_upward
  }

  DataSquares { version, positions }
}

// Says that a list has the data squares to the right of a strip, and those among its first `count`.
spec fn lists_up_to(
  positions: [Position],
  version: Version,
  strip: Int,
  is_upward: Bool,
  count: Int,
) -> Bool {
  has_no_repeats(positions) and every at: Position {
    column = if at.column <= 6 { at.column } else { at.column - 1 }
    step = if is_upward { layouts.side_of(version) - 1 - at.row } else { at.row }
    is_passed = column / 2 > strip or (column / 2 == strip and 2 * step + 1 - column % 2 < count)
    positions.has(at) == (has_role(at, version, :data) and is_passed)
  }
}

// Returns which of the square rings around a center a position is in.
fn distance(at: Position, row: grid.Coordinate, column: grid.Coordinate) -> Int {
  max((at.row - row).abs(), (at.column - column).abs())
}

fn is_near_edge(coordinate: Int, side: Side) -> Bool { coordinate <= 8 or coordinate >= side - 8 }
