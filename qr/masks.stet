// A mask flips some of a symbol's data squares, so that it has no large blots or false finders to
// confuse a camera. The writer draws a symbol under all eight, and ranks them by their penalties.
// `encode` in cartons.stet takes the lowest that can't be mistaken for another record's symbol.

import ./grid { Grid, Position }

pub type Mask = Int where 0 <= it < mask_count

pub const mask_count = 8

// A finder looks like this along any line through its center.
const finder_line = [true, false, true, true, true, false, true]

// A symbol is printed with a white margin this wide.
const quiet_zone = [false; 4]

pub fn flips(mask: Mask, at: Position) -> Bool {
  Position { row, column } = at
  remainder = match mask {
    0 => (row + column) % 2
    1 => row % 2
    2 => column % 3
    3 => (row + column) % 3
    4 => (row / 2 + column / 3) % 2
    5 => row * column % 2 + row * column % 3
    6 => (row * column % 2 + row * column % 3) % 2
    7 => ((row + column) % 2 + row * column % 3) % 2
  }

  remainder == 0
}

// Scores a finished symbol by the QR standard's four rules.
pub fn penalty(symbol: Grid) -> Int {
  var total = blot_penalty(symbol) + balance_penalty(symbol)
  for line in 0..symbol.side() {
    across =
      List.filled_by(symbol.side(), column => symbol.is_black(Position { row: line, column }))
    down = List.filled_by(symbol.side(), row => symbol.is_black(Position { row, column: line }))
    total += run_penalty(across) + run_penalty(down) + finder_penalty(across) + finder_penalty(down)
  }

  total
}

// A run of five squares of one color costs 3, and each further square costs 1.
fn run_penalty(line: [Bool]) -> Int {
  claim 0 <= result <= 3 * line.size

  var total = 0, run = 0
  for at, is_black in line {
    run = if at > 0 and line[at - 1] == is_black { run + 1 } else { 1 }
    if run == 5 { total += 3 } else if run > 5 { total += 1 }
  }

  total
}

// Each 2 by 2 block of one color costs 3.
fn blot_penalty(symbol: Grid) -> Int {
  3 * grid.positions(symbol.version).count(at => is_corner_of_blot(symbol, at))
}

fn is_corner_of_blot(symbol: Grid, at: Position) -> Bool {
  if at.row == 0 or at.column == 0 { return false }

  above = Position { ..at, row: at.row - 1 }
  others = [
    above,
    Position { ..above, column: at.column - 1 },
    Position { ..at, column: at.column - 1 },
  ]
  others.all(other => symbol.is_black(other) == symbol.is_black(at))
}

// Each look-alike of a finder costs 40, if it has four white squares before it or after it.
fn finder_penalty(line: [Bool]) -> Int {
  claim 0 <= result <= 40 * line.size

  padded = quiet_zone[..] + line + quiet_zone[..]
  var total = 0
  for start in 0..line.size - 6 {
    window = padded[start..start + 15]
    if window[4..11] == finder_line and (window[..4] == quiet_zone or window[11..] == quiet_zone) {
      total += 40
    }
  }

  total
}

// Each full 5% by which the share of black differs from half costs 10.
fn balance_penalty(symbol: Grid) -> Int {
  squares = symbol.squares()
  black_count = squares.count(square => square is :black)
  10 * ((20 * black_count - 10 * squares.size).abs() / squares.size)
}
