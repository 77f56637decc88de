// Damages a label square by square, for tests whose answers were worked out beforehand.

import ../cartons
import ../qr/grid { Grid, Position }
import ../qr/layouts { Level }
import ../qr/scuffs
import ../record { Record }
import ./helpers { carton_of, grid_of, scan_of }

// This is a label that a test is damaging. Its rows and columns count from 1.
pub data Smudged { carton: Record, level: Level, sampled: Grid }

// Writes a label, and expects it to have this side and level.
pub fn printed(carton: Record, permitted_side: Int, side: Int, level: Level) -> Smudged {
  symbol = cartons.encode(carton, permitted_side)
  expect (symbol.side, symbol.level) == (side, level)
  Smudged { carton, level, sampled: grid_of(symbol) }
}

pub fn label_21_medium() -> Smudged { printed(carton_of(), 21, 21, :medium) }
pub fn label_25_high() -> Smudged { printed(carton_of(), 33, 25, :high) }

pub fn label_33_high() -> Smudged {
  printed(carton_of("Môreson blok 7", "Klas 1"), 33, 33, :high)
}

// Each span is its first row or column, and its last.
pub fn area(rows: (Int, Int), columns: (Int, Int)) -> List<Position> {
  grid.positions(4)
    .filter(at => rows.0 <= at.row + 1 <= rows.1 and columns.0 <= at.column + 1 <= columns.1)
}

pub fn Smudged.unsure(take self, rows: (Int, Int), columns: (Int, Int)) -> Smudged {
  scuffs.make_unsure(edit @sampled, area(rows, columns))
  self
}

pub fn Smudged.flipped(take self, row: Int, columns: [Int]) -> Smudged {
  for column in columns {
    scuffs.flip(edit @sampled, Position { row: row - 1, column: column - 1 })
  }

  self
}

// Row 9 starts with part of one copy of the format marks, and ends with part of the other.
pub fn Smudged.marks_end_with(take self, ending: Str) -> Smudged {
  for at, square in ending.bytes {
    @sampled.set(Position { row: 8, column: @sampled.side() - ending.size + at }, square == '#')
  }

  self
}

pub fn Smudged.left_copy_wet(take self) -> Smudged { @unsure((9, 9), (1, 8)) }

// Reads it in each turn, and gives its counts as squares/codewords.
pub fn Smudged.outcome(self) -> Text {
  outcomes = List.filled_by(4, quarter_turns => {
    scan = scan_of(scuffs.turned_clockwise(@sampled, quarter_turns)) catch e { return "{e.name}" }
    expect (scan.record, scan.level, scan.quarter_turns) == (@carton, @level, quarter_turns)
    "repaired {scan.repaired_squares}/{scan.repaired_codewords}, "
      + "unsure {scan.unsure_squares}/{scan.unsure_codewords}, spare {scan.spare}"
  })

  expect outcomes.all(outcome => outcome == outcomes[0])
  outcomes[0]
}
