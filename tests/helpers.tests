// The records, labels and scans that all of the library's tests use.

import ../cartons { Scan, Symbol }
import ../qr/grid { Grid, Square }
import ../qr/layouts
import ../record { Date, Record }

pub type Orchard = List<u8> where 1 <= it.size <= 60
pub type Turns = Int where 0 <= it <= 3

pub const packing_day = Date { year: 2027, month: 1, day: 8 }

// With no arguments, this is the usual record, which is the one in README.md.
pub fn carton_of(
  orchard: [u8] = "D1234-07",
  grade: [u8] = "1A",
  number: Int = 0,
  packed: Date = packing_day,
) -> Record {
  Record { orchard, grade, packed, number }
}

// Writes a label and reads it back. Gives its size, level and text, or why there's none.
pub fn label_for(carton: Record, permitted_side: Int) -> Text {
  symbol = cartons.encode(carton, permitted_side) catch e { return "{e.name}" }
  scan = scan_of(grid_of(symbol))
  expect scan.record == carton
  "{symbol.side} {symbol.level.name} {scan.text.utf8_lossy()}"
}

pub fn scan_of(sampled: Grid) -> Scan {
  cartons.decode(sampled.squares().map(square => u8(Int(square))), sampled.side())
}

pub fn grid_of(symbol: Symbol) -> Grid { grid_with(symbol.squares, symbol.side) }

pub fn grid_from(picture: Str, side: Int) -> Grid {
  grid_with(picture.replace("\n", "").bytes.map(square => u8(Int(square == '#'))), side)
}

fn grid_with(squares: [u8], side: Int) -> Grid {
  version = layouts.version_with_side(side) else panic("it's one of our sizes")
  Grid.of(version, squares.map(square => Square.all[square]))
}
