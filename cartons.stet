// Writes citrus carton records as small QR symbols, and reads them back from sampled grids.
//
// A grid is `side * side` bytes, row by row from the top left, with 1 for black and 0 for white. A
// sampled grid may also have 2 for unsure. It doesn't include the white margin around the symbol.

// A panic would abort the line program.
must not panic

part promise, proofs/cartons

import ./qr/damage
import ./qr/grid { Grid, Position, Square }
import ./qr/layouts { Layout, Level }
import ./qr/pairs
import ./qr/reader { Reading }
import ./qr/segments
import ./qr/writer { DrawnSymbol }
import ./record { Record }

// Symbols are 21, 25, 29 or 33 squares a side.
export const min_side = layouts.min_side
export const max_side = layouts.max_side

pub data Symbol { side: Int, level: Level, squares: List<u8> }

// This is what was read from a grid.
pub data Scan {
  record: Record,
  // This is the symbol's text, exactly as it was written.
  text: List<u8>,
  level: Level,
  // This is how far clockwise from upright the symbol lay, from 0 to 3.
  quarter_turns: Int,
  // This is the repair count: how many squares were given as 0 or 1, and were the wrong color.
  repaired_squares: Int,
  // This is how many codewords, of eight squares each, had a wrong square and no unsure one.
  repaired_codewords: Int,
  // This is how many squares were given as 2, in the whole grid.
  unsure_squares: Int,
  // This is how many codewords had an unsure square.
  unsure_codewords: Int,
  // This is the most further wrong codewords that the worst block could take and stay within its
  // capacity. It ignores the format marks.
  spare: Int,
}

pub table EncodeError | words: Str {
  no_orchard          | "the orchard is empty"
  no_grade            | "the grade is empty"
  colon_in_grade      | "the grade has a colon in it"
  bad_date            | "the packing date doesn't exist"
  side_too_small      | "no symbol is as small as the permitted size"
  too_long            | "the record doesn't fit the permitted size"
  ambiguous           | "the record's label could be read as a different record"
  bad_number          | "the carton number isn't from 0 to 999,999,999"
}

pub table DecodeError | words: Str {
  bad_size            | "the grid isn't 21, 25, 29 or 33 squares a side"
  bad_square          | "a square isn't 0, 1 or 2"
  unreadable          | "the symbol is too damaged to read"
  not_a_record        | "the symbol doesn't hold a carton record"
  ambiguous           | "the grid can be read as two different records"
}

export fn EncodeError.message(self) -> Str { @words }
export fn DecodeError.message(self) -> Str { @words }

// Writes a record at the strongest correction level that fits in `permitted_side` squares a side,
// and in the smallest symbol that holds it at that level. It takes the best mask whose label can't
// be taken for another record's.
export fn encode(carton: Record, permitted_side: Int) -> Symbol fails EncodeError {
  claim terminates
  claim if succeeds {
    result.side <= permitted_side and result.squares.size == result.side * result.side
  }

  // No label has a number that's out of range, and no number in range is refused as that.
  claim if succeeds { 0 <= carton.number <= 999_999_999 }
  claim if fails :bad_number { carton.number < 0 or carton.number > 999_999_999 }

  // No square of a label is unsure.
  claim if succeeds {
    every square in result.squares { square <= 1 }
  }

  // The squares are a label for the record's text, at the level that's reported.
  claim if succeeds {
    is_label_for(to_grid(result.squares, result.side), carton.text(), result.level)
  }

  // No permitted symbol that could hold the text is stronger, or is as strong and smaller.
  claim if carton.flaw() is none and carton.text() returns text {
    every other: Layout {
      if writer.has_room(other, text) and layouts.side_of(other.version) <= permitted_side {
        if succeeds {
          Int(result.level) >= Int(other.level)
            and (result.level != other.level or result.side <= layouts.side_of(other.version))
        } else {
          fails :ambiguous
        }
      }
    }
  }

  // A clean label isn't within the capacity of any sound symbol for another record.
  claim if succeeds {
    not could_be_sound_symbol_of_other_record(to_grid(result.squares, result.side), carton.text())
  }

  // A record that fits is only refused if, under each of the masks, its symbol is the weaker of a
  // pair, or is within the capacity of a sound symbol for another record.
  claim if fails :ambiguous {
    writer.write(carton.text(), permitted_side) is some(symbols) and every symbol in symbols {
      pairs.is_weaker(symbol) or could_be_sound_symbol_of_other_record(symbol.grid, carton.text())
    }
  }

  if carton.flaw() is some(flaw) { fail error_for(flaw) }
  if permitted_side < min_side { fail :side_too_small }

  // The text is a copy of the record, so a huge one has to be refused before that's made.
  proof long_record_has_no_room(carton)
  if carton.text_size() > segments.max_text_size { fail :too_long }

  symbols = writer.write(carton.text(), permitted_side) else fail :too_long

  // If the symbol is the weaker of a pair under one mask, it is under them all.
  if pairs.is_sound_at_stronger_level(symbols[0].content, symbols[0].layout) { fail :ambiguous }

  label = symbols.first_where(is_unmistakable) else fail :ambiguous
  proof squares_are_the_drawing(label.grid)
  Symbol { side: label.grid.side(), level: label.layout.level, squares: to_squares(label.grid) }
}

// An orchard can be chosen so that its symbol is within the capacity of another record's, when
// turned. Here the weaker of a pair counts too, since a record's mask must never change.
fn is_unmistakable(symbol: DrawnSymbol) -> Bool {
  claim result == not could_be_sound_symbol_of_other_record(symbol.grid, symbol.text)

  reader.read(symbol.grid)
    .all(reading => reading.text == symbol.text or record.parse(reading.text) is none)
}

fn to_squares(drawing: Grid) -> List<u8> {
  drawing.squares().map(square => if square is :black { u8(1) } else { 0 })
}

// Reads a sampled grid that lies in any quarter turn, and repairs its damage.
export fn decode(squares: [u8], side: Int) -> Scan fails DecodeError {
  claim terminates
  claim if succeeds {
    result.record.flaw() is none and result.record.text() == result.text
  }

  claim if succeeds { 0 <= result.record.number <= 999_999_999 }

  // The text comes from a Reading, and so from blocks that have passed the parity check.
  claim if succeeds {
    any reading in reader.read(to_grid(squares, side)) { reading.text == result.text }
  }

  // All of a scan's fields are true of one label, and the grid is within that label's capacity.
  claim if succeeds { result.is_true_of(to_grid(squares, side)) }

  // Whichever label was printed with this text and level, it's never made to look worse than it is.
  claim if succeeds { result.overstates_nothing(to_grid(squares, side)) }

  // Any record's label is read, unless the grid is within the capacity of another record's too.
  claim if to_grid(squares, side) returns sampled {
    every label: DrawnSymbol {
      if could_be_label_in_some_turn(sampled, label) and is_record(label.text) {
        if could_be_label_of_other_record(sampled, label.text) {
          fails :ambiguous
        } else {
          succeeds and result.text == label.text and Int(result.level) >= Int(label.layout.level)
        }
      }
    }
  }

  // Only labels decide why a grid is refused, so the weaker of a pair has no say in it.
  claim if to_grid(squares, side) returns sampled and not could_be_label_of_some_record(sampled) {
    if could_be_some_label(sampled) { fails :not_a_record } else { fails :unreadable }
  }

  sampled = to_grid(squares, side)
  readings = reader.read(sampled).filter(reading => reading.is_label)
  proof readings_are_the_labels(sampled, readings)
  choose_scan(readings)
}

fn to_grid(squares: [u8], side: Int) -> Grid fails DecodeError {
  claim succeeds
    == (side is 21 | 25 | 29 | 33
      and squares.size == side * side
      and every square in squares { square <= 2 })
  claim if fails { fails :bad_size or fails :bad_square }
  claim if succeeds {
    result.side() == side and every at: Position {
      if at.row < side and at.column < side {
        squares.get(at.row * side + at.column)
          == u8(Int(result.is_black(at)) + 2 * Int(result.is_unsure(at)))
      } else {
        result.square(at) is :white
      }
    }
  }

  version = layouts.version_with_side(side) else fail :bad_size
  if squares.size != side * side { fail :bad_size }
  if squares.any(square => square > 2) { fail :bad_square }
  Grid.of(version, squares.map(to_square))
}

table to_square(sample: u8) -> Square {
  0    => :white
  1    => :black
  else => :unsure
}

// Returns the one record among a grid's readings. It never guesses between two.
fn choose_scan(readings: [Reading]) -> Scan fails DecodeError {
  claim if succeeds {
    result.record.flaw() is none and result.record.text() == result.text
  }

  claim if succeeds {
    any reading in readings { reading.text == result.text and to_scan(reading) == result }
  }

  claim if succeeds {
    every reading in readings {
      if reading.text == result.text and reading.blocks.layout.level == result.level {
        result.repaired_squares <= reading.repaired_squares
      }
    }
  }

  claim every reading in readings {
    if is_record(reading.text) {
      if is_only_record(reading, readings) {
        succeeds
          and result.text == reading.text
          and Int(result.level) >= Int(reading.blocks.layout.level)
      } else {
        fails :ambiguous
      }
    }
  }

  claim if not readings.any(reading => is_record(reading.text)) {
    if readings.is_empty() { fails :unreadable } else { fails :not_a_record }
  }

  if readings.is_empty() { fail :unreadable }

  // If one text reads in two ways, we take the stronger level, and then the one that needs less
  // repair.
  scans = readings.filter_map(to_scan)
  best = scans.max_by(scan => (Int(scan.level), -scan.repaired_squares)) else fail :not_a_record
  if scans.any(scan => scan.text != best.text) { fail :ambiguous }
  best
}

spec fn is_only_record(reading: Reading, readings: [Reading]) -> Bool {
  every other in readings {
    if is_record(other.text) { other.text == reading.text }
  }
}

fn to_scan(reading: Reading) -> Scan? {
  Scan {
    record: try record.parse(reading.text),
    text: reading.text,
    level: reading.blocks.layout.level,
    quarter_turns: reading.quarter_turns,
    repaired_squares: reading.repaired_squares,
    repaired_codewords: reading.repaired_codewords,
    unsure_squares: reading.unsure_squares,
    unsure_codewords: reading.unsure_codewords,
    spare: reading.spare,
  }
}

table error_for(flaw: record.Flaw) -> EncodeError {
  :no_orchard     => :no_orchard
  :no_grade       => :no_grade
  :colon_in_grade => :colon_in_grade
  :bad_date       => :bad_date
  :bad_number     => :bad_number
}
