// Reads text from a sampled grid.
//
// The finders may be scuffed away like any other squares, so they can't say which way up a grid is.
// And one copy of the format marks may be damaged into another format. So we try every quarter turn
// with each copy, and leave it to the parity check to rule out the wrong ones.

part proofs/reader

import ./bits
import ./codewords { CheckedBlocks }
import ./damage
import ./format_marks { Format }
import ./grid { Grid, Position }
import ./layouts { Layout }
import ./masks { Mask }
import ./pairs
import ./patterns
import ./reed_solomon
import ./segments
import ./writer { DrawnSymbol }

pub type QuarterTurns = Int where 0 <= it < 4

pub type Reading {
  pub readonly text: List<u8>,
  pub readonly blocks: CheckedBlocks,
  // This is how far clockwise from upright the symbol lay in the grid.
  pub readonly quarter_turns: QuarterTurns,
  // This counts every sure square that differs from the written symbol, whatever it's for.
  pub readonly repaired_squares: Size,
  pub readonly repaired_codewords: Size,
  pub readonly unsure_squares: Size,
  pub readonly unsure_codewords: Size,
  pub readonly spare: Int,
  // This is set unless the repaired symbol is the weaker of a pair.
  pub readonly is_label: Bool,
}
  // The text only ever comes from blocks that have passed the parity check.
  claim segments.decode(@blocks.data()) == @text

// Says that a grid is a sound symbol that's been damaged within its capacity.
pub spec fn could_be_sound_symbol(upright: Grid, symbol: DrawnSymbol) -> Bool {
  symbol.is_sound() and damage.is_within_capacity(upright, symbol.grid, symbol.layout.level)
}

// Says that a reading's text, level and counts are all those of one sound symbol that the grid
// could be.
pub spec fn Reading.is_true_of(self, upright: Grid) -> Bool {
  any symbol: DrawnSymbol {
    could_be_sound_symbol(upright, symbol) and @is_of(symbol, upright)
  }
}

pub spec fn Reading.is_of(self, symbol: DrawnSymbol, upright: Grid) -> Bool {
  @text == symbol.text
    and @blocks.layout == symbol.layout
    and @repaired_squares == damage.wrong_squares(upright, symbol.grid)
    and @repaired_codewords == damage.wrong_codewords(upright, symbol.grid)
    and @unsure_squares == damage.unsure_squares(upright)
    and @unsure_codewords == damage.unsure_codewords(upright)
    and damage.is_spare(upright, symbol.grid, symbol.layout.level, @spare)
    and @is_label == pairs.is_label(symbol)
}

pub spec fn misses_no_sound_symbol(readings: [Reading], upright: Grid) -> Bool {
  every symbol: DrawnSymbol {
    if could_be_sound_symbol(upright, symbol) {
      any reading in readings { reading.is_of(symbol, upright) }
    }
  }
}

// Returns a reading for each sound symbol that the grid could be, whether or not it's a label.
// There's almost never more than one.
pub fn read(sampled: Grid) -> List<Reading> {
  claim every reading in result {
    reading.is_true_of(sampled.turned_back_by(reading.quarter_turns))
  }

  claim every quarter_turns in 0..4 {
    misses_no_sound_symbol(result, sampled.turned_back_by(quarter_turns))
  }

  var readings = List<Reading>(), upright = sampled
  for quarter_turns in 0..4 {
    invariant upright == sampled.turned_back_by(quarter_turns)

    spec formats = readable_formats(upright)
    prove every symbol: DrawnSymbol {
      if could_be_sound_symbol(upright, symbol) { formats.has(symbol.format()) }
    } by {
      marks_show_damage(upright, symbol.grid, symbol.format())
    }

    for tried, format in readable_formats(upright) {
      invariant every turns in 0..quarter_turns {
        misses_no_sound_symbol(readings, sampled.turned_back_by(turns))
      }

      invariant every symbol: DrawnSymbol {
        if could_be_sound_symbol(upright, symbol) and formats[..tried].has(symbol.format()) {
          any reading in readings { reading.is_of(symbol, upright) }
        }
      }

      if read_as(upright, format, quarter_turns) is some(reading) { readings.push(reading) }
    }

    upright = upright.turned_back()
  }

  readings
}

fn readable_formats(upright: Grid) -> List<Format> {
  claim every format: Format { result.has(format) == offers(upright, format) }

  var formats = List<Format>()
  for positions in patterns.format_positions(upright.version) {
    marks = bits.to_number(positions.map(at => upright.is_black(at)))
    unsure = bits.to_number(positions.map(at => upright.is_unsure(at)))
    if format_marks.decode(marks, unsure) is some(format) { formats.push_unique(format) }
  }

  formats
}

fn read_as(upright: Grid, format: Format, quarter_turns: QuarterTurns) -> Reading? {
  proved require offers(upright, format)
  claim if result is some(reading) {
    reading.quarter_turns == quarter_turns and reading.is_true_of(upright)
  }

  claim every symbol: DrawnSymbol {
    if could_be_sound_symbol(upright, symbol) and symbol.format() == format {
      result is some(reading) and reading.is_of(symbol, upright)
    }
  }

  layout = Layout { version: upright.version, level: format.level }
  received = read_codewords(upright, format.mask)
  unsure = flag_unsure_codewords(upright)
  prove every symbol: DrawnSymbol {
    if could_be_sound_symbol(upright, symbol) and symbol.format() == format {
      symbol.layout == layout and codewords.is_repairable(received, unsure, symbol.content, layout)
    }
  } by {
    codewords_show_damage(received, unsure, upright, symbol)
  }

  blocks = try codewords.repair(received, unsure, layout)
  text = try segments.decode(blocks.data())

  written = blocks.codewords()
  drawing = writer.draw(written, layout, format.mask)
  reading = Reading {
    text,
    blocks,
    quarter_turns,
    repaired_squares: upright.count_wrong(drawing),
    repaired_codewords: reed_solomon.count_wrong(received, unsure, written),
    unsure_squares: upright.count_unsure(),
    unsure_codewords: unsure.count(is_unsure => is_unsure),
    spare: codewords.least_spare(received, unsure, written, layout),
    is_label: not pairs.is_sound_at_stronger_level(written, layout),
  }

  spec found = DrawnSymbol {
    grid: drawing,
    layout,
    mask: format.mask,
    content: written,
    text: reading.text,
  }

  proof codewords_show_damage(received, unsure, upright, found)
  proof marks_show_damage(upright, drawing, format)
  prove could_be_sound_symbol(upright, found)
  prove every symbol: DrawnSymbol {
    if could_be_sound_symbol(upright, symbol) and symbol.format() == format {
      reading.is_of(symbol, upright)
    }
  } by {
    writer.drawings_look_alike(drawing, symbol.grid, written, layout, format.mask)
    damage.copies_count_alike(upright, drawing, symbol.grid, layout.level)
  }

  reading
}

// An unsure square is read as white. That does no harm, since its codeword is flagged.
fn read_codewords(upright: Grid, mask: Mask) -> List<u8> {
  claim result.size == layouts.codeword_count(upright.version)
  claim are_read_from(result, upright, mask)

  positions = patterns.data_positions(upright.version)
  stream = positions.map(at => upright.is_black(at) != masks.flips(mask, at))
  received = bits.to_bytes(stream)
  proof bits.bytes_keep_bits(received, stream, received.size)
  received
}

fn flag_unsure_codewords(upright: Grid) -> List<Bool> {
  claim result.size == layouts.codeword_count(upright.version)
  claim are_flags_of(result, upright)

  positions = patterns.data_positions(upright.version)
  List.filled_by(positions.size / 8, codeword => {
    positions[8 * codeword..8 * codeword + 8].any(at => upright.is_unsure(at))
  })
}
