// Reads text from a sampled grid.
//
// The finders may be scuffed away like any other squares, so they can't say which way up a grid is.
// And one copy of the format marks may be damaged into another format. So we try every quarter turn
// with each copy, and leave it to the parity check to rule out the wrong ones.

import ./bits
import ./codewords { Repaired }
import ./format_marks { Format }
import ./grid { Grid }
import ./layout { Layout }
import ./masks { Mask }
import ./patterns
import ./segments
import ./writer

pub type QuarterTurns = Int where 0 <= it < 4

pub type Reading {
  pub readonly text: List<u8>,
  pub readonly blocks: Repaired,
  // This is how far clockwise from upright the symbol lay in the grid.
  pub readonly quarter_turns: QuarterTurns,
  // This counts every square that differs from the symbol as it was written, whatever it's for.
  pub readonly repaired_squares: Size,
  pub readonly repaired_codewords: Size,
}
  // The text only ever comes from blocks that have passed the parity check.
  claim segments.decode(@blocks.data()) == @text

// Returns every way in which the grid can be read. There's almost never more than one.
pub fn read(sampled: Grid) -> List<Reading> {
  var readings = List<Reading>(), upright = sampled
  for quarter_turns in 0..4 {
    for format in readable_formats(upright) {
      if read_as(upright, format, quarter_turns) is some(reading) { readings.push(reading) }
    }

    upright = upright.turned_back()
  }

  readings
}

fn readable_formats(upright: Grid) -> List<Format> {
  var formats = List<Format>()
  for positions in patterns.format_positions(upright.version) {
    marks = bits.to_number(positions.map(at => upright.is_black(at)))
    if format_marks.decode(marks) is some(format) { formats.push_unique(format) }
  }

  formats
}

fn read_as(upright: Grid, format: Format, quarter_turns: QuarterTurns) -> Reading? {
  shape = Layout { version: upright.version, level: format.level }
  received = read_codewords(upright, format.mask)
  blocks = try codewords.repair(received, shape)
  text = try segments.decode(blocks.data())

  written = blocks.codewords()
  repaired_squares = upright.count_differences(writer.draw(written, shape, format.mask))
  repaired_codewords = count_differences(received, written)
  Reading { text, blocks, quarter_turns, repaired_squares, repaired_codewords }
}

fn read_codewords(upright: Grid, mask: Mask) -> List<u8> {
  claim result.size == layout.codeword_count(upright.version)

  positions = patterns.data_positions(upright.version)
  bits.to_bytes(positions.map(at => upright.is_black(at) != masks.flips(mask, at)))
}

fn count_differences(received: [u8], written: [u8]) -> Size {
  require received.size == written.size

  var count: Size = 0
  for at, codeword in received {
    if codeword != written[at] { count += 1 }
  }

  count
}
