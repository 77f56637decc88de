// Writes text as a QR symbol.

import ./bits
import ./codewords
import ./format_marks { Format }
import ./grid { Grid }
import ./layout { Layout }
import ./masks { Mask }
import ./patterns
import ./segments

pub data Symbol { level: layout.Level, grid: Grid }

// Returns none if the text doesn't fit the permitted size at any level.
pub fn write(text: [u8], permitted_side: Int) -> Symbol? {
  if text.size > segments.max_text_size { return none }

  stream = segments.encode(text)
  chosen = try layout.choose(stream.size, permitted_side)
  content = codewords.with_parity(segments.to_codewords(stream, chosen.data_size()), chosen)
  Symbol { level: chosen.level, grid: draw_with_best_mask(content, chosen) }
}

// Draws a symbol from its interleaved codewords.
pub fn draw(content: [u8], shape: Layout, mask: Mask) -> Grid {
  claim result.version == shape.version

  var symbol = Grid.white(shape.version)
  for at in grid.positions(shape.version) {
    if patterns.role_of(shape.version, at) is :fixed(is_black) { symbol.set(at, is_black) }
  }

  marks = format_marks.encode(Format { level: shape.level, mask })
  for positions in patterns.format_positions(shape.version) {
    for index, at in positions {
      symbol.set(at, (marks >> (positions.size - 1 - index)) & 1 == 1)
    }
  }

  stream = bits.from_bytes(content)
  for index, at in patterns.data_positions(shape.version) {
    // Versions 2 to 4 have seven squares left over, which hold zeros.
    bit = index < stream.size and stream[index]
    symbol.set(at, bit != masks.flips(mask, at))
  }

  symbol
}

fn draw_with_best_mask(content: [u8], shape: Layout) -> Grid {
  claim result.version == shape.version

  candidates = List.filled_by(masks.mask_count, mask => draw(content, shape, mask))
  candidates.min_by(masks.penalty) else never
}
