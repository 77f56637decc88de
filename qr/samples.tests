// Draws symbols for tests, in a layout and under a mask of their choice.

import ./codewords
import ./grid { Grid }
import ./layouts { Layout }
import ./masks { Mask }
import ./segments
import ./writer

pub fn draw_text(text: [u8], layout: Layout, mask: Mask) -> Grid {
  draw_stream(segments.encode(text), layout, mask)
}

// Adds a terminator and the standard's padding, as far as there's room for them.
pub fn draw_stream(stream: List<Bool>, layout: Layout, mask: Mask) -> Grid {
  data = segments.to_codewords(stream, layout.data_size())
  writer.draw(codewords.with_parity(data, layout), layout, mask)
}
