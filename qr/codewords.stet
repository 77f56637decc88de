// Shares a symbol's data among its blocks, and interleaves their codewords so that a scuff is
// spread over all of them.

import ./layout { Layout }
import ./reed_solomon

// Returns all of a symbol's codewords, in the order in which they're drawn.
pub fn with_parity(data: [u8], layout: Layout) -> List<u8> {
  require data.size == layout.data_size()

  shape = layout.blocks()
  blocks = List.filled_by(shape.count, index => {
    share = data[index * shape.data_size..(index + 1) * shape.data_size]
    share + reed_solomon.parity_of(share, shape.parity_size)
  })

  interleave(blocks, shape.data_size + shape.parity_size)
}

fn interleave(blocks: [List<u8>], block_size: Size) -> List<u8> {
  require blocks.all(block => block.size == block_size)

  var codewords = List<u8>()
  for at in 0..block_size {
    for block in blocks { codewords.push(block[at]) }
  }

  codewords
}
