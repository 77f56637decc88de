// Shares a symbol's data among its blocks, and interleaves their codewords so that a scuff is
// spread over all of them.

import ./layout { Layout }
import ./reed_solomon

// A symbol's blocks after repair. There's no way to make one whose parity is wrong.
pub type Repaired { pub readonly layout: Layout, blocks: List<List<u8>> }
  claim @blocks.size == @layout.blocks().count
  claim every block in @blocks {
    block.size == @layout.blocks().block_size()
      and reed_solomon.passes_parity(block, @layout.blocks().parity_size)
  }

// Returns all of a symbol's codewords, in the order in which they're drawn.
pub fn with_parity(data: [u8], layout: Layout) -> List<u8> {
  require data.size == layout.data_size()

  shape = layout.blocks()
  blocks = List.filled_by(shape.count, index => {
    share = data[index * shape.data_size..(index + 1) * shape.data_size]
    share + reed_solomon.parity_of(share, shape.parity_size)
  })

  interleave(blocks, shape.block_size())
}

// Takes the codewords in the order in which they're drawn. Returns none if any block is beyond
// repair.
pub fn repair(codewords: [u8], layout: Layout) -> Repaired? {
  require codewords.size == layout.blocks().count * layout.blocks().block_size()
  claim if result is some(repaired) { repaired.layout == layout }

  shape = layout.blocks()
  var blocks = List<List<u8>>()
  for index in 0..shape.count {
    block = List.filled_by(shape.block_size(), at => codewords[at * shape.count + index])
    blocks.push(try reed_solomon.repair(block, shape.parity_size, shape.capacity))
  }

  Repaired { layout, blocks }
}

pub fn Repaired.data(self) -> List<u8> {
  @blocks.flat_map(block => copy block[..@layout.blocks().data_size])
}

// Returns all of the codewords, in the order in which they're drawn.
pub fn Repaired.codewords(self) -> List<u8> { interleave(@blocks, @layout.blocks().block_size()) }

fn interleave(blocks: [List<u8>], block_size: Size) -> List<u8> {
  proved require blocks.all(block => block.size == block_size)
  claim result.size == blocks.size * block_size

  var codewords = List<u8>()
  for at in 0..block_size {
    for block in blocks { codewords.push(block[at]) }
  }

  codewords
}
