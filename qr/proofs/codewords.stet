// Sharing codewords among blocks and interleaving them undo each other.

part of codewords

proof fn blocks_come_apart(content: [u8], blocks: [List<u8>], layout: Layout) {
  require content.size == layouts.codeword_count(layout.version),
    blocks.size == layout.block_plan().count
  require every block in blocks { block.size == layout.block_plan().block_size() }
  require interleaves(content, blocks, layout.block_plan().block_size())
  claim every index in 0..blocks.size { block_in(content, layout, index) == blocks[index] }
}

// Codewords are the same if each of their blocks is.
pub proof fn blocks_cover_all(a: [u8], b: [u8], layout: Layout) {
  require a.size == layouts.codeword_count(layout.version), b.size == a.size
  require every index in 0..layout.block_plan().count {
    block_in(a, layout, index) == block_in(b, layout, index)
  }

  claim a == b

  count = layout.block_plan().count
  prove every at in 0..a.size { a[at] == b[at] } by {
    prove block_in(a, layout, at % count)[at / count] == a[at]
  }
}
