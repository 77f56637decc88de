// Shares a symbol's data among its blocks, and interleaves their codewords so that a scuff is
// spread over all of them.

part proofs/codewords

import ./layouts { Layout }
import ./reed_solomon

// A symbol's blocks, which have all passed the parity check, whether or not that took any repair.
pub type CheckedBlocks { pub readonly layout: Layout, blocks: List<List<u8>> }
  claim @blocks.size == @layout.block_plan().count
  claim every block in @blocks {
    block.size == @layout.block_plan().block_size()
      and reed_solomon.passes_parity(block, @layout.block_plan().parity_size)
  }

// This is one of the blocks among a symbol's codewords, which take turns.
pub spec fn block_in<T: Exact>(content: [T], layout: Layout, index: Int) -> [T] {
  opaque

  require content.size == layouts.codeword_count(layout.version),
    0 <= index < layout.block_plan().count
  claim result.size == layout.block_plan().block_size()
  claim every at in 0..result.size {
    identical(content.get(at * layout.block_plan().count + index), result.get(at))
  }

  range_list(0, layout.block_plan().block_size())
    .map(at => content[at * layout.block_plan().count + index])
}

// This is the data of the first `count` blocks.
pub spec fn data_in(content: [u8], layout: Layout, count: Int) -> [u8] {
  require content.size == layouts.codeword_count(layout.version),
    0 <= count <= layout.block_plan().count
  decreases count
  claim result.size == count * layout.block_plan().data_size

  if count == 0 { return [] }
  data_in(content, layout, count - 1)
    + block_in(content, layout, count - 1)[..layout.block_plan().data_size]
}

// Says that every block passes the parity check.
pub spec fn has_parity(content: [u8], layout: Layout) -> Bool {
  content.size == layouts.codeword_count(layout.version)
    and every index in 0..layout.block_plan().count {
      reed_solomon.passes_parity(block_in(content, layout, index), layout.block_plan().parity_size)
    }
}

// Says that every block could have `extra` more wrong codewords, and still be within its capacity.
pub spec fn has_spare(
  received: [u8],
  unsure: [Bool],
  content: [u8],
  layout: Layout,
  extra: Int,
) -> Bool {
  received.size == layouts.codeword_count(layout.version)
    and unsure.size == received.size
    and content.size == received.size
    and every index in 0..layout.block_plan().count {
      extra <= spare_in(received, unsure, content, layout, index)
    }
}

pub spec fn spare_in(
  received: [u8],
  unsure: [Bool],
  content: [u8],
  layout: Layout,
  index: Int,
) -> Int {
  require received.size == layouts.codeword_count(layout.version),
    0 <= index < layout.block_plan().count
  require unsure.size == received.size, content.size == received.size

  flags = block_in(unsure, layout, index)
  layout.block_plan().max_wrong(reed_solomon.unsure_count(flags)) - reed_solomon.wrong_count(
    block_in(received, layout, index),
    flags,
    block_in(content, layout, index),
  )
}

// Says that every block is within its capacity.
pub spec fn is_repairable(received: [u8], unsure: [Bool], content: [u8], layout: Layout) -> Bool {
  has_spare(received, unsure, content, layout, 0)
}

// These are all of the codewords, in the order in which they're drawn.
pub spec fn CheckedBlocks.content(self) -> [u8] {
  opaque

  claim result.size == layouts.codeword_count(@layout.version)
  claim interleaves(result, @blocks, @layout.block_plan().block_size()) by { cases @blocks.size }

  range_list(0, layouts.codeword_count(@layout.version))
    .map(at => @blocks[at % @blocks.size][at / @blocks.size])
}

spec fn interleaves(content: [u8], blocks: [List<u8>], block_size: Int) -> Bool {
  every index in 0..blocks.size {
    every at in 0..block_size {
      content.get(at * blocks.size + index) == blocks[index].get(at)
    }
  }
}

// Returns all of a symbol's codewords, in the order in which they're drawn.
pub fn with_parity(data: [u8], layout: Layout) -> List<u8> {
  require data.size == layout.data_size()
  claim has_parity(result, layout) and data_in(result, layout, layout.block_plan().count) == data

  plan = layout.block_plan()
  blocks = List.filled_by(plan.count, index => {
    share = data[index * plan.data_size..(index + 1) * plan.data_size]
    share + reed_solomon.parity_of(share, plan.parity_size)
  })

  content = interleave(blocks, plan.block_size())
  proof blocks_come_apart(content, blocks, layout)
  prove every count in 0..plan.count + 1 {
    data_in(content, layout, count) == data[..count * plan.data_size]
  }

  content
}

// Takes the codewords in the order in which they're drawn, and a flag for each that's set if it's
// unsure. Returns none if any block is beyond its capacity.
pub fn repair(received: [u8], unsure: [Bool], layout: Layout) -> CheckedBlocks? {
  require received.size == layouts.codeword_count(layout.version)
  require unsure.size == received.size
  claim if result is some(repaired) {
    repaired.layout == layout
      and has_parity(repaired.content(), layout)
      and is_repairable(received, unsure, repaired.content(), layout)
  }

  claim every content: List<u8> {
    if has_parity(content, layout) and is_repairable(received, unsure, content, layout) {
      result is some(repaired) and repaired.content() == content
    }
  }

  plan = layout.block_plan()
  var blocks = List<List<u8>>()
  for index in 0..plan.count {
    invariant blocks.size == index
    invariant every i in 0..index {
      flags = block_in(unsure, layout, i)
      reed_solomon.wrong_count(block_in(received, layout, i), flags, blocks[i])
        <= plan.max_wrong(reed_solomon.unsure_count(flags))
    }

    invariant every content: List<u8> {
      if has_parity(content, layout) and is_repairable(received, unsure, content, layout) {
        every i in 0..index { blocks[i] == block_in(content, layout, i) }
      }
    }

    block = pick_block(received, layout, index)
    flags = pick_block(unsure, layout, index)
    max_wrong = try Size.of(plan.max_wrong(flags.count(is_unsure => is_unsure)))
    blocks.push(try reed_solomon.repair(block, flags, plan.parity_size, max_wrong))
  }

  repaired = CheckedBlocks { layout, blocks }
  proof blocks_come_apart(repaired.content(), repaired.blocks, layout)
  prove every content: List<u8> {
    if has_parity(content, layout) and is_repairable(received, unsure, content, layout) {
      repaired.content() == content
    }
  } by {
    blocks_cover_all(repaired.content(), content, layout)
  }

  repaired
}

// Returns the blocks of some codewords as they stand, or none if any fails the parity check.
pub fn check(content: [u8], layout: Layout) -> CheckedBlocks? {
  require content.size == layouts.codeword_count(layout.version)
  claim (result is not none) == has_parity(content, layout)
  claim if result is some(checked) { checked.layout == layout and checked.content() == content }

  plan = layout.block_plan()
  blocks = List.filled_by(plan.count, index => pick_block(content, layout, index))
  if not blocks.all(block => reed_solomon.is_intact(block, plan.parity_size)) { return none }

  CheckedBlocks { layout, blocks }
}

// Returns the most further wrong codewords that the worst block could take.
pub fn least_spare(received: [u8], unsure: [Bool], content: [u8], layout: Layout) -> Int {
  require received.size == layouts.codeword_count(layout.version)
  require unsure.size == received.size, content.size == received.size
  claim has_spare(received, unsure, content, layout, result)
  claim not has_spare(received, unsure, content, layout, result + 1)

  spares = List.filled_by(layout.block_plan().count, index => {
    flags = pick_block(unsure, layout, index)
    wrong = reed_solomon.count_wrong(
      pick_block(received, layout, index),
      flags,
      pick_block(content, layout, index),
    )
    layout.block_plan().max_wrong(flags.count(is_unsure => is_unsure)) - wrong
  })

  spares.min() else never
}

pub fn CheckedBlocks.data(self) -> List<u8> {
  claim result == data_in(@content(), @layout, @layout.block_plan().count)

  proof blocks_come_apart(@content(), @blocks, @layout)
  prove every count in 0..@blocks.size + 1 {
    @blocks[..count].flat_map(block => copy block[..@layout.block_plan().data_size])
      == data_in(@content(), @layout, count)
  }

  @blocks.flat_map(block => copy block[..@layout.block_plan().data_size])
}

// Returns all of the codewords, in the order in which they're drawn.
pub fn CheckedBlocks.codewords(self) -> List<u8> {
  claim result == @content()

  interleave(@blocks, @layout.block_plan().block_size())
}

fn pick_block<T: Copy + Owned>(content: [T], layout: Layout, index: Size) -> List<T> {
  require content.size == layouts.codeword_count(layout.version)
  require index < layout.block_plan().count
  claim identical(result[..], block_in(content, layout, index))

  plan = layout.block_plan()
  List.filled_by(plan.block_size(), at => content[at * plan.count + index])
}

fn interleave(blocks: [List<u8>], block_size: Size) -> List<u8> {
  proved require blocks.all(block => block.size == block_size)
  claim result.size == blocks.size * block_size and interleaves(result, blocks, block_size)

  var codewords = List<u8>()
  for at in 0..block_size {
    for block in blocks { codewords.push(block[at]) }
  }

  codewords
}
