// Says what it means for a symbol to be damaged within its capacity. It only compares squares, and
// uses none of the reader's code. `upright` is what was sampled, after it's been turned upright.

import ./grid { Grid, Position }
import ./layouts { BlockPlan, Layout, Level }
import ./patterns

// Says that the format marks are readable, and that no block has too many unsure or wrong
// codewords. The other squares may be anything.
pub spec fn is_within_capacity(upright: Grid, printed: Grid, level: Level) -> Bool {
  upright.version == printed.version
    and has_readable_marks(upright, printed)
    and has_spare(upright, printed, level, 0)
}

pub spec fn has_readable_marks(upright: Grid, printed: Grid) -> Bool {
  any positions in patterns.format_positions(printed.version) {
    unsure_among(upright, positions) + 2 * wrong_among(upright, printed, positions) <= 6
  }
}

// Says that every block could have `extra` more wrong codewords, and still be within its capacity.
pub spec fn has_spare(upright: Grid, printed: Grid, level: Level, extra: Int) -> Bool {
  plan = Layout { version: printed.version, level }.block_plan()
  every block in 0..plan.count {
    can_take(
      plan,
      unsure_in_block(upright, plan, block),
      wrong_in_block(upright, printed, plan, block) + extra,
    )
  }
}

// Says that this is the most further wrong codewords that the worst block could take.
pub spec fn is_spare(upright: Grid, printed: Grid, level: Level, spare: Int) -> Bool {
  has_spare(upright, printed, level, spare) and not has_spare(upright, printed, level, spare + 1)
}

// This is the capacity of one block, in codewords.
pub spec fn can_take(plan: BlockPlan, unsure: Int, wrong: Int) -> Bool {
  unsure + wrong <= plan.capacity or unsure + 2 * wrong <= plan.parity_size - 3
}

pub spec fn unsure_in_block(upright: Grid, plan: BlockPlan, block: Int) -> Int {
  range_list(0, plan.block_size()).count(at => is_unsure(upright, at * plan.count + block))
}

pub spec fn wrong_in_block(upright: Grid, printed: Grid, plan: BlockPlan, block: Int) -> Int {
  range_list(0, plan.block_size()).count(at => is_wrong(upright, printed, at * plan.count + block))
}

pub spec fn wrong_squares(upright: Grid, printed: Grid) -> Int {
  wrong_among(upright, printed, grid.positions(printed.version))
}

pub spec fn wrong_codewords(upright: Grid, printed: Grid) -> Int {
  range_list(0, layouts.codeword_count(printed.version))
    .count(codeword => is_wrong(upright, printed, codeword))
}

pub spec fn unsure_squares(upright: Grid) -> Int {
  unsure_among(upright, grid.positions(upright.version))
}

pub spec fn unsure_codewords(upright: Grid) -> Int {
  range_list(0, layouts.codeword_count(upright.version))
    .count(codeword => is_unsure(upright, codeword))
}

// Says that one of a codeword's eight squares is unsure.
pub spec fn is_unsure(upright: Grid, codeword: Int) -> Bool {
  opaque

  any index in 8 * codeword..8 * codeword + 8 {
    patterns.data_positions(upright.version).get(index) is some(at) and upright.is_unsure(at)
  }
}

// Says that one of a codeword's eight squares is wrong, and that none is unsure.
pub spec fn is_wrong(upright: Grid, printed: Grid, codeword: Int) -> Bool {
  not is_unsure(upright, codeword) and is_spoiled(upright, printed, codeword)
}

// Says that a codeword's black squares aren't those that were printed.
pub spec fn is_spoiled(upright: Grid, printed: Grid, codeword: Int) -> Bool {
  opaque

  any index in 8 * codeword..8 * codeword + 8 {
    patterns.data_positions(printed.version).get(index) is some(at)
      and upright.is_black(at) != printed.is_black(at)
  }
}

pub spec fn unsure_among(upright: Grid, positions: [Position]) -> Int {
  positions.count(at => upright.is_unsure(at))
}

pub spec fn wrong_among(upright: Grid, printed: Grid, positions: [Position]) -> Int {
  positions.count(at => not upright.is_unsure(at) and upright.is_black(at) != printed.is_black(at))
}

// Says that a grid has only black and white squares.
pub spec fn is_all_sure(sampled: Grid) -> Bool {
  every at: Position {
    if grid.is_inside(at, sampled.version) { not sampled.is_unsure(at) }
  }
}

pub proof fn copies_count_alike(upright: Grid, printed: Grid, other: Grid, level: Level) {
  require printed.looks_like(other)
  claim wrong_squares(upright, printed) == wrong_squares(upright, other)
  claim wrong_codewords(upright, printed) == wrong_codewords(upright, other)
  claim every spare: Int {
    is_spare(upright, printed, level, spare) == is_spare(upright, other, level, spare)
  }

  prove every codeword in 0..layouts.codeword_count(printed.version) {
    is_spoiled(upright, printed, codeword) == is_spoiled(upright, other, codeword)
  }

  plan = Layout { version: printed.version, level }.block_plan()
  prove every block in 0..plan.count {
    wrong_in_block(upright, printed, plan, block) == wrong_in_block(upright, other, plan, block)
  }
}

// With no unsure square, the capacity is the QR standard's: three wrong squares in a copy of the
// format marks, and its figure for each block. Every square that differs is then counted as wrong.
pub proof fn sure_grid_has_standard_capacity(upright: Grid, printed: Grid, level: Level) {
  require is_all_sure(upright), upright.version == printed.version

  spec plan = Layout { version: printed.version, level }.block_plan()
  claim has_readable_marks(upright, printed)
    == any positions in patterns.format_positions(printed.version) {
      positions.count(at => upright.is_black(at) != printed.is_black(at)) <= 3
    }

  claim has_spare(upright, printed, level, 0) == every block in 0..plan.count {
    range_list(0, plan.block_size())
        .count(at => is_spoiled(upright, printed, at * plan.count + block))
      <= plan.capacity
  }

  claim wrong_squares(upright, printed)
    == grid.positions(printed.version).count(at => upright.is_black(at) != printed.is_black(at))
  claim wrong_codewords(upright, printed)
    == range_list(0, layouts.codeword_count(printed.version))
      .count(codeword => is_spoiled(upright, printed, codeword))

  patterns.listed_squares_are_inside(upright.version)
  sure_squares_count_plainly(upright, printed, grid.positions(printed.version))
  prove every codeword in 0..layouts.codeword_count(upright.version) {
    not is_unsure(upright, codeword)
  }

  prove every positions in patterns.format_positions(printed.version) {
    unsure_among(upright, positions) == 0
      and wrong_among(upright, printed, positions)
        == positions.count(at => upright.is_black(at) != printed.is_black(at))
  } by {
    sure_squares_count_plainly(upright, printed, positions)
  }

  prove plan.parity_size - 3 <= 2 * plan.capacity + 1
  prove every block in 0..plan.count {
    unsure_in_block(upright, plan, block) == 0
      and wrong_in_block(upright, printed, plan, block) == range_list(0, plan.block_size())
        .count(at => is_spoiled(upright, printed, at * plan.count + block))
  }
}

proof fn sure_squares_count_plainly(upright: Grid, printed: Grid, positions: [Position]) {
  require is_all_sure(upright), every at in positions { grid.is_inside(at, upright.version) }
  claim unsure_among(upright, positions) == 0
  claim wrong_among(upright, printed, positions)
    == positions.count(at => upright.is_black(at) != printed.is_black(at))
}

pub proof fn no_damage_is_within_capacity(printed: Grid, level: Level) {
  require is_all_sure(printed)
  claim is_within_capacity(printed, printed, level)

  sure_grid_has_standard_capacity(printed, printed, level)
}
