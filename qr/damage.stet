// Says what it means for a symbol to be damaged within its capacity. It only compares squares, and
// uses none of the reader's code. `upright` is what was sampled, after it's been turned upright.

import ./grid { Grid, Position }
import ./layout { Layout, Level }
import ./patterns

// Says that the format marks are readable, and that no block has too many spoiled codewords. The
// other squares may be any color.
pub spec fn is_within_capacity(upright: Grid, printed: Grid, level: Level) -> Bool {
  upright.version == printed.version
    and has_readable_marks(upright, printed)
    and has_repairable_blocks(upright, printed, level)
}

pub spec fn has_readable_marks(upright: Grid, printed: Grid) -> Bool {
  any positions in patterns.format_positions(printed.version) {
    wrong_among(upright, printed, positions) <= 3
  }
}

pub spec fn has_repairable_blocks(upright: Grid, printed: Grid, level: Level) -> Bool {
  blocks = Layout { version: printed.version, level }.blocks()
  every block in 0..blocks.count {
    range_list(0, blocks.block_size())
        .count(at => is_spoiled(upright, printed, at * blocks.count + block))
      <= blocks.capacity
  }
}

pub spec fn wrong_squares(upright: Grid, printed: Grid) -> Int {
  wrong_among(upright, printed, grid.positions(printed.version))
}

pub spec fn spoiled_codewords(upright: Grid, printed: Grid) -> Int {
  range_list(0, layout.codeword_count(printed.version))
    .count(codeword => is_spoiled(upright, printed, codeword))
}

// Says that one of a codeword's eight squares is wrong.
pub spec fn is_spoiled(upright: Grid, printed: Grid, codeword: Int) -> Bool {
  opaque

  any index in 8 * codeword..8 * codeword + 8 {
    patterns.data_positions(printed.version).get(index) is some(at)
      and upright.is_black(at) != printed.is_black(at)
  }
}

pub spec fn wrong_among(upright: Grid, printed: Grid, positions: [Position]) -> Int {
  positions.count(at => upright.is_black(at) != printed.is_black(at))
}

pub proof fn copies_count_alike(upright: Grid, printed: Grid, other: Grid) {
  require printed.looks_like(other)
  claim wrong_squares(upright, printed) == wrong_squares(upright, other)
  claim spoiled_codewords(upright, printed) == spoiled_codewords(upright, other)

  prove every codeword in 0..layout.codeword_count(printed.version) {
    is_spoiled(upright, printed, codeword) == is_spoiled(upright, other, codeword)
  }
}

pub proof fn no_damage_is_within_capacity(printed: Grid, level: Level) {
  claim is_within_capacity(printed, printed, level)
}
