// The sizes and correction levels of symbols, and how each one shares its codewords between data
// and parity. The numbers are the QR standard's (ISO/IEC 18004).

pub type Version = Int where 1 <= it <= 4
pub type Side = Int where min_side <= it <= max_side

pub const min_side = 21
pub const max_side = 33

// Unsure codewords may take a block past the standard's capacity, but never into the last of its
// parity, since a wrong record is worse than no read.
const reserved_parity = 3

// QR's correction levels L, M, Q and H, from the weakest to the strongest.
pub type Level = low | medium | quartile | high

// This is how a symbol is cut into blocks. In these versions, they're all the same size.
pub data BlockPlan {
  count: Int,
  data_size: Int,
  parity_size: Int,
  // This is how many wrong codewords can be repaired in a block that has no unsure ones. Where it's
  // less than half of the parity, the rest is kept back to detect heavier damage.
  capacity: Int,
}
  where 1 <= count <= 4,
    1 <= data_size <= 80,
    1 <= parity_size <= 28,
    0 <= capacity <= parity_size / 2

pub data Layout { version: Version, level: Level }

pub fn side_of(version: Version) -> Side { 17 + 4 * version }

// This is how many codewords a whole symbol has, with its parity.
pub table codeword_count(version: Version) -> Size {
  1 => 26
  2 => 44
  3 => 70
  4 => 100
}

pub fn version_with_side(side: Int) -> Version? {
  claim if result is some(version) { side_of(version) == side }
  claim (result is not none) == (side is 21 | 25 | 29 | 33)

  for version in 1..=4 {
    if side_of(version) == side { return version }
  }

  none
}

pub table block_plan_of(version: Version, level: Level) -> BlockPlan {
  1 | :low      => BlockPlan { count: 1, data_size: 19, parity_size: 7, capacity: 2 }
  1 | :medium   => BlockPlan { count: 1, data_size: 16, parity_size: 10, capacity: 4 }
  1 | :quartile => BlockPlan { count: 1, data_size: 13, parity_size: 13, capacity: 6 }
  1 | :high     => BlockPlan { count: 1, data_size: 9, parity_size: 17, capacity: 8 }
  2 | :low      => BlockPlan { count: 1, data_size: 34, parity_size: 10, capacity: 4 }
  2 | :medium   => BlockPlan { count: 1, data_size: 28, parity_size: 16, capacity: 8 }
  2 | :quartile => BlockPlan { count: 1, data_size: 22, parity_size: 22, capacity: 11 }
  2 | :high     => BlockPlan { count: 1, data_size: 16, parity_size: 28, capacity: 14 }
  3 | :low      => BlockPlan { count: 1, data_size: 55, parity_size: 15, capacity: 7 }
  3 | :medium   => BlockPlan { count: 1, data_size: 44, parity_size: 26, capacity: 13 }
  3 | :quartile => BlockPlan { count: 2, data_size: 17, parity_size: 18, capacity: 9 }
  3 | :high     => BlockPlan { count: 2, data_size: 13, parity_size: 22, capacity: 11 }
  4 | :low      => BlockPlan { count: 1, data_size: 80, parity_size: 20, capacity: 10 }
  4 | :medium   => BlockPlan { count: 2, data_size: 32, parity_size: 18, capacity: 9 }
  4 | :quartile => BlockPlan { count: 2, data_size: 24, parity_size: 26, capacity: 13 }
  4 | :high     => BlockPlan { count: 4, data_size: 9, parity_size: 16, capacity: 8 }
}

pub fn BlockPlan.block_size(self) -> Size { @data_size + @parity_size }

// Returns how many wrong codewords a block can take beside its unsure ones. It's negative if those
// are too many already.
pub fn BlockPlan.max_wrong(self, unsure_count: Size) -> Int {
  claim unsure_count + 2 * result <= @parity_size

  max(@capacity - unsure_count, (@parity_size - reserved_parity - unsure_count).floor_div(2))
}

pub fn Layout.block_plan(self) -> BlockPlan {
  claim result.count * result.block_size() == codeword_count(@version)

  block_plan_of(@version, @level)
}

// Returns how many data codewords the whole symbol has.
pub fn Layout.data_size(self) -> Size { @block_plan().count * @block_plan().data_size }

spec fn fits(layout: Layout, bit_count: Int, permitted_side: Int) -> Bool {
  bit_count <= 8 * layout.data_size() and 17 + 4 * layout.version <= permitted_side
}

// Returns the strongest level that fits the permitted size, in the smallest version that holds the
// bits at that level.
pub fn choose(bit_count: Int, permitted_side: Int) -> Layout? {
  claim if result is some(chosen) { fits(chosen, bit_count, permitted_side) }
  claim every other: Layout {
    if fits(other, bit_count, permitted_side) {
      result is some(chosen)
        and Int(chosen.level) >= Int(other.level)
        and (chosen.level != other.level or chosen.version <= other.version)
    }
  }

  for level in reverse Level.all {
    for version in 1..=4 {
      layout = Layout { version, level }
      if side_of(version) <= permitted_side and bit_count <= 8 * layout.data_size() {
        return layout
      }
    }
  }

  none
}

// `choose` and its claims rank the levels only by their order in Level. This guards that order, and
// the capacities in `block_plan_of`: in one size, a stronger level repairs more codewords in all.
pub proof fn stronger_repairs_more(version: Version, weaker: Level, stronger: Level) {
  require Int(weaker) < Int(stronger)
  claim block_plan_of(version, weaker).count * block_plan_of(version, weaker).capacity
    < block_plan_of(version, stronger).count * block_plan_of(version, stronger).capacity
}
