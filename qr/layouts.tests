test "every level fills its version's codewords" {
  for version in 1..=4 {
    for level in Level.all {
      plan = block_plan_of(version, level)
      expect plan.count * (plan.data_size + plan.parity_size) == [26, 44, 70, 100][version - 1]
    }
  }
}

// The standard's table of byte-mode capacities is apart from its table of blocks. A segment's
// header takes two codewords.
test "each layout holds as many bytes as the standard says" {
  byte_capacities = [[17, 14, 11, 7], [32, 26, 20, 14], [53, 42, 32, 24], [78, 62, 46, 34]]
  for version in 1..=4 {
    for level in Level.all {
      expect Layout { version, level }.data_size() - 2 == byte_capacities[version - 1][Int(level)]
    }
  }
}

test choose {
  72, 21   => Layout { version: 1, level: :high }
  73, 21   => Layout { version: 1, level: :quartile }
  152, 21  => Layout { version: 1, level: :low }
  153, 21  => none
  72, 33   => Layout { version: 1, level: :high }
  73, 24   => Layout { version: 1, level: :quartile }
  73, 25   => Layout { version: 2, level: :high }
  289, 33  => Layout { version: 4, level: :quartile }
  640, 177 => Layout { version: 4, level: :low }
  641, 177 => none
  0, 20    => none
}

test version_with_side {
  17 => none
  21 => 1
  22 => none
  33 => 4
  37 => none
}

fn max_wrong(version: Version, level: Level, unsure_count: Size) -> Int {
  block_plan_of(version, level).max_wrong(unsure_count)
}

test max_wrong {
  2, :high, 0   => 14
  2, :high, 1   => 13
  2, :high, 4   => 10
  2, :high, 5   => 10
  2, :high, 17  => 4
  2, :high, 25  => 0
  2, :high, 26  => -1
  1, :medium, 1 => 3
  1, :medium, 2 => 2
  1, :medium, 7 => 0
  1, :medium, 8 => -1
}

test "with nothing unsure, a block's capacity is the standard's" {
  plan = block_plan_of(each(1..5), each(Level.all))
  expect plan.max_wrong(0) == plan.capacity
}
