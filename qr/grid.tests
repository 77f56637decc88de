fn with_one_black(version: Version, row: Coordinate, column: Coordinate) -> Grid {
  var grid = Grid.white(version)
  grid.set(Position { row, column }, true)
  grid
}

test "squares are listed row by row" {
  grid = with_one_black(2, 1, 3)
  expect grid.squares().find(:black) == 28
  expect Grid.of(2, grid.squares()) == grid
}

test "turning back takes the top edge to the left edge" {
  expect with_one_black(1, 0, 19).turned_back() == with_one_black(1, 1, 0)
  expect with_one_black(4, 0, 31).turned_back() == with_one_black(4, 1, 0)
}

expect with_one_black(1, 20, 20).count_wrong(with_one_black(1, 0, 0)) == 2
expect with_one_black(1, 20, 20).count_wrong(with_one_black(1, 20, 20)) == 0

test "an unsure square turns like any other, and is never wrong" {
  grid = Grid.of(1, List.filled_by(441, at => if at == 19 { Square.unsure } else { :white }))
  expect grid.turned_back().squares().find(:unsure) == 21
  expect grid.count_wrong(with_one_black(1, 0, 19)) == 0 and grid.count_unsure() == 1
}
