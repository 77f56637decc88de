// A printed or sampled grid of squares, of one of our sizes.

import ./layouts { Side, Version, max_side }

pub type Coordinate = Int where 0 <= it < max_side

// Columns count from the left, and rows from the top.
pub data Position { row: Coordinate, column: Coordinate }

// Only a sampled grid has unsure squares, which are those that the camera couldn't make out.
pub type Square = white | black | unsure

// Every grid has room for the largest version. A smaller one is in the top left corner.
pub type Grid { pub readonly version: Version, rows: [[Square; max_side]; max_side] }

pub spec fn is_inside(at: Position, version: Version) -> Bool {
  at.row < layouts.side_of(version) and at.column < layouts.side_of(version)
}

// This is where a square comes in a list of them that goes row by row.
pub spec fn index_of(at: Position, version: Version) -> Int {
  at.row * layouts.side_of(version) + at.column
}

pub fn Grid.white(version: Version) -> Grid {
  Grid { version, rows: [[Square.white; max_side]; max_side] }
}

// Takes the squares row by row.
pub fn Grid.of(version: Version, squares: [Square]) -> Grid {
  require squares.size == layouts.side_of(version) * layouts.side_of(version)
  claim result.version == version
  claim every at: Position {
    if is_inside(at, version) {
      squares.get(index_of(at, version)) == result.square(at)
    } else {
      result.square(at) is :white
    }
  }

  var grid = Grid.white(version)
  for at, position in positions(version) { grid.rows[position.row][position.column] = squares[at] }
  grid
}

// Lists a version's positions row by row.
pub fn positions(version: Version) -> List<Position> {
  claim result.size == layouts.side_of(version) * layouts.side_of(version)
  claim every at in result { is_inside(at, version) }
  claim every at: Position {
    if is_inside(at, version) { result.get(index_of(at, version)) == at }
  }

  claim every index, at in result { index_of(at, version) == index }

  side = layouts.side_of(version)
  List.filled_by(side * side, at => Position { row: at / side, column: at % side })
}

pub fn Grid.side(self) -> Side { layouts.side_of(@version) }

pub fn Grid.square(self, at: Position) -> Square { @rows[at.row][at.column] }

pub fn Grid.is_black(self, at: Position) -> Bool { @square(at) is :black }

pub fn Grid.is_unsure(self, at: Position) -> Bool { @square(at) is :unsure }

pub fn Grid.set(edit self, at: Position, is_black: Bool) {
  @rows[at.row][at.column] = if is_black { :black } else { :white }
}

// Lists the squares row by row.
pub fn Grid.squares(self) -> List<Square> { positions(@version).map(at => @square(at)) }

// Says that a grid has no unsure square, and that any room beyond its own squares is white.
pub spec fn Grid.is_printable(self) -> Bool {
  every at: Position {
    if is_inside(at, @version) { not @is_unsure(at) } else { @square(at) is :white }
  }
}

// Says that two grids are the same size, and have the same black squares.
pub spec fn Grid.looks_like(self, other: Grid) -> Bool {
  other.version == @version and every at: Position {
    if is_inside(at, @version) { @is_black(at) == other.is_black(at) }
  }
}

pub proof fn same_squares_same_grid(a: Grid, b: Grid) {
  require a.version == b.version, every at: Position { a.square(at) == b.square(at) }
  claim a == b

  prove every row in 0..max_side {
    every column in 0..max_side { a.rows[row][column] == b.rows[row][column] }
  } by {
    same_square(a, b, Position { row, column })
  }
}

proof fn same_square(a: Grid, b: Grid, at: Position) {
  require every other: Position { a.square(other) == b.square(other) }
  claim a.rows[at.row][at.column] == b.rows[at.row][at.column]
}

// Returns the grid after a quarter turn anticlockwise.
pub fn Grid.turned_back(self) -> Grid {
  claim result.version == @version
  claim every at: Position {
    if is_inside(at, @version) {
      result.square(at) == @square(Position { row: at.column, column: @side() - 1 - at.row })
    }
  }

  var turned = Grid.white(@version)
  for row in 0..@side() {
    for column in 0..@side() { turned.rows[row][column] = @rows[column][@side() - 1 - row] }
  }

  turned
}

pub spec fn Grid.turned_back_by(self, quarter_turns: Int) -> Grid {
  decreases quarter_turns
  claim result.version == @version

  if quarter_turns <= 0 { self } else { @turned_back_by(quarter_turns - 1).turned_back() }
}

// Counts the squares that are sure, and aren't the color that was printed.
pub fn Grid.count_wrong(self, printed: Grid) -> Size {
  require printed.version == @version

  positions(@version).count(at => not @is_unsure(at) and @is_black(at) != printed.is_black(at))
}

pub fn Grid.count_unsure(self) -> Size { positions(@version).count(at => @is_unsure(at)) }
