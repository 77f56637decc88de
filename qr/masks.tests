fn line_of(picture: Str) -> List<Bool> { picture.bytes.map(square => square == '#') }

// Draws the top left corner of a mask, with a space after each row.
fn draw(mask: Mask) -> Text {
  var picture = ""
  for row in 0..6 {
    for column in 0..6 {
      picture.push(if flips(mask, Position { row, column }) { '#' } else { '.' })
    }

    picture.push(' ')
  }

  picture
}

test draw {
  0 => "#.#.#. .#.#.# #.#.#. .#.#.# #.#.#. .#.#.# "
  1 => "###### ...... ###### ...... ###### ...... "
  2 => "#..#.. #..#.. #..#.. #..#.. #..#.. #..#.. "
  3 => "#..#.. ..#..# .#..#. #..#.. ..#..# .#..#. "
  4 => "###... ###... ...### ...### ###... ###... "
  5 => "###### #..... #..#.. #.#.#. #..#.. #..... "
  6 => "###### ###... ##.##. #.#.#. #.##.# #...## "
  7 => "#.#.#. ...### #...## .#.#.# ###... .###.. "
}

expect run_penalty(line_of("####....#")) == 0
expect run_penalty(line_of("#####.......#")) == 3 + 5
expect finder_penalty(line_of("#...#.###.#...#")) == 0
expect finder_penalty(line_of("#....#.###.#.#")) == 40
expect finder_penalty(line_of("##.#.###.#")) == 40

test "a blank grid has long runs and blots, and is out of balance" {
  expect penalty(Grid.white(1)) == 42 * (3 + 16) + 3 * 20 * 20 + 100
}

test "a checkerboard has no penalty" {
  squares = grid.positions(1).map(at => if flips(0, at) { grid.Square.black } else { :white })
  expect penalty(Grid.of(1, squares)) == 0
}
