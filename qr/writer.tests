import ./samples

fn picture_of(symbol: Grid) -> Text {
  var picture = ""
  for at in grid.positions(symbol.version) {
    if at.column == 0 and at.row > 0 { picture.push('\n') }
    picture.push(if symbol.is_black(at) { '#' } else { '.' })
  }

  picture
}

test "the standard's example symbol, square for square" {
  layout = Layout { version: 1, level: :medium }
  expect picture_of(samples.draw_text("01234567", layout, 2)) == """
    #######..#.##.#######
    #.....#..####.#.....#
    #.###.#.#.....#.###.#
    #.###.#.##....#.###.#
    #.###.#.#.###.#.###.#
    #.....#.#...#.#.....#
    #######.#.#.#.#######
    ........#..##........
    #.#####..#..#.#####..
    ...#.#.##.#.#..#.##..
    ..#...##.#.#.#..#####
    ....#....#.....####..
    ...######..#.#..#....
    ........#.#####..##..
    #######..##.#.##.....
    #.....#.#.#####...#.#
    #.###.#.#...#..#.##..
    #.###.#.##..#..#.....
    #.###.#.#.##.#..#.#..
    #.....#........##.##.
    #######.####.#..#.#..
    """
}

test "the mask with the lowest penalty comes first" {
  layout = Layout { version: 1, level: :high }
  written = write("01234567", 21) else panic("it fits")
  drawings = List.filled_by(8, mask => samples.draw_text("01234567", layout, mask))
  expect drawings.has(written[0].grid)
  expect drawings.all(other => masks.penalty(written[0].grid) <= masks.penalty(other))
}

fn level_for(character: Str, count: Size, permitted_side: Int) -> layouts.Level? {
  symbols = try write(character.repeat(count), permitted_side)
  symbols[0].layout.level
}

// These are the edges in the standard's table of how many characters each symbol holds.
test level_for {
  "7", 17, 21  => :high
  "7", 18, 21  => :quartile
  "K", 16, 21  => :quartile
  "K", 17, 21  => :medium
  "k", 14, 21  => :medium
  "k", 15, 21  => :low
  "K", 25, 21  => :low
  "K", 26, 21  => none
  "K", 50, 33  => :high
  "K", 51, 33  => :quartile
  "7", 187, 33 => :low
  "7", 188, 33 => none
  "k", 255, 33 => none
  "k", 256, 33 => none
}
