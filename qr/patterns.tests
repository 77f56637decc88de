fn draw_roles(version: Version) -> Text {
  var picture = ""
  for at in grid.positions(version) {
    if at.column == 0 and at.row > 0 { picture.push('\n') }
    picture.push(match role_of(version, at) {
      :fixed(is_black) => if is_black { '#' } else { '.' }
      :format => 'f'
      :data => '-'
    })
  }

  picture
}

test "the patterns of version 2" {
  expect draw_roles(2) == """
    #######.f--------.#######
    #.....#.f--------.#.....#
    #.###.#.f--------.#.###.#
    #.###.#.f--------.#.###.#
    #.###.#.f--------.#.###.#
    #.....#.f--------.#.....#
    #######.#.#.#.#.#.#######
    ........f--------........
    ffffff#ff--------ffffffff
    ------.------------------
    ------#------------------
    ------.------------------
    ------#------------------
    ------.------------------
    ------#------------------
    ------.------------------
    ------#---------#####----
    ........#-------#...#----
    #######.f-------#.#.#----
    #.....#.f-------#...#----
    #.###.#.f-------#####----
    #.###.#.f----------------
    #.###.#.f----------------
    #.....#.f----------------
    #######.f----------------
    """
}

test "each data square is used once, and there are as many as the standard says" {
  version = each(1..5)
  positions = data_positions(version)
  expect positions.size == [208, 359, 567, 807][version - 1]
  expect Set.of(positions).size == positions.size
  expect Set.of(positions)
    == Set.of(grid.positions(version).filter(at => role_of(version, at) is :data))
}

test "each format square is used once" {
  version = each(1..5)
  [around, split] = format_positions(version)
  marks = grid.positions(version).filter(at => role_of(version, at) is :format)
  expect marks.size == 2 * format_width
  expect Set.of(around).union(Set.of(split)) == Set.of(marks)
}
