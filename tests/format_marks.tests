// Damage to the format marks, which may turn a copy of them into another level's.

import codec
import random
import ../cartons { encode }
import ../qr/format_marks { Format }
import ../qr/grid { Grid, Position }
import ../qr/layouts { Layout, Level }
import ../qr/masks
import ../qr/patterns
import ../qr/samples
import ../qr/scuffs
import ../qr/segments
import ../record { Date }
import ./helpers { Turns, carton_of, grid_from, grid_of, scan_of }
import ./smudged { Smudged, label_25_high, printed }

fn carton_4_scuffed() -> Smudged {
  carton = carton_of("K7", "1A", 4, Date { year: 2027, month: 3, day: 20 })
  printed(carton, 21, 21, :quartile).marks_end_with("..#..#.")
}

// Gives a scan's text and level, or the reason that there's none.
fn answer_for(sampled: Grid) -> Text {
  scan = scan_of(sampled) catch e { return "{e.name}" }
  "{codec.hex(scan.text)} {scan.level.name}"
}

// This is a text that any writer could have put in a symbol. It may not be a record, and may fill
// the data, so that a weaker level reads on into its parity.
fn any_text(edit rng: random.Rng, layout: Layout) -> List<u8> {
  ending =
    rng.choice([":1:20270108", ":1:20270108:", ":1:20270108:4", "7"]) else panic("there are 4")
  var text = copy ending.bytes[max(0, ending.size - layout.data_size())..]
  for _ in 0..rng.below(2 * layout.data_size()) {
    longer = [u8('A' + rng.below(26))] + text
    if segments.encode(longer).size > 8 * layout.data_size() { break }
    text = longer
  }

  text
}

test "one copy of the format marks is enough, with six unsure squares or their worth" {
  one_copy = label_25_high().unsure((9, 9), (18, 25)).unsure((19, 25), (9, 9))
  wet = one_copy.unsure((1, 6), (9, 9))
  expect wet.outcome() == "repaired 0/0, unsure 21/0, spare 14"
  expect wet.unsure((8, 8), (9, 9)).outcome() == "unreadable"

  scuffed = one_copy.unsure((1, 2), (9, 9)).flipped(3, [9]).flipped(4, [9])
  expect scuffed.outcome() == "repaired 2/0, unsure 17/0, spare 14"
  expect scuffed.unsure((5, 5), (9, 9)).outcome() == "unreadable"
}

test "a copy of the format marks that's damaged into another format misleads nobody" {
  // The second record leaves no room for a terminator, so a weaker level reads on into its parity.
  carton = carton_of(each("D1234-07", "KIRKWOOD 7"), "1")
  symbol = encode(carton, 25)
  expect symbol.level == :high
  for positions in patterns.format_positions(2) {
    for level in Level.all {
      for mask in 0..8 {
        var sampled = grid_of(symbol)
        scuffs.set_marks(edit sampled, positions, Format { level, mask })

        scan = scan_of(sampled)
        expect scan.record == carton and scan.level == :high
        expect scan.repaired_squares == sampled.count_wrong(grid_of(symbol))
      }
    }
  }
}

test "marks that are scuffed into a weaker level's don't give another carton" {
  expect carton_4_scuffed().left_copy_wet().outcome() == "unreadable"
}

test "marks that are scuffed into a weaker level's don't make a label ambiguous" {
  expect carton_4_scuffed().outcome() == "repaired 4/0, unsure 0/0, spare 6"
}

test "scuffed marks don't change the number or the grade of a label with two blocks" {
  carton = each(
    carton_of("D26", "1", 9_037_177, Date { year: 2027, month: 4, day: 22 }),
    carton_of("KIRKWOOD 9410", "Klas 1", packed: Date { year: 2027, month: 2, day: 12 }),
  )
  scuffed = printed(carton, 33, 29, :high).marks_end_with("..##...#")
  expect scuffed.outcome() == "repaired 5/0, unsure 0/0, spare 11"
  expect scuffed.left_copy_wet().outcome() == "unreadable"
}

test "scuffed marks don't give a carton that's two levels weaker" {
  var scuffed = printed(carton_of(grade: "CAT 1", number: 16_297), 25, 25, :quartile)
  for row in [0, 1, 3, 4] { scuffed.sampled.set(Position { row, column: 8 }, false) }
  expect scuffed.outcome() == "repaired 4/0, unsure 0/0, spare 11"
  expect scuffed.unsure((9, 9), (18, 25)).outcome() == "unreadable"
}

test "scuffed marks don't give the right record with a false level and figures" {
  scuffed = label_25_high().marks_end_with(".....")
  expect scuffed.outcome() == "repaired 4/0, unsure 0/0, spare 14"
  expect scuffed.left_copy_wet().outcome() == "unreadable"
}

test "scuffed marks don't make a carton of a symbol that isn't a record" {
  // This holds D23:1A:20271114: at level Q.
  picture = """
    #######.###...#######
    #.....#.#.##..#.....#
    #.###.#.###.#.#.###.#
    #.###.#.#.##..#.###.#
    #.###.#.##.#..#.###.#
    #.....#...#.#.#.....#
    #######.#.#.#.#######
    ........##.##........
    .##.#.##.###..#.#####
    ###......#..#..###..#
    #.#..##...##.#..###..
    ####...##.#######..#.
    #....##.#####.#.#..##
    ........#..#.#.#...##
    #######.##..#.#.#...#
    #.....#...##.###.#.#.
    #.###.#.#....#..#.#..
    #.###.#..#.#.##.#.##.
    #.###.#.##..#.##.##.#
    #.....#.####......###
    #######..#..##.#.#..#
    """
  clean = Smudged { carton: carton_of(), level: :quartile, sampled: grid_from(picture, 21) }
  scuffed = clean.marks_end_with("..#..#.")
  expect clean.outcome() == "not_a_record"
  expect scuffed.outcome() == "not_a_record"
  expect scuffed.left_copy_wet().outcome() == "unreadable"
}

test "false format marks never change what a symbol says" (
  layout: Layout,
  mask: masks.Mask,
  quarter_turns: Turns,
  seed: u64,
) {
  var rng = random.new(seed)
  var sampled = samples.draw_text(any_text(edit rng, layout), layout, mask)
  answer = answer_for(sampled)
  expect answer == "not_a_record" or answer.ends_with(layout.level.name)

  _ = scuffs.spoil_codewords(
    edit sampled,
    edit rng,
    layout,
    rng.below(layout.block_plan().capacity + 1),
  )
  var copies = patterns.format_positions(layout.version)
  rng.shuffle(edit copies)
  for level in Level.all.filter(other => other != layout.level) {
    var scuffed = copy sampled
    scuffs.set_marks(edit scuffed, copies[0], Format { level, mask })
    expect answer_for(scuffs.turned_clockwise(scuffed, quarter_turns)) == answer

    scuffs.set_marks(edit scuffed, copies[1], Format { level, mask })
    expect answer_for(scuffs.turned_clockwise(scuffed, quarter_turns)) == "unreadable"

    scuffs.make_unsure(edit scuffed, copies[1])
    expect answer_for(scuffs.turned_clockwise(scuffed, quarter_turns)) == "unreadable"
  }
}
