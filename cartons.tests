import codec
import random
import ./qr/codewords
import ./qr/format_marks { Format }
import ./qr/masks
import ./qr/patterns
import ./qr/scuffs

type Orchard = List<u8> where 1 <= it.size <= 60
type Turns = Int where 0 <= it <= 3

const packing_day = record.Date { year: 2027, month: 1, day: 8 }

fn carton_from(orchard: [u8], grade: [u8] = "1") -> Record {
  Record { orchard, grade, packed: packing_day }
}

fn Symbol.grid(self) -> Grid { to_grid(@squares, @side) }

fn scan_of(sampled: Grid) -> Scan {
  decode(sampled.squares().map(square => u8(Int(square))), sampled.side())
}

test "a clean label gives back its record" {
  carton = carton_from("D1234-07")
  symbol = encode(carton, 25)
  expect decode(symbol.squares, symbol.side) == Scan {
    record: carton,
    text: "D1234-07:1:20270108".bytes,
    level: :high,
    quarter_turns: 0,
    repaired_squares: 0,
    repaired_codewords: 0,
  }
}

fn side_and_level(orchard: Str, permitted_side: Int) -> (Int, Level) {
  symbol = encode(carton_from(orchard), permitted_side)
  (symbol.side, symbol.level)
}

test side_and_level {
  "D1234", 21                 => (21, :quartile)
  "D1234-07", 21              => (21, :medium)
  "D1234-07", 24              => (21, :medium)
  "D1234-07", 25              => (25, :high)
  "D1234-07", Int.max_value() => (25, :high)
  "Môreson blok 7", 25        => (25, :medium)
  "Môreson blok 7", 29        => (29, :high)
}

test "an ordinary label has the mask with the lowest penalty" (orchard: Orchard) {
  carton = carton_from(orchard)
  written = writer.write(carton.text(), 33) else panic("it fits")
  expect written.grids.map(masks.penalty).min() == masks.penalty(encode(carton, 33).grid())
}

test "a label that's damaged to its capacity gives back its record" (
  orchard: Orchard,
  quarter_turns: Turns,
  seed: u64,
) {
  var rng = random.new(seed)
  carton = carton_from(orchard)
  for permitted_side in [21, 25, 29, 33] {
    symbol = encode(carton, permitted_side) catch e {
      expect e == :too_long and permitted_side < 33
      continue
    }

    var sampled = symbol.grid()
    shape = Layout { version: sampled.version, level: symbol.level }
    flipped = scuffs.spoil_codewords(edit sampled, edit rng, shape, shape.blocks().capacity)
      + scuffs.spoil_patterns(edit sampled, edit rng)
      + scuffs.spoil_format(edit sampled, edit rng)

    expect scan_of(scuffs.turned_clockwise(sampled, quarter_turns)) == Scan {
      record: carton,
      text: concat([orchard, ":1:20270108"]),
      level: symbol.level,
      quarter_turns,
      repaired_squares: flipped,
      repaired_codewords: shape.blocks().count * shape.blocks().capacity,
    }
  }
}

test "a copy of the format marks that's damaged into another format misleads nobody" {
  // The second record leaves no room for a terminator, so a weaker level reads on into its parity.
  carton = carton_from(each("D1234-07", "KIRKWOOD 7"))
  symbol = encode(carton, 25)
  expect symbol.level == :high
  for positions in patterns.format_positions(2) {
    for level in Level.all {
      for mask in 0..8 {
        var sampled = symbol.grid()
        marks = format_marks.encode(Format { level, mask })
        for index, at in positions { sampled.set(at, (marks >> (14 - index)) & 1 == 1) }

        scan = scan_of(sampled)
        expect scan.record == carton and scan.level == :high
        expect scan.repaired_squares == sampled.count_wrong(symbol.grid())
      }
    }
  }
}

test "a record that can't be written is refused" {
  expect encode(carton_from(""), 33) fails :no_orchard
  expect encode(carton_from("A", ""), 33) fails :no_grade
  expect encode(carton_from("A", "1:2"), 33) fails :colon_in_grade
  expect encode(
    Record { ..carton_from("A"), packed: record.Date { ..packing_day, day: 32 } },
    33,
  ) fails :bad_date
  expect encode(carton_from("A"), 20) fails :side_too_small
  expect encode(carton_from("Sondagsriviervallei"), 21) fails :too_long
  expect encode(carton_from("7".repeat(1_000_000)), 33) fails :too_long
}

test "a grid that isn't one of ours is refused" {
  expect decode([], 0) fails :bad_size
  expect decode(List.filled(441, u8(0)), -21) fails :bad_size
  expect decode(List.filled(441, u8(0)), 25) fails :bad_size
  expect decode(List.filled(37 * 37, u8(0)), 37) fails :bad_size
  expect decode(List.filled(441, u8(255)), 21) fails :bad_square
  expect decode(List.filled(441, u8(3)), 21) fails :bad_square
  expect decode(List.filled(441, u8(0)), 21) fails :unreadable
  expect decode(List.filled(625, u8(2)), 25) fails :unreadable

  advert = writer.write("EAT MORE ORANGES", 21) else panic("it fits")
  expect scan_of(advert.grids[0]) fails :not_a_record
}

test "a mirror image is refused" {
  version = each(1..5)
  symbol = encode(carton_from("D1234-07".repeat(version)), layout.side_of(version))
  expect symbol.side == layout.side_of(version)

  mirrored = symbol.squares.chunks(symbol.side).map(row => row.reversed()).flat_map(row => copy row)
  expect scan_of(
    scuffs.turned_clockwise(to_grid(mirrored, symbol.side), each(0..4))
  ) fails :unreadable
}

test "noise is refused" (version: layout.Version, seed: u64) {
  var rng = random.new(seed)
  side = layout.side_of(version)
  expect decode(List.filled_by(side * side, _ => u8(rng.below(2))), side) fails :unreadable
}

// This grid was solved for, so that it's within the capacity of one label upright and of another
// after a quarter turn.
test "a grid that's within the capacity of two records is refused" {
  picture = """
    #######.#.##.###..#######
    #.....#..#..#####.#.....#
    #.###.#..#..#..#..#.###.#
    #.###.#..#.###..#.#.###.#
    #.###.#.####......#.###.#
    #.....#....##..##.#.....#
    #######.#.#.#.#.#.#######
    ........##..#...#........
    ..#..##.#...###..#...#..#
    ..#..##....##.##...#.#.##
    .#.##.....######..#..####
    ..#.##..#.#....#.#.##..#.
    .######....#..#.#.##.####
    #..##.#.####..##.###..#.#
    ##.#####.....#..#.#####..
    #..####.######.###.#.#.##
    .#.##.#.#.##..#.###.#....
    #.##....#.#.#.###...#.#.#
    .######...###.#...#.#...#
    #.##..#.#.....#.#...#.#..
    .####.#.#.#.##..#####.#..
    ...####...#.#.#.#.#.#..#.
    ...####.#####.#.#.#.##..#
    ..#.###...###.########.#.
    #.#...#...#.#.#......#.##
    """
  sampled = to_grid(picture.replace("\n", "").bytes.map(square => u8(Int(square == '#'))), 25)

  expect reader.read(sampled).map(reading => reading.quarter_turns) == [0, 1]
  expect scan_of(scuffs.turned_clockwise(sampled, each(0..4))) fails :ambiguous
}

// This orchard was solved for, so that one of its drawings is within the capacity of another
// record's label after a half turn.
test "a clean drawing that's within the capacity of another record is refused" {
  halves = [
    "6c3395891fb7c85f4b4f9f474db2739614332b884eab68755c0b2da90c8d21dc0ae4",
    "67c6b0373b292a8b024e4c06d6143327ab69dca1be642d39d1c4c3b1b615e16d76cb",
  ]
  carton = carton_from(codec.from_hex(halves.join("")) else panic("it's hex"))
  drawing = drawn_with_mask(carton, 2)

  [own, other] = reader.read(drawing) else panic("there are two readings")
  expect own.text == carton.text() and own.repaired_squares == 0
  expect other.quarter_turns == 2 and other.text != own.text
  expect scan_of(drawing) fails :ambiguous
  expect scan_of(encode(carton, 33).grid()).record == carton
}

// Draws the largest symbol at the weakest level, under a mask of the test's choice.
fn drawn_with_mask(carton: Record, mask: masks.Mask) -> Grid {
  shape = Layout { version: 4, level: :low }
  data = segments.to_codewords(segments.encode(carton.text()), shape.data_size())
  writer.draw(codewords.with_parity(data, shape), shape, mask)
}

// This orchard was solved for, so that its data squares look much the same after a half turn.
test "a label that also reads upside down has its true turn and counts" {
  halves = [
    "f42f2b550f6a8a7405595530ded7d9c1451405ccd00155b3b55f218f11e885fc00819f",
    "a09a229a9bbab02a408704ee6ce9210d01d6052a8a2b495c058e9a6e6eee912a1a00",
  ]
  var sampled =
    drawn_with_mask(carton_from(codec.from_hex(halves.join("")) else panic("it's hex")), 0)
  flipped = each(0..3)
  for column in 0..flipped { scuffs.flip(edit sampled, Position { row: 0, column }) }
  expect reader.read(sampled).map(reading => reading.quarter_turns) == [0, 2]

  quarter_turns = each(0..4)
  scan = scan_of(scuffs.turned_clockwise(sampled, quarter_turns))
  expect (scan.quarter_turns, scan.repaired_squares, scan.repaired_codewords)
    == (quarter_turns, flipped, 0)
}

// This orchard was solved for, so that its drawing with the lowest penalty is within the capacity
// of another record's label after a quarter turn.
test "a label is never written so that it reads as two records" {
  carton = carton_from("o|g|uz|z}x|mj~pwn\{irheq}mkiralnipgo\{wpuzhq~vwmkdnvwci~vqpowvl}xakndln")
  expect scan_of(drawn_with_mask(carton, 0)) fails :ambiguous

  symbol = encode(carton, 33)
  scan = scan_of(scuffs.turned_clockwise(symbol.grid(), each(0..4)))
  expect scan.record == carton and scan.repaired_squares == 0
}

// One wrong square is enough for the exception in `label_reads_back`, if the orchard is solved for.
// See NOTES.md.
test "a label that one wrong square makes ambiguous is refused" {
  carton = carton_from("jdunqmsg~j`vjnsaiyiewgpoawctxeqdal}t`ye|dvaca~rwlh}ymrhmbax~jgoeczv|a")
  var sampled = encode(carton, 33).grid()
  expect scan_of(sampled).record == carton

  scuffs.flip(edit sampled, Position { row: 24, column: 2 })
  expect scan_of(sampled) fails :ambiguous
}
