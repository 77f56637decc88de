// How many wrong and unsure squares a label can take, and what its scan says of them.

import random
import ../cartons { Scan, decode, encode }
import ../qr/layouts { Layout }
import ../qr/scuffs
import ../qr/writer
import ./helpers { Orchard, Turns, carton_of, grid_of, scan_of }
import ./smudged { area, label_21_medium, label_25_high, label_33_high }

test "a label that's damaged to its capacity gives back its record" (
  orchard: Orchard,
  quarter_turns: Turns,
  seed: u64,
) {
  var rng = random.new(seed)
  carton = carton_of(orchard, "1")
  for permitted_side in [21, 25, 29, 33] {
    symbol = encode(carton, permitted_side) catch e {
      expect e == :too_long and permitted_side < 33
      continue
    }

    var sampled = grid_of(symbol)
    layout = Layout { version: sampled.version, level: symbol.level }
    flipped = scuffs.spoil_codewords(edit sampled, edit rng, layout, layout.block_plan().capacity)
      + scuffs.spoil_patterns(edit sampled, edit rng)
      + scuffs.spoil_format(edit sampled, edit rng)

    expect scan_of(scuffs.turned_clockwise(sampled, quarter_turns)) == Scan {
      record: carton,
      text: concat([orchard, ":1:20270108"]),
      level: symbol.level,
      quarter_turns,
      repaired_squares: flipped,
      repaired_codewords: layout.block_plan().count * layout.block_plan().capacity,
      unsure_squares: 0,
      unsure_codewords: 0,
      spare: 0,
    }
  }
}

test "wrong codewords use up the spare" {
  var label = label_25_high()
  expect label.outcome() == "repaired 0/0, unsure 0/0, spare 14"
  for at in area((11, 13), (1, 25)) { label.sampled.set(at, false) }
  expect label.outcome() == "repaired 34/13, unsure 0/0, spare 1"
}

test "unsure codewords may use all of the parity but three" {
  wet = label_25_high().unsure((11, 17), (1, 25))
  expect wet.outcome() == "repaired 0/0, unsure 175/25, spare 0"
  expect wet.flipped(10, [25]).outcome() == "repaired 1/0, unsure 175/25, spare 0"
  expect wet.unsure((25, 25), (25, 25)).outcome() == "unreadable"
  expect wet.flipped(25, [25]).outcome() == "unreadable"
}

test "beside many unsure codewords, a wrong one counts twice" {
  wet = label_25_high().unsure((11, 13), (1, 25))
  expect wet.outcome() == "repaired 0/0, unsure 75/17, spare 4"
  expect wet.flipped(25, [19, 21, 23, 25]).outcome() == "repaired 4/4, unsure 75/17, spare 0"
  expect wet.flipped(25, [15, 19, 21, 23, 25]).outcome() == "unreadable"
}

test "a block is read if it's within either of its limits" {
  scuffed = label_21_medium().flipped(21, [15, 17, 19]).unsure((21, 21), (21, 21))
  expect scuffed.outcome() == "repaired 3/3, unsure 1/1, spare 0"
  expect scuffed.unsure((21, 21), (13, 13)).outcome() == "unreadable"
  expect label_21_medium().unsure((10, 10), (8, 21)).outcome()
    == "repaired 0/0, unsure 14/7, spare 0"
  expect label_21_medium().unsure((10, 10), (6, 21)).outcome() == "unreadable"
}

test "the worst block decides the spare" {
  expect label_33_high().unsure((10, 10), (1, 33)).outcome()
    == "repaired 0/0, unsure 33/19, spare 2"
  expect label_33_high().unsure((11, 20), (1, 33)).outcome()
    == "repaired 0/0, unsure 330/48, spare 0"
  expect label_33_high().unsure((10, 20), (1, 33)).outcome() == "unreadable"
}

test "an unsure finder uses no capacity, but a 3 there is refused" {
  expect label_25_high().unsure((1, 7), (1, 7)).outcome() == "repaired 0/0, unsure 49/0, spare 14"

  var squares = encode(carton_of(), 33).squares
  squares[each(0, 624)] = 3
  expect decode(squares, 25) fails :bad_square
}

test "a wet symbol that isn't a record is refused as that" {
  advert = writer.write("EAT MORE ORANGES", 25) else panic("it fits")
  var sampled = copy advert[0].grid
  scuffs.make_unsure(edit sampled, area((11, 17), (1, 25)))
  expect scan_of(sampled) fails :not_a_record
}
