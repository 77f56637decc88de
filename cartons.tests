// Writing a label, reading a clean one, and refusing what isn't one. The rest is in tests/.

import random
import ./qr/bits
import ./qr/masks
import ./qr/samples
import ./qr/scuffs
import ./record { Date }
import ./tests/helpers { Orchard, carton_of, grid_of, label_for, packing_day, scan_of }

const low_25 = Layout { version: 2, level: :low }

// Spells the usual record as one byte segment, which isn't how `encode` would.
fn byte_segment() -> List<Bool> {
  text = "D1234-07:1A:20270108"
  var stream = List<Bool>()
  bits.append(edit stream, 0b0100, 4)
  bits.append(edit stream, text.size, 8)
  stream + bits.from_bytes(text)
}

// ---- Writing ----

test "a label has the strongest level that fits, in the smallest size for it" {
  expect label_for(carton_of("D1234", "1"), 21) == "21 quartile D1234:1:20270108"

  carton = carton_of(grade: "1")
  expect label_for(carton, each(21, 24)) == "21 medium D1234-07:1:20270108"
  expect label_for(carton, each(25, Int.max_value())) == "25 high D1234-07:1:20270108"

  accented = carton_of("Môreson blok 7", "1")
  expect label_for(accented, 25) == "25 medium Môreson blok 7:1:20270108"
  expect label_for(accented, 29) == "29 high Môreson blok 7:1:20270108"
}

test "an ordinary label has the mask with the lowest penalty" (orchard: Orchard) {
  carton = carton_of(orchard, "1")
  written = writer.write(carton.text(), 33) else panic("it fits")
  expect written.map(symbol => masks.penalty(symbol.grid)).min()
    == masks.penalty(grid_of(encode(carton, 33)))
}

test "a record that can't be written is refused" {
  expect encode(carton_of("", "1"), 33) fails :no_orchard
  expect encode(carton_of("A", ""), 33) fails :no_grade
  expect encode(carton_of("A", "1:2"), 33) fails :colon_in_grade
  expect encode(carton_of("A", "1", packed: Date { ..packing_day, day: 32 }), 33) fails :bad_date
  expect encode(carton_of("A", "1"), 20) fails :side_too_small
  expect encode(carton_of("Sondagsriviervallei", "1"), 21) fails :too_long
  expect encode(carton_of("7".repeat(1_000_000), "1"), 33) fails :too_long
}

// ---- Reading ----

test "a clean label gives back its record" {
  carton = carton_of("D1234-07", "1")
  symbol = encode(carton, 25)
  expect decode(symbol.squares, symbol.side) == Scan {
    record: carton,
    text: "D1234-07:1:20270108".bytes,
    level: :high,
    quarter_turns: 0,
    repaired_squares: 0,
    repaired_codewords: 0,
    unsure_squares: 0,
    unsure_codewords: 0,
    spare: 14,
  }
}

test "another writer's segments and padding are read" {
  var stream = byte_segment()
  stream.grow_to(8 * low_25.data_size(), false)

  scan = scan_of(samples.draw_stream(stream, low_25, each(0..8)))
  expect scan.record == carton_of()
  expect (scan.level, scan.repaired_squares, scan.repaired_codewords, scan.spare) == (:low, 0, 0, 4)
}

test "a symbol with an ECI segment is unreadable" {
  var eci = List<Bool>()
  bits.append(edit eci, 0b0111_00011010, 12)
  expect scan_of(samples.draw_stream(eci + byte_segment(), low_25, each(0..8))) fails :unreadable
}

test "a symbol with no segments isn't a record" {
  expect scan_of(samples.draw_stream([], low_25, each(0..8))) fails :not_a_record
}

test "a grid that isn't one of ours is refused" {
  expect decode([], 0) fails :bad_size
  expect decode(List.filled(441, u8(0)), -21) fails :bad_size
  expect decode(List.filled(441, u8(0)), 25) fails :bad_size
  expect decode(List.filled(37 * 37, u8(0)), 37) fails :bad_size
  expect decode(List.filled(441, u8(255)), 21) fails :bad_square
  expect decode(List.filled(441, u8(3)), 21) fails :bad_square
  expect decode(List.filled(441, u8(3)), 25) fails :bad_size
  expect decode(List.filled(441, u8(0)), 21) fails :unreadable
  expect decode(List.filled(625, u8(2)), 25) fails :unreadable

  advert = writer.write("EAT MORE ORANGES", 21) else panic("it fits")
  expect scan_of(advert[0].grid) fails :not_a_record
}

test "a mirror image is refused" {
  version = each(1..5)
  symbol = encode(carton_of("D1234-07".repeat(version), "1"), layouts.side_of(version))
  expect symbol.side == layouts.side_of(version)

  mirrored = symbol.squares.chunks(symbol.side).map(row => row.reversed()).flat_map(row => copy row)
  expect scan_of(
    scuffs.turned_clockwise(to_grid(mirrored, symbol.side), each(0..4))
  ) fails :unreadable
}

test "noise is refused" (version: layouts.Version, seed: u64) {
  var rng = random.new(seed)
  side = layouts.side_of(version)
  expect decode(List.filled_by(side * side, _ => u8(rng.below(2))), side) fails :unreadable
}

test "noise with unsure squares is refused" (version: layouts.Version, seed: u64) {
  var rng = random.new(seed)
  side = layouts.side_of(version)
  rarity = 2 + rng.below(60)
  noise =
    List.filled_by(side * side, _ => u8(if rng.below(rarity) == 0 { 2 } else { rng.below(2) }))
  expect decode(noise, side) fails :unreadable
}
