// Grids that could be more than one symbol, in two turns or at two levels.

import ../cartons { encode }
import ../qr/codewords
import ../qr/grid { Position }
import ../qr/layouts { Layout }
import ../qr/patterns
import ../qr/reader
import ../qr/samples
import ../qr/scuffs
import ../qr/writer
import ./helpers { carton_of, grid_of, label_for, scan_of }
import ./smudged { Smudged, area, printed }
import ./solved

const low_33 = Layout { version: 4, level: :low }

// With this square flipped, another record's label has ten wrong codewords, which is its capacity.
fn barely_ambiguous() -> Smudged {
  printed(solved.one_square_from_ambiguous(), 33, 33, :low).flipped(25, [3])
}

// ---- Reading a grid that fits in two turns ----

test "a grid that's within the capacity of two records is refused" {
  sampled = solved.grid_of_two_records()
  expect reader.read(sampled).map(reading => reading.quarter_turns) == [0, 1]
  expect scan_of(scuffs.turned_clockwise(sampled, each(0..4))) fails :ambiguous
}

test "a clean drawing that's within the capacity of another record is refused" {
  carton = solved.ambiguous_after_half_turn()
  drawing = samples.draw_text(carton.text(), low_33, 2)

  [own, other] = reader.read(drawing) else panic("there are two readings")
  expect own.text == carton.text() and own.repaired_squares == 0
  expect other.quarter_turns == 2 and other.text != own.text
  expect scan_of(drawing) fails :ambiguous
  expect scan_of(grid_of(encode(carton, 33))).record == carton
}

// One wrong square is enough for the exception in `label_reads_back`, if the orchard is solved for.
// The grid is refused though one label is nearer, by rule 1 in NOTES.md.
test "a label that one wrong square makes ambiguous is refused" {
  carton = solved.one_square_from_ambiguous()
  expect scan_of(grid_of(encode(carton, 33))).record == carton
  expect barely_ambiguous().outcome() == "ambiguous"
}

test "the wider capacity decides whether a grid is ambiguous" {
  var label = barely_ambiguous()
  expect label.outcome() == "ambiguous"

  // An unsure codeword that was right takes the other label past its capacity.
  label = label.unsure((22, 22), (6, 6))
  expect label.outcome() == "repaired 1/1, unsure 1/1, spare 8"

  // It's within its capacity again once four of those ten are unsure too.
  for (row, column) in [(1, 32), (1, 29), (22, 29), (21, 23)] {
    expect label.outcome() != "ambiguous"
    label = label.unsure((row, row), (column, column))
  }

  expect label.outcome() == "ambiguous"
}

test "a label that also reads upside down has its true turn and counts" {
  carton = solved.alike_upside_down()
  var sampled = samples.draw_text(carton.text(), low_33, 0)
  flipped = each(0..3)
  for column in 0..flipped { scuffs.flip(edit sampled, Position { row: 0, column }) }
  if each(false, true) { scuffs.make_unsure(edit sampled, area((2, 3), (1, 7))) }
  expect reader.read(sampled).map(reading => reading.quarter_turns) == [0, 2]

  quarter_turns = each(0..4)
  scan = scan_of(scuffs.turned_clockwise(sampled, quarter_turns))
  expect (scan.quarter_turns, scan.repaired_squares, scan.repaired_codewords)
    == (quarter_turns, flipped, 0)
}

// ---- Choosing a mask ----

test "a label is never written so that it reads as two records" {
  carton = solved.ambiguous_after_quarter_turn()
  expect scan_of(samples.draw_text(carton.text(), low_33, 0)) fails :ambiguous

  symbol = encode(carton, 33)
  scan = scan_of(scuffs.turned_clockwise(grid_of(symbol), each(0..4)))
  expect scan.record == carton and scan.repaired_squares == 0
}

test "an unnumbered label is never written so that it reads as a numbered one too" {
  carton = solved.ambiguous_with_numbered_label()
  written = writer.write(carton.text(), 33) else panic("it fits")
  expect reader.read(written[0].grid).map(reading => reading.text)
    == [carton.text(), carton_of("A", "1", 7).text()]
  expect scan_of(written[0].grid) fails :ambiguous

  symbol = encode(carton, 33)
  expect grid_of(symbol) == written[1].grid
  expect scan_of(scuffs.turned_clockwise(grid_of(symbol), each(0..4))).record == carton
}

test "a label's mask passes over a drawing that's near the weaker of a pair" {
  carton = solved.neighbor_of_pair()
  written = writer.write(carton.text(), 33) else panic("it fits")
  expect reader.read(written[0].grid).map(reading => (reading.text, reading.blocks.layout.level))
    == [(carton.text(), :low), (carton_of("A", "1").text(), :medium)]
  expect grid_of(encode(carton, 33)) == written[1].grid

  // That symbol isn't a label, so the drawing would be read.
  expect scan_of(scuffs.turned_clockwise(written[0].grid, each(0..4))).record == carton
}

// ---- The same data squares at two levels ----

test "of two records with the same data squares, only the stronger is read" {
  var label = printed(solved.stronger_of_pair(), 21, 21, :medium)
  expect label.outcome() == "repaired 0/0, unsure 0/0, spare 4"

  weaker = writer.write(solved.weaker_of_pair().text(), 21) else panic("it fits")
  twin = weaker.map(symbol => symbol.grid).min_by(drawing => drawing.count_wrong(label.sampled))
    else panic("there are 8")
  copies = patterns.format_positions(1)
  first = each(0, 1)
  for at in copies[first] { label.sampled.set(at, twin.is_black(at)) }
  expect label.outcome() == "repaired 8/0, unsure 0/0, spare 4"

  for at in copies[1 - first] { label.sampled.set(at, twin.is_black(at)) }
  expect label.sampled == twin
  expect label.outcome() == "unreadable"
}

test "a record whose symbol would be the weaker of a pair is refused" {
  carton = solved.weaker_of_pair()
  expect label_for(carton, 21) == "ambiguous"
  expect label_for(carton, 25) == "25 quartile 870495nw:a:20270108:4"
}

test "a stronger level's parity alone doesn't cost a record its label" {
  carton = solved.with_stronger_parity()
  expect label_for(carton, 21) == "21 low holdkmm:a:20270108"

  [reading] = reader.read(grid_of(encode(carton, 21))) else panic("there's one reading")
  content = reading.blocks.codewords()
  expect codewords.with_parity(content[..16], Layout { version: 1, level: :medium }) == content
}
