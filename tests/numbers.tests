// Labels with a carton number, and README.md's advice on which number to try.

import ../cartons { encode }
import ../qr/segments
import ../qr/writer
import ../record { Date, Record }
import ./helpers { Orchard, carton_of, label_for, packing_day, scan_of }
import ./smudged { printed }

type CartonNumber = Int where 1 <= it <= 999_999_999

// These are the numbers at which a spelling gets longer or shorter, with their neighbors.
const turning_numbers = [
  1, 9, 10, 99, 100, 999, 1000, 9999, 10_000, 99_999, 100_000, 999_999, 1_000_000, 9_999_999,
  10_000_000, 10_000_100, 10_000_101, 10_000_132, 99_991_231, 99_999_999, 100_000_000, 999_999_999,
]

// This is the number that README.md tells a line to try, before it counts up to `last`.
fn number_to_try(last: Int) -> Int {
  if last >= 10_000_101 { 999_999_999 } else { last }
}

fn kirkwood_label(number: Int) -> Text {
  label_for(carton_of("Kirkwood Noord", "KLAS 1", number), 25)
}

// A label's level and size, and whether it fits at all, depend only on this.
fn bits_for(carton: Record) -> Int { segments.encode(carton.text()).size }

test label_for {
  carton_of(number: 4711), 33          => "29 high D1234-07:1A:20270108:4711"
  carton_of(), 33                      => "25 high D1234-07:1A:20270108"
  carton_of(number: 1), 33             => "29 high D1234-07:1A:20270108:1"
  carton_of(number: 1), 25             => "25 quartile D1234-07:1A:20270108:1"
  carton_of(number: 1), 21             => "21 low D1234-07:1A:20270108:1"
  carton_of(number: 999_999_999), 33   => "29 high D1234-07:1A:20270108:999999999"
  carton_of(number: 999_999_999), 21   => "too_long"
  carton_of(number: 4711), 21          => "21 low D1234-07:1A:20270108:4711"
  carton_of(number: -1), 33            => "bad_number"
  carton_of(number: -1), 20            => "bad_number"
  carton_of(number: 1_000_000_000), 33 => "bad_number"
  carton_of(number: 1_000_000_000), 20 => "bad_number"
}

test "a long number may cost a level" {
  expect label_for(carton_of("Môreson blok 7", "Klas 1", 4711), 33)
    == "33 high Môreson blok 7:Klas 1:20270108:4711"
  expect label_for(carton_of("Môreson blok 7", "Klas 1", 999_999_999), 33)
    == "33 quartile Môreson blok 7:Klas 1:20270108:999999999"
}

test "a bad date is refused before a bad number" {
  packed = Date { year: 2027, month: 2, day: 29 }
  expect encode(carton_of(number: each(-1, 1_000_000_000), packed: packed), 33) fails :bad_date
}

test "a numbered label is read in any turn, and when it's wet" {
  label = printed(carton_of(number: 4711), 33, 29, :high)
  expect label.outcome() == "repaired 0/0, unsure 0/0, spare 11"
  expect label.unsure((11, 13), (1, 29)).outcome() == "repaired 0/0, unsure 87/20, spare 3"
  expect label.unsure((11, 17), (1, 29)).outcome() == "unreadable"
}

test "a sound symbol with a bad number isn't a record" {
  ending = each(":", ":0", ":12A", ":1000000000")
  written = writer.write("D1234-07:1A:20270108{ending}", 33) else panic("it fits")
  expect scan_of(written[0].grid) fails :not_a_record
}

test "a number that looks like a date isn't taken for one" {
  expect label_for(carton_of(number: 20_270_109), 33) == "29 high D1234-07:1A:20270108:020270109"

  lookalike = carton_of("D1234-07:1A", "20270108", packed: Date { ..packing_day, day: 9 })
  expect label_for(lookalike, 33) == "29 high D1234-07:1A:20270108:20270109"
}

test kirkwood_label {
  10_000_100  => "25 low Kirkwood Noord:KLAS 1:20270108:10000100"
  99_999_999  => "25 low Kirkwood Noord:KLAS 1:20270108:99999999"
  10_000_101  => "too_long"
  999_999_999 => "too_long"
}

test "the advised trial warns a line that a number like a date won't fit" {
  expect kirkwood_label(number_to_try(99_999_999)) == "too_long"
}

test "no carton in a line's count takes more room than the advised trial" (
  orchard: Orchard,
  drawn: [CartonNumber; 2],
) {
  carton = carton_of(orchard, "1")
  numbers = turning_numbers[..] + drawn[..]
  rooms = numbers.map(number => bits_for(Record { ..carton, number }))
  for last in numbers {
    trial = bits_for(Record { ..carton, number: number_to_try(last) })
    for at, number in numbers {
      if number <= last { expect rooms[at] <= trial }
    }
  }
}
