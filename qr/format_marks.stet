// The format marks give a symbol's correction level and mask. They're five bits and ten of parity,
// and any two sets of marks differ in at least seven squares.

import ./layouts { Level }
import ./masks { Mask, mask_count }

// A copy of the marks is readable if its unsure squares and twice its wrong ones come to no more.
const capacity = 6

const generator: u16 = 0b101_0011_0111

// These bits are flipped, so that no marks are all white.
const flipped_bits: u16 = 0b101_0100_0001_0010

pub data Format { level: Level, mask: Mask }

pub fn encode(format: Format) -> u16 {
  message = (level_bits(format.level) << 13) | (u16(format.mask) << 10)
  var remainder = message
  for shift in reverse 0..5 {
    if (remainder >> (shift + 10)) & 1 == 1 { remainder ^= generator << shift }
  }

  (message | remainder) ^ flipped_bits
}

// Returns the format that one copy of the marks stands for, or none if it's unreadable.
// `unsure` has a bit set for each mark that's unsure.
pub fn decode(marks: u16, unsure: u16) -> Format? {
  claim if result is some(format) { are_readable_as(marks, unsure, format) }
  claim every format: Format {
    if are_readable_as(marks, unsure, format) { result == format }
  }

  for level in Level.all {
    for mask in 0..mask_count {
      format = Format { level, mask }
      wrong = (marks ^ encode(format)) & ~unsure
      if unsure.count_ones() + 2 * wrong.count_ones() <= capacity {
        prove every other: Format {
          if are_readable_as(marks, unsure, other) { other == format }
        } by {
          only_one_is_near(marks, unsure, format, other)
        }

        return format
      }
    }
  }

  none
}

pub spec fn are_readable_as(marks: u16, unsure: u16, format: Format) -> Bool {
  unsure.count_ones() + 2 * ((marks ^ encode(format)) & ~unsure).count_ones() <= 6
}

proof fn only_one_is_near(marks: u16, unsure: u16, a: Format, b: Format) {
  claim if are_readable_as(marks, unsure, a) and are_readable_as(marks, unsure, b) {
    a == b
  } by bits
}

table level_bits(level: Level) -> u16 {
  :low      => 0b01
  :medium   => 0b00
  :quartile => 0b11
  :high     => 0b10
}
