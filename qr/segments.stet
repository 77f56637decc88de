// Turns text into a symbol's data codewords, and back. The text is cut into segments, each of which
// is a mode, a count of characters, and then the characters packed in that mode.

import ./bits

// A segment can count no more bytes than this. No symbol of ours holds as many.
pub const max_text_size = 255

// A mode packs `group_size` characters at a time into `group_width` bits, as one number in its
// radix. The widths of the counts are those of versions 1 to 9.
table Mode     | indicator: u8 | count_width: u8 | radix: u16 | group_size: u8 | group_width: u8 {
  numeric      | 1             | 10              | 10         | 3              | 10
  alphanumeric | 2             | 9               | 45         | 2              | 11
  byte         | 4             | 8               | 256        | 1              | 8
}

// Numeric mode has the first ten of these.
const alphanumerics: [u8] = "0123456789ABCDEFGHIJKLMNOPQRSTUVWXYZ $%*+-./:"

const indicator_width = 4
const terminator = 0
const pad_codewords: [u8; 2] = [0xEC, 0x11]

// Returns the shortest stream of bits that spells the text, since a few bits can decide whether a
// stronger correction level fits.
pub fn encode(text: [u8]) -> List<Bool> {
  require text.size <= max_text_size

  // Item n is the shortest stream for the first n characters. It's one of the earlier items and
  // then one more segment.
  var shortest: List<List<Bool>> = [[]]
  for end in 1..text.size + 1 {
    var best_mode = Mode.byte, best_start = 0
    var best_width = segment_width(:byte, end)
    for mode in Mode.all {
      for start in reverse 0..end {
        if mode.value_of(text[start]) is none { break }
        width = shortest[start].size + segment_width(mode, end - start)
        if width < best_width { (best_mode, best_start, best_width) = (mode, start, width) }
      }
    }

    shortest.push(shortest[best_start] + encode_segment(best_mode, text[best_start..end]))
  }

  shortest[text.size]
}

// Ends a stream, and pads it to fill a symbol's data codewords.
pub fn to_codewords(take stream: List<Bool>, codeword_count: Size) -> List<u8> {
  require stream.size <= 8 * codeword_count
  claim result.size == codeword_count

  // The terminator is cut short if there's no room for all of it.
  terminated_size = min(stream.size + indicator_width, 8 * codeword_count)
  stream.grow_to(terminated_size.round_up(8), false)
  used = bits.to_bytes(stream)
  used + List.filled_by(codeword_count - used.size, at => pad_codewords[at % 2])
}

// Returns the text in a symbol's data codewords. Returns none if a segment is malformed, or has a
// mode that we don't write, such as kanji.
pub fn decode(codewords: [u8]) -> List<u8>? {
  stream = bits.from_bytes(codewords)
  var reader = bits.Reader.new(stream), text = List<u8>()
  loop {
    decreases reader.bits_left()

    indicator = reader.next(indicator_width) else return text
    if indicator == terminator { return text }
    mode = try Mode.all.first_where(each => each.indicator == indicator)
    text.append(try decode_segment(mode, edit reader))
  }
}

fn encode_segment(mode: Mode, characters: [u8]) -> List<Bool> {
  proved require characters.all(character => mode.value_of(character) is not none)

  var stream = List<Bool>()
  bits.append(edit stream, mode.indicator, indicator_width)
  bits.append(edit stream, characters.size, mode.count_width)
  for group in characters.chunks(mode.group_size) {
    var number = 0
    for character in group {
      number = number * mode.radix + (mode.value_of(character) else never)
    }

    bits.append(edit stream, number, mode.packed_width(group.size))
  }

  stream
}

// Reads the rest of a segment, after its mode.
fn decode_segment(mode: Mode, edit reader: bits.Reader) -> List<u8>? {
  claim reader.bits_left() <= (old reader).bits_left()

  count = Int(try reader.next(mode.count_width))
  var characters = List.filled(count, u8(0))
  for start in 0..count by mode.group_size {
    end = min(start + mode.group_size, count)
    var number = try reader.next(mode.packed_width(end - start))
    for at in reverse start..end {
      characters[at] = mode.character_of(number % mode.radix)
      number /= mode.radix
    }

    // The bits can hold a number that's too large for the group, such as 1000 for three digits.
    if number != 0 { return none }
  }

  characters
}

fn segment_width(mode: Mode, character_count: Size) -> Int {
  indicator_width + mode.count_width + mode.packed_width(character_count)
}

// A last group that isn't full takes only the bits that it needs.
fn Mode.packed_width(self, character_count: Size) -> Int {
  (character_count * @group_width).ceil_div(@group_size)
}

// Returns none for a character that this mode can't hold.
fn Mode.value_of(self, character: u8) -> Int? {
  if self is :byte { Int(character) } else { alphanumerics[..@radix].find(character) }
}

fn Mode.character_of(self, value: u16) -> u8 {
  require value < @radix

  if self is :byte { u8(value) } else { alphanumerics[value] }
}
