// Turns text into a symbol's data codewords, and back. The text is cut into segments, each of which
// is a mode, a count of characters, and then the characters packed in that mode.

part proofs/segments, proofs/shortest

import ./bits

// A segment can count no more bytes than this. No symbol of ours holds as many.
pub const max_text_size = 255

// A mode packs `group_size` characters at a time into `group_width` bits, as one number in its
// radix. The widths of the counts are those of versions 1 to 9.
table Mode     | indicator: u8 | count_width: u8 | radix: u16 | group_size: u8 | group_width: u8 {
  numeric      | 1             | 10              | 10         | 3              | 10
  alphanumeric | 2             | 9               | 45         | 2              | 11
  byte         | 4             | 8               | 256        | 1              | 8
}

// Numeric mode has the first ten of these.
const alphanumerics: [u8] = "0123456789ABCDEFGHIJKLMNOPQRSTUVWXYZ $%*+-./:"

const indicator_width = 4
const terminator = 0
const pad_codewords: [u8; 2] = [0xEC, 0x11]

// This is the text in a stream of bits, or none if a segment is malformed.
pub spec fn text_in(stream: [Bool]) -> [u8]? {
  decreases stream.size

  if stream.size < indicator_width { return [] }
  indicator = bits.value_of(stream[..indicator_width])
  if indicator == terminator { return [] }

  mode = try mode_with(indicator)
  body = stream[indicator_width..]
  if body.size < mode.count_width { return none }
  count = bits.value_of(body[..mode.count_width])
  characters = try characters_in(mode, body[mode.count_width..], count)
  joined(characters, text_in(body[mode.count_width + width_for(mode, count)..]))
}

spec fn mode_with(indicator: Int) -> Mode? {
  match indicator {
    1 => :numeric
    2 => :alphanumeric
    4 => :byte
    else => none
  }
}

// These are the `count` characters that a stream starts with.
spec fn characters_in(mode: Mode, stream: [Bool], count: Int) -> [u8]? {
  require count >= 0
  decreases count
  claim if result is some(characters) {
    characters.size == count and width_for(mode, count) <= stream.size
  } by {
    cases mode
  }

  if count == 0 { return [] }
  size = min(count, Int(mode.group_size))
  width = width_for(mode, size)
  if stream.size < width { return none }
  group = try group_in(mode, bits.value_of(stream[..width]), size)
  joined(group, characters_in(mode, stream[width..], count - size))
}

// These are the `size` characters that a number stands for.
spec fn group_in(mode: Mode, number: Int, size: Int) -> [u8]? {
  require number >= 0, size >= 0
  decreases size
  claim if result is some(group) { group.size == size }

  if size == 0 {
    return if number == 0 { [] } else { none }
  }

  front = try group_in(mode, number / mode.radix, size - 1)
  front + [mode.character_of(u16(number % mode.radix))]
}

// These are the standard's formulas for the bits that some characters take.
spec fn width_for(mode: Mode, count: Int) -> Int {
  require count >= 0
  claim result >= 0

  match mode {
    :numeric => 10 * (count / 3) + if count % 3 == 0 { 0 } else if count % 3 == 1 { 4 } else { 7 }
    :alphanumeric => 11 * (count / 2) + 6 * (count % 2)
    :byte => 8 * count
  }
}

spec fn joined(front: [u8], back: [u8]?) -> [u8]? { front + try back }

// Unlike a List, this can be of any size.
spec data Rest { stream: [Bool] }

// Says that a stream is whole segments that hold the text, so that any others may follow it.
pub spec fn spells(stream: [Bool], text: [u8]) -> Bool {
  opaque

  every rest: Rest {
    text_in(stream + rest.stream) == joined(text, text_in(rest.stream))
  }
}

// Says that `padded` is a stream and then as much of a terminator as there's room for.
pub spec fn is_ended(padded: [Bool], stream: [Bool]) -> Bool {
  stream.size <= padded.size
    and padded[..stream.size] == stream
    and every at in stream.size..min(stream.size + indicator_width, padded.size) { not padded[at] }
}

// Returns the shortest stream of bits that spells the text, since a few bits can decide whether a
// stronger correction level fits.
pub fn encode(text: [u8]) -> List<Bool> {
  require text.size <= max_text_size
  claim spells(result, text)
  claim every other: List<u8> {
    if text_in(bits.stream_of(other)) == text { result.size <= 8 * other.size }
  }

  // Item n is the shortest stream for the first n characters. It's one of the earlier items and
  // then one more segment.
  var shortest: List<List<Bool>> = [[]]
  for end in 1..text.size + 1 {
    invariant shortest.size == end and shortest[0].size == 0
    invariant every n in 0..end { spells(shortest[n], text[..n]) }

    // Each item was weighed against every last segment, which is why the last item is the shortest.
    invariant every n in 1..end { has_no_shortcut(text, shortest, n, shortest[n].size) }

    var best_mode = Mode.byte, best_start = 0
    var best_width = segment_width(:byte, end)
    for tried, mode in Mode.all {
      invariant best_width == shortest[best_start].size + segment_width(best_mode, end - best_start)
      invariant every other: Mode {
        if Int(other) < tried { is_least_from(text, shortest, other, 0, end, best_width) }
      }

      spec earlier_best = best_width
      for start in reverse 0..end {
        invariant best_width
          == shortest[best_start].size + segment_width(best_mode, end - best_start)
        invariant best_width <= earlier_best
          and is_least_from(text, shortest, mode, start, end, best_width)

        if mode.value_of(text[start]) is none { break }
        width = shortest[start].size + segment_width(mode, end - start)
        if width < best_width { (best_mode, best_start, best_width) = (mode, start, width) }
      }
    }

    proof one_more_segment(
      shortest[best_start],
      text[..best_start],
      best_mode,
      text[best_start..end],
    )
    shortest.push(shortest[best_start] + encode_segment(best_mode, text[best_start..end]))
  }

  prove every other: List<u8> {
    if text_in(bits.stream_of(other)) == text { shortest[text.size].size <= 8 * other.size }
  } by {
    no_ending_is_shorter(text, shortest, 0, bits.stream_of(other))
  }

  shortest[text.size]
}

// Ends a stream, and pads it to fill a symbol's data codewords.
pub fn to_codewords(take stream: List<Bool>, data_size: Size) -> List<u8> {
  require stream.size <= 8 * data_size
  claim result.size == data_size
  claim is_ended(bits.stream_of(result), old stream)

  // The terminator is cut short if there's no room for all of it.
  terminated_size = min(stream.size + indicator_width, 8 * data_size)
  stream.grow_to(terminated_size.round_up(8), false)
  used = bits.to_bytes(stream)
  padded = used + List.filled_by(data_size - used.size, at => pad_codewords[at % 2])
  proof bits.bytes_keep_bits(padded, stream, stream.size / 8)
  padded
}

// Returns the text in a symbol's data codewords. Returns none if a segment is malformed, or has a
// mode that we don't write, such as kanji.
pub fn decode(codewords: [u8]) -> List<u8>? {
  claim result == text_in(bits.stream_of(codewords))

  stream = bits.from_bytes(codewords)
  var reader = bits.Reader.new(stream), text = List<u8>()
  loop {
    invariant text_in(stream) == joined(text, text_in(reader.rest))
    decreases reader.bits_left()

    indicator = reader.next(indicator_width) else return text
    if indicator == terminator { return text }
    mode = try Mode.all.first_where(each => each.indicator == indicator)
    text.append(try decode_segment(mode, edit reader))
  }
}

fn encode_segment(mode: Mode, characters: [u8]) -> List<Bool> {
  proved require characters.all(character => mode.value_of(character) is not none)
  claim result == segment_for(mode, characters)

  var stream = List<Bool>()
  bits.append(edit stream, mode.indicator, indicator_width)
  bits.append(edit stream, characters.size, mode.count_width)
  spec var done = 0
  for group in characters.chunks(mode.group_size) {
    invariant done <= characters.size and _rest == characters[done..].chunks(mode.group_size)
    invariant stream + packed(mode, characters[done..]) == segment_for(mode, characters)

    var number = 0
    for at, character in group {
      invariant number == number_for(mode, group[..at])

      number = number * mode.radix + (mode.value_of(character) else never)
    }

    bits.append(edit stream, number, mode.packed_width(group.size))
    spec done += group.size
  }

  stream
}

// Reads the rest of a segment, after its mode.
fn decode_segment(mode: Mode, edit reader: bits.Reader) -> List<u8>? {
  claim reader.bits_left() <= (old reader).bits_left()
  spec body = old reader.rest
  claim if body.size < mode.count_width {
    result is none
  } else {
    counted = bits.value_of(body[..mode.count_width])
    result == characters_in(mode, body[mode.count_width..], counted)
      and (result is none or reader.rest == body[mode.count_width + width_for(mode, counted)..])
  }

  count = Int(try reader.next(mode.count_width))
  var characters = List.filled(count, u8(0))
  spec groups = reader.rest
  spec var done = 0
  for start in 0..count by mode.group_size {
    invariant characters.size == count and 0 <= done <= count and done == min(start, count)
    invariant done == count or done % mode.group_size == 0
    invariant width_for(mode, done) <= groups.size
      and reader.rest == groups[width_for(mode, done)..]
    invariant characters_in(mode, groups, count)
      == joined(characters[..done], characters_in(mode, reader.rest, count - done))

    end = min(start + mode.group_size, count)
    var number = try reader.next(mode.packed_width(end - start))
    spec whole = Int(number)
    spec before = characters
    for at in reverse start..end {
      invariant characters.size == count and characters[..start] == before[..start]
      invariant group_in(mode, whole, end - start)
        == joined_after(group_in(mode, number, at - start), characters[at..end])

      characters[at] = mode.character_of(number % mode.radix)
      number /= mode.radix
    }

    // The bits can hold a number that's too large for the group, such as 1000 for three digits.
    if number != 0 { return none }
    spec done = end
  }

  characters
}

fn segment_width(mode: Mode, character_count: Size) -> Int {
  indicator_width + mode.count_width + mode.packed_width(character_count)
}

// A last group that isn't full takes only the bits that it needs.
fn Mode.packed_width(self, character_count: Size) -> Int {
  claim result == width_for(self, character_count)

  (character_count * @group_width).ceil_div(@group_size)
}

// Returns none for a character that this mode can't hold.
fn Mode.value_of(self, character: u8) -> Int? {
  if self is :byte { Int(character) } else { alphanumerics[..@radix].find(character) }
}

fn Mode.character_of(self, value: u16) -> u8 {
  require value < @radix

  if self is :byte { u8(value) } else { alphanumerics[value] }
}
