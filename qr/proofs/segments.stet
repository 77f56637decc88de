// Why the segments that we write read back as their text.

part of segments

spec fn can_hold(mode: Mode, characters: [u8]) -> Bool {
  every character in characters { mode.value_of(character) is not none }
}

spec fn number_for(mode: Mode, group: [u8]) -> Int {
  claim result >= 0

  last = group.last() else return 0
  number_for(mode, group[..group.size - 1]) * mode.radix + (mode.value_of(last) else 0)
}

spec fn packed(mode: Mode, characters: [u8]) -> [Bool] {
  decreases characters.size
  claim result.size == width_for(mode, characters.size) by { cases mode }

  if characters.size == 0 { return [] }
  size = min(characters.size, Int(mode.group_size))
  bits.spelling(number_for(mode, characters[..size]), width_for(mode, size))
    + packed(mode, characters[size..])
}

spec fn segment_for(mode: Mode, characters: [u8]) -> [Bool] {
  bits.spelling(mode.indicator, indicator_width)
    + bits.spelling(characters.size, mode.count_width)
    + packed(mode, characters)
}

proof fn group_reads_back(mode: Mode, group: [u8]) {
  require can_hold(mode, group)
  claim group_in(mode, number_for(mode, group), group.size) == group

  if group.last() is some(last) {
    front = group[..group.size - 1]
    group_reads_back(mode, front)
  }
}

proof fn characters_read_back(mode: Mode, characters: [u8], rest: [Bool]) {
  require can_hold(mode, characters)
  decreases characters.size
  claim characters_in(mode, packed(mode, characters) + rest, characters.size) == characters

  if characters.size > 0 {
    size = min(characters.size, Int(mode.group_size))
    width = width_for(mode, size)
    number = number_for(mode, characters[..size])
    bits.number_reads_back(number, width)
    group_reads_back(mode, characters[..size])
    characters_read_back(mode, characters[size..], rest)
  }
}

proof fn segment_reads_back(mode: Mode, characters: [u8], rest: [Bool]) {
  require can_hold(mode, characters), characters.size <= max_text_size
  claim text_in(segment_for(mode, characters) + rest) == joined(characters, text_in(rest))

  stream = segment_for(mode, characters) + rest
  body = stream[indicator_width..]
  prove stream[..indicator_width] == bits.spelling(mode.indicator, indicator_width)
  prove body[mode.count_width..] == packed(mode, characters) + rest

  bits.number_reads_back(mode.indicator, indicator_width)
  characters_read_back(mode, characters, rest)
}

proof fn one_more_segment(stream: [Bool], text: [u8], mode: Mode, characters: [u8]) {
  require spells(stream, text), can_hold(mode, characters), characters.size <= max_text_size
  claim spells(stream + segment_for(mode, characters), text + characters)

  segment = segment_for(mode, characters)
  prove every rest: Rest {
    text_in(stream + segment + rest.stream) == joined(text + characters, text_in(rest.stream))
  } by {
    reads_on(stream, text, Rest { stream: segment + rest.stream })
    segment_reads_back(mode, characters, rest.stream)
  }
}

proof fn reads_on(stream: [Bool], text: [u8], rest: Rest) {
  require spells(stream, text)
  claim text_in(stream + rest.stream) == joined(text, text_in(rest.stream))
}

// A terminator ends the text, and so does the end of the stream.
pub proof fn text_reads_back(stream: [Bool], text: [u8], codewords: [u8]) {
  require spells(stream, text), is_ended(bits.stream_of(codewords), stream)
  claim text_in(bits.stream_of(codewords)) == text

  rest = bits.stream_of(codewords)[stream.size..]
  reads_on(stream, text, Rest { stream: rest })
}

spec fn joined_after(front: [u8]?, back: [u8]) -> [u8]? { (try front) + back }
