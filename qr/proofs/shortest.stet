// Why no stream of bits spells a text in fewer than `encode` does.

part of segments

// Says that no last segment gets to `end` in fewer than `width` bits.
spec fn has_no_shortcut(text: [u8], shortest: [List<Bool>], end: Int, width: Int) -> Bool {
  0 <= end <= min(text.size, shortest.size)
    and every mode: Mode { is_least_from(text, shortest, mode, 0, end, width) }
}

// Says the same of the segments in one mode that start at `first` or later.
spec fn is_least_from(
  text: [u8],
  shortest: [List<Bool>],
  mode: Mode,
  first: Int,
  end: Int,
  width: Int,
) -> Bool {
  0 <= first and end <= min(text.size, shortest.size) and every start in first..end {
    if every at in start..end { mode.value_of(text[at]) is not none } {
      width
        <= shortest[start].size + indicator_width + mode.count_width + width_for(mode, end - start)
    }
  }
}

proof fn group_is_held(mode: Mode, number: Int, size: Int) {
  require number >= 0, size >= 0
  decreases size
  claim if group_in(mode, number, size) is some(group) { can_hold(mode, group) }

  if size > 0 { group_is_held(mode, number / mode.radix, size - 1) }
}

proof fn characters_are_held(mode: Mode, stream: [Bool], count: Int) {
  require count >= 0
  decreases count
  claim if characters_in(mode, stream, count) is some(characters) { can_hold(mode, characters) }

  size = min(count, Int(mode.group_size))
  width = width_for(mode, size)
  if count > 0 and width <= stream.size {
    group_is_held(mode, bits.value_of(stream[..width]), size)
    characters_are_held(mode, stream[width..], count - size)
  }
}

// Whatever segments finish the text, each of them was weighed.
proof fn no_ending_is_shorter(text: [u8], shortest: [List<Bool>], start: Int, stream: [Bool]) {
  require shortest.size == text.size + 1, 0 <= start <= text.size, text_in(stream) == text[start..]
  require every end in 1..shortest.size { has_no_shortcut(text, shortest, end, shortest[end].size) }
  decreases stream.size
  claim shortest[text.size].size <= shortest[start].size + stream.size

  if start < text.size {
    mode = mode_with(bits.value_of(stream[..indicator_width])) else never
    body = stream[indicator_width..]
    count = bits.value_of(body[..mode.count_width])
    characters = characters_in(mode, body[mode.count_width..], count) else never
    rest = body[mode.count_width + width_for(mode, count)..]
    later = text_in(rest) else never
    prove text[start..start + count] == characters and text[start + count..] == later
    characters_are_held(mode, body[mode.count_width..], count)
    no_ending_is_shorter(text, shortest, start + count, rest)
  }
}

// Even a digit takes more than three bits.
pub proof fn text_takes_room(stream: [Bool]) {
  decreases stream.size
  claim if text_in(stream) is some(text) { 3 * text.size <= stream.size }

  if text_in(stream) is some(text) and text.size > 0 {
    mode = mode_with(bits.value_of(stream[..indicator_width])) else never
    body = stream[indicator_width..]
    count = bits.value_of(body[..mode.count_width])
    text_takes_room(body[mode.count_width + width_for(mode, count)..])
  }
}
