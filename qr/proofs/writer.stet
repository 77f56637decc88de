// Steps for the writer's claims.

part of writer

proof fn marks_are_spelled(marks: u16) {
  claim every index in 0..patterns.format_width {
    bits.spelling(marks, patterns.format_width)[index] == ((marks >> (14 - index)) & 1 == 1)
  }
}

pub proof fn room_is_limited(layout: Layout, text: [u8]) {
  require has_room(layout, text)
  claim text.size <= segments.max_text_size

  prove every data: List<u8> {
    if data.size == layout.data_size() and segments.text_in(bits.stream_of(data)) == text {
      text.size <= segments.max_text_size
    }
  } by {
    segments.text_takes_room(bits.stream_of(data))
  }
}

// `shows` leaves no square open.
pub proof fn drawings_look_alike(a: Grid, b: Grid, content: [u8], layout: Layout, mask: Mask) {
  require shows(a, content, layout, mask), shows(b, content, layout, mask)
  claim a.looks_like(b)

  copies = patterns.format_positions(layout.version)
  prove every at: Position {
    if grid.is_inside(at, layout.version) { a.is_black(at) == b.is_black(at) }
  } by {
    // Each square is a format mark, a data square or part of a pattern.
    prove (copies[0] + copies[1]).has(at)
      or patterns.data_positions(layout.version).has(at)
      or patterns.role_of(layout.version, at) is :fixed(_)
  }
}
