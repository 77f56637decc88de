// Steps for the writer's claims.

part of writer

proof fn marks_are_spelled(marks: u16) {
  claim every index in 0..patterns.format_width {
    bits.spelling(marks, patterns.format_width)[index] == ((marks >> (14 - index)) & 1 == 1)
  }
}

pub proof fn room_is_limited(shape: Layout, text: [u8]) {
  require has_room(shape, text)
  claim text.size <= segments.max_text_size

  prove every data: List<u8> {
    if data.size == shape.data_size() and segments.text_in(bits.stream_of(data)) == text {
      text.size <= segments.max_text_size
    }
  } by {
    segments.text_takes_room(bits.stream_of(data))
  }
}

pub proof fn copy_is_symbol(printed: Grid, symbol: Grid, text: [u8], content: [u8], shape: Layout) {
  require is_symbol_for(symbol, text, content, shape), printed.looks_like(symbol)
  claim is_symbol_for(printed, text, content, shape)

  prove every label: Label {
    if label.is_well_formed()
        and label.symbol == symbol
        and label.text == text
        and label.content == content
        and label.shape == shape {
      is_symbol_for(printed, text, content, shape)
    }
  } by {
    copy_shows_same(printed, symbol, label.content, label.shape, label.mask)
    prove Label { ..label, symbol: printed }.is_well_formed()
  }
}

proof fn copy_shows_same(printed: Grid, symbol: Grid, content: [u8], shape: Layout, mask: Mask) {
  require shows(symbol, content, shape, mask), printed.looks_like(symbol)
  claim shows(printed, content, shape, mask)

  patterns.listed_squares_are_inside(shape.version)
}

pub proof fn label_has_room(label: Label) {
  require label.is_well_formed()
  claim has_room(label.shape, label.text)
}

// `shows` leaves no square open.
pub proof fn drawings_look_alike(a: Grid, b: Grid, content: [u8], shape: Layout, mask: Mask) {
  require shows(a, content, shape, mask), shows(b, content, shape, mask)
  claim a.looks_like(b)

  copies = patterns.format_positions(shape.version)
  prove every at: Position {
    if grid.is_inside(at, shape.version) { a.is_black(at) == b.is_black(at) }
  } by {
    // Each square is a format mark, a data square or part of a pattern.
    prove (copies[0] + copies[1]).has(at)
      or patterns.data_positions(shape.version).has(at)
      or patterns.role_of(shape.version, at) is :fixed(_)
  }
}
