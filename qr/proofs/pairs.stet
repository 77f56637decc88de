// Under one mask, two symbols have the same data squares just if they have the same codewords.

part of pairs

// This is the text in some codewords, or none if they aren't a sound symbol's.
spec fn sound_text(content: [u8], shape: Layout) -> [u8]? {
  if not codewords.has_parity(content, shape) { return none }
  segments.text_in(bits.stream_of(codewords.data_in(content, shape, shape.blocks().count)))
}

proof fn codewords_decide(label: Label) {
  require label.is_well_formed()
  claim is_weaker(label) == any level: Level {
    Int(level) > Int(label.shape.level)
      and sound_text(label.content, Layout { ..label.shape, level }) is not none
  }

  prove every other: Label {
    if other.is_well_formed()
        and other.mask == label.mask
        and have_same_data(other.symbol, label.symbol) {
      other.content == label.content
        and sound_text(label.content, Layout { ..label.shape, level: other.shape.level })
          is not none
    }
  } by {
    same_data_same_content(other, label)
  }

  prove every level: Level {
    if Int(level) > Int(label.shape.level)
        and sound_text(label.content, Layout { ..label.shape, level }) is not none {
      is_weaker(label)
    }
  } by {
    stronger_can_be_drawn(label, Layout { ..label.shape, level })
  }
}

proof fn stronger_can_be_drawn(label: Label, shape: Layout) {
  require label.is_well_formed(), sound_text(label.content, shape) is not none
  require shape.version == label.shape.version, Int(shape.level) > Int(label.shape.level)
  claim is_weaker(label)

  symbol = writer.draw(label.content, shape, label.mask)
  if sound_text(label.content, shape) is some(text) {
    segments.text_takes_room(
      bits.stream_of(codewords.data_in(label.content, shape, shape.blocks().count))
    )
    other = Label { ..label, symbol, shape, text }
    prove other.is_well_formed() and have_same_data(other.symbol, label.symbol)
  }
}

proof fn same_data_same_content(a: Label, b: Label) {
  require a.is_well_formed(), b.is_well_formed()
  require a.mask == b.mask, have_same_data(a.symbol, b.symbol)
  claim a.content == b.content

  positions = patterns.data_positions(a.shape.version)
  prove every index in 0..8 * a.content.size {
    bits.stream_of(a.content)[index] == bits.stream_of(b.content)[index]
  } by {
    prove a.symbol.is_black(positions[index]) == b.symbol.is_black(positions[index])
  }

  prove every at in 0..a.content.size { a.content[at] == b.content[at] } by {
    bits.each_byte_has_eight(a.content, at)
    bits.each_byte_has_eight(b.content, at)
    bits.number_reads_back(a.content[at], 8)
    bits.number_reads_back(b.content[at], 8)
  }
}
