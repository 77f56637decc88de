// Under one mask, two symbols have the same data squares just if they have the same codewords.

part of pairs

// This is the text in some codewords, or none if they aren't a sound symbol's.
spec fn sound_text(content: [u8], layout: Layout) -> [u8]? {
  if not codewords.has_parity(content, layout) { return none }
  segments.text_in(bits.stream_of(codewords.data_in(content, layout, layout.block_plan().count)))
}

proof fn codewords_decide(label: Label) {
  require label.is_well_formed()
  claim is_weaker(label) == any level: Level {
    Int(level) > Int(label.layout.level)
      and sound_text(label.content, Layout { ..label.layout, level }) is not none
  }

  prove every other: Label {
    if other.is_well_formed()
        and other.mask == label.mask
        and have_same_data(other.symbol, label.symbol) {
      other.content == label.content
        and sound_text(label.content, Layout { ..label.layout, level: other.layout.level })
          is not none
    }
  } by {
    same_data_same_content(other, label)
  }

  prove every level: Level {
    if Int(level) > Int(label.layout.level)
        and sound_text(label.content, Layout { ..label.layout, level }) is not none {
      is_weaker(label)
    }
  } by {
    stronger_can_be_drawn(label, Layout { ..label.layout, level })
  }
}

proof fn stronger_can_be_drawn(label: Label, layout: Layout) {
  require label.is_well_formed(), sound_text(label.content, layout) is not none
  require layout.version == label.layout.version, Int(layout.level) > Int(label.layout.level)
  claim is_weaker(label)

  symbol = writer.draw(label.content, layout, label.mask)
  if sound_text(label.content, layout) is some(text) {
    segments.text_takes_room(
      bits.stream_of(codewords.data_in(label.content, layout, layout.block_plan().count))
    )
    other = Label { ..label, symbol, layout, text }
    prove other.is_well_formed() and have_same_data(other.symbol, label.symbol)
  }
}

proof fn same_data_same_content(a: Label, b: Label) {
  require a.is_well_formed(), b.is_well_formed()
  require a.mask == b.mask, have_same_data(a.symbol, b.symbol)
  claim a.content == b.content

  positions = patterns.data_positions(a.layout.version)
  prove every index in 0..8 * a.content.size {
    bits.stream_of(a.content)[index] == bits.stream_of(b.content)[index]
  } by {
    prove a.symbol.is_black(positions[index]) == b.symbol.is_black(positions[index])
  }

  prove every at in 0..a.content.size { a.content[at] == b.content[at] } by {
    bits.each_byte_has_eight(a.content, at)
    bits.each_byte_has_eight(b.content, at)
    bits.number_reads_back(a.content[at], 8)
    bits.number_reads_back(b.content[at], 8)
  }
}
