// Under one mask, two symbols have the same data squares just if they have the same codewords.

part of pairs

// This is the text in some codewords, or none if they aren't a sound symbol's.
spec fn sound_text(content: [u8], layout: Layout) -> [u8]? {
  if not codewords.has_parity(content, layout) { return none }
  segments.text_in(bits.stream_of(codewords.data_in(content, layout, layout.block_plan().count)))
}

proof fn codewords_decide(symbol: DrawnSymbol) {
  require symbol.is_sound()
  claim is_weaker(symbol) == any level: Level {
    Int(level) > Int(symbol.layout.level)
      and sound_text(symbol.content, Layout { ..symbol.layout, level }) is not none
  }

  prove every other: DrawnSymbol {
    if other.is_sound() and other.mask == symbol.mask and have_same_data(other.grid, symbol.grid) {
      other.content == symbol.content
        and sound_text(symbol.content, Layout { ..symbol.layout, level: other.layout.level })
          is not none
    }
  } by {
    same_data_same_content(other, symbol)
  }

  prove every level: Level {
    if Int(level) > Int(symbol.layout.level)
        and sound_text(symbol.content, Layout { ..symbol.layout, level }) is not none {
      is_weaker(symbol)
    }
  } by {
    stronger_can_be_drawn(symbol, Layout { ..symbol.layout, level })
  }
}

proof fn stronger_can_be_drawn(symbol: DrawnSymbol, layout: Layout) {
  require symbol.is_sound(), sound_text(symbol.content, layout) is not none
  require layout.version == symbol.layout.version, Int(layout.level) > Int(symbol.layout.level)
  claim is_weaker(symbol)

  drawing = writer.draw(symbol.content, layout, symbol.mask)
  if sound_text(symbol.content, layout) is some(text) {
    segments.text_takes_room(
      bits.stream_of(codewords.data_in(symbol.content, layout, layout.block_plan().count))
    )
    other = DrawnSymbol { ..symbol, grid: drawing, layout, text }
    prove other.is_sound() and have_same_data(other.grid, symbol.grid)
  }
}

proof fn same_data_same_content(a: DrawnSymbol, b: DrawnSymbol) {
  require a.is_sound(), b.is_sound()
  require a.mask == b.mask, have_same_data(a.grid, b.grid)
  claim a.content == b.content

  positions = patterns.data_positions(a.layout.version)
  prove every index in 0..8 * a.content.size {
    bits.stream_of(a.content)[index] == bits.stream_of(b.content)[index]
  } by {
    prove a.grid.is_black(positions[index]) == b.grid.is_black(positions[index])
  }

  prove every at in 0..a.content.size { a.content[at] == b.content[at] } by {
    bits.each_byte_has_eight(a.content, at)
    bits.each_byte_has_eight(b.content, at)
    bits.number_reads_back(a.content[at], 8)
    bits.number_reads_back(b.content[at], 8)
  }
}
