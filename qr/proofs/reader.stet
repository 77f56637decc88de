// The marks and the codewords that are read from a grid are wrong just where its squares are.

part of reader

spec fn marks_at(upright: Grid, positions: [Position]) -> u16 {
  require positions.size <= 16

  u16(bits.value_of(positions.map(at => upright.is_black(at))))
}

spec fn unsure_at(upright: Grid, positions: [Position]) -> u16 {
  require positions.size <= 16

  u16(bits.value_of(positions.map(at => upright.is_unsure(at))))
}

proof fn one_more_bit(
  a: u16,
  b: u16,
  unsure: u16,
  front_a: u16,
  front_b: u16,
  front_unsure: u16,
  last_a: Bool,
  last_b: Bool,
  last_unsure: Bool,
) {
  require a == 2 * front_a + Int(last_a), b == 2 * front_b + Int(last_b)
  require unsure == 2 * front_unsure + Int(last_unsure)
  claim unsure.count_ones() == front_unsure.count_ones() + Int(last_unsure) by bits
  claim ((a ^ b) & ~unsure).count_ones()
    == ((front_a ^ front_b) & ~front_unsure).count_ones()
      + Int(not last_unsure and last_a != last_b) by bits
}

proof fn wrong_bits_are_wrong_squares(upright: Grid, printed: Grid, positions: [Position]) {
  require positions.size <= 16

  spec unsure = unsure_at(upright, positions)
  claim unsure.count_ones() == damage.unsure_among(upright, positions)
  claim ((marks_at(upright, positions) ^ marks_at(printed, positions)) & ~unsure).count_ones()
    == damage.wrong_among(upright, printed, positions)

  if positions.last() is some(last) {
    front = positions[..positions.size - 1]
    wrong_bits_are_wrong_squares(upright, printed, front)
    one_more_bit(
      marks_at(upright, positions),
      marks_at(printed, positions),
      unsure,
      marks_at(upright, front),
      marks_at(printed, front),
      unsure_at(upright, front),
      upright.is_black(last),
      printed.is_black(last),
      upright.is_unsure(last),
    )
  }
}

// Says that one copy of the format marks or the other is readable as this format.
spec fn offers(upright: Grid, format: Format) -> Bool {
  any positions in patterns.format_positions(upright.version) {
    format_marks.are_readable_as(
      marks_at(upright, positions),
      unsure_at(upright, positions),
      format,
    )
  }
}

proof fn marks_show_damage(upright: Grid, printed: Grid, format: Format) {
  require printed.version == upright.version, writer.shows_marks(printed, printed.version, format)
  claim offers(upright, format) == damage.has_readable_marks(upright, printed)

  marks = format_marks.encode(format)
  prove every positions in patterns.format_positions(upright.version) {
    format_marks.are_readable_as(
      marks_at(upright, positions),
      unsure_at(upright, positions),
      format,
    )
      == (damage.unsure_among(upright, positions)
          + 2 * damage.wrong_among(upright, printed, positions)
        <= 6)
  } by {
    bits.number_reads_back(marks, patterns.format_width)
    wrong_bits_are_wrong_squares(upright, printed, positions)
  }
}

// Says that these are the codewords in a grid's data squares, with the mask taken off.
spec fn are_read_from(received: [u8], upright: Grid, mask: Mask) -> Bool {
  positions = patterns.data_positions(upright.version)
  received.size == layouts.codeword_count(upright.version) and every index in 0..8 * received.size {
    bits.stream_of(received)[index]
      == (upright.is_black(positions[index]) != masks.flips(mask, positions[index]))
  }
}

spec fn are_flags_of(unsure: [Bool], upright: Grid) -> Bool {
  unsure.size == layouts.codeword_count(upright.version)
    and every codeword in 0..unsure.size { unsure[codeword] == damage.is_unsure(upright, codeword) }
}

proof fn codeword_shows_damage(received: [u8], upright: Grid, symbol: DrawnSymbol, codeword: Int) {
  require are_read_from(received, upright, symbol.mask), symbol.is_sound()
  require symbol.grid.version == upright.version, 0 <= codeword < received.size
  claim damage.is_spoiled(upright, symbol.grid, codeword)
    == (received[codeword] != symbol.content[codeword])

  positions = patterns.data_positions(upright.version)
  first = 8 * codeword
  read_bits = bits.stream_of(received)
  drawn_bits = bits.stream_of(symbol.content)
  prove every index in first..first + 8 {
    (upright.is_black(positions[index]) == symbol.grid.is_black(positions[index]))
      == (read_bits[index] == drawn_bits[index])
  }

  bits.each_byte_has_eight(received, codeword)
  bits.each_byte_has_eight(symbol.content, codeword)
  bits.number_reads_back(received[codeword], 8)
  bits.number_reads_back(symbol.content[codeword], 8)
  if not damage.is_spoiled(upright, symbol.grid, codeword) {
    prove every index in first..first + 8 {
      positions.get(index) == positions[index] and read_bits[index] == drawn_bits[index]
    }
  }
}

proof fn codewords_show_damage(received: [u8], unsure: [Bool], upright: Grid, symbol: DrawnSymbol) {
  require are_flags_of(unsure, upright)
  require are_read_from(received, upright, symbol.mask), symbol.is_sound()
  require symbol.grid.version == upright.version
  claim damage.wrong_codewords(upright, symbol.grid)
    == reed_solomon.wrong_count(received, unsure, symbol.content)
  claim damage.unsure_codewords(upright) == reed_solomon.unsure_count(unsure)
  claim every extra: Int {
    damage.has_spare(upright, symbol.grid, symbol.layout.level, extra)
      == codewords.has_spare(received, unsure, symbol.content, symbol.layout, extra)
  }

  prove every codeword in 0..received.size {
    damage.is_spoiled(upright, symbol.grid, codeword)
      == (received[codeword] != symbol.content[codeword])
  } by {
    codeword_shows_damage(received, upright, symbol, codeword)
  }

  plan = symbol.layout.block_plan()
  prove every block in 0..plan.count {
    every extra: Int {
      damage.can_take(
        plan,
        damage.unsure_in_block(upright, plan, block),
        damage.wrong_in_block(upright, symbol.grid, plan, block) + extra,
      ) == (extra <= codewords.spare_in(received, unsure, symbol.content, symbol.layout, block))
    }
  } by {
    flags = codewords.block_in(unsure, symbol.layout, block)
    prove damage.unsure_in_block(upright, plan, block) == reed_solomon.unsure_count(flags)
    prove damage.wrong_in_block(upright, symbol.grid, plan, block) == reed_solomon.wrong_count(
      codewords.block_in(received, symbol.layout, block),
      flags,
      codewords.block_in(symbol.content, symbol.layout, block),
    )
  }
}

// In one turn and one format, a grid is never within the capacity of two sound symbols.
pub proof fn one_sound_symbol_per_format(upright: Grid, a: DrawnSymbol, b: DrawnSymbol) {
  require could_be_sound_symbol(upright, a),
    could_be_sound_symbol(upright, b),
    a.format() == b.format()
  claim a.content == b.content and a.grid.looks_like(b.grid)

  received = read_codewords(upright, a.mask)
  unsure = flag_unsure_codewords(upright)
  codewords_show_damage(received, unsure, upright, a)
  codewords_show_damage(received, unsure, upright, b)
  prove codewords.repair(received, unsure, a.layout) is some(repaired)
    and repaired.content() == a.content
    and repaired.content() == b.content
  writer.drawings_look_alike(a.grid, b.grid, a.content, a.layout, a.mask)
}
