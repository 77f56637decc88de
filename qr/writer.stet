// Writes text as a QR symbol.

part proofs/writer

import ./bits
import ./codewords
import ./format_marks { Format }
import ./grid { Grid, Position }
import ./layouts { Layout }
import ./masks { Mask }
import ./patterns
import ./segments

// An undamaged symbol, and all that went into it. It may not be sound, and a sound one may not be a
// label, which pairs.stet defines.
pub data DrawnSymbol { grid: Grid, layout: Layout, mask: Mask, content: List<u8>, text: List<u8> }

// Says that a symbol's squares show its codewords, which pass the parity check and spell its text.
pub spec fn DrawnSymbol.is_sound(self) -> Bool {
  shows(@grid, @content, @layout, @mask)
    and codewords.has_parity(@content, @layout)
    and segments.text_in(
      bits.stream_of(codewords.data_in(@content, @layout, @layout.block_plan().count))
    ) == @text
}

pub spec fn DrawnSymbol.format(self) -> Format { Format { level: @layout.level, mask: @mask } }

// Says that some segments, however they're cut, fit the text in a layout's data codewords.
pub spec fn has_room(layout: Layout, text: [u8]) -> Bool {
  any data: List<u8> {
    data.size == layout.data_size() and segments.text_in(bits.stream_of(data)) == text
  }
}

// Says that a grid has the patterns of its size, both copies of its format marks, and its codewords
// under their mask.
pub spec fn shows(drawing: Grid, content: [u8], layout: Layout, mask: Mask) -> Bool {
  drawing.version == layout.version
    and shows_patterns(drawing, layout.version)
    and shows_marks(drawing, layout.version, Format { level: layout.level, mask })
    and shows_data(drawing, patterns.data_positions(layout.version), content, mask)
}

spec fn shows_patterns(drawing: Grid, version: layouts.Version) -> Bool {
  every at: Position {
    if grid.is_inside(at, version) and patterns.role_of(version, at) is :fixed(is_black) {
      drawing.is_black(at) == is_black
    }
  }
}

pub spec fn shows_marks(drawing: Grid, version: layouts.Version, format: Format) -> Bool {
  marks = bits.spelling(format_marks.encode(format), patterns.format_width)
  every positions in patterns.format_positions(version) {
    every index, at in positions { drawing.is_black(at) == marks[index] }
  }
}

// Says that these are all the same symbol but for the mask, and that they have every mask.
spec fn are_under_every_mask(symbols: [DrawnSymbol]) -> Bool {
  symbols.size == masks.mask_count
    and (every symbol in symbols {
      symbol.layout == symbols[0].layout and symbol.content == symbols[0].content
    })
    and every mask in 0..masks.mask_count {
      any symbol in symbols { symbol.mask == mask }
    }
}

spec fn shows_data(drawing: Grid, positions: [Position], content: [u8], mask: Mask) -> Bool {
  every index, at in positions {
    drawing.is_black(at)
      == ((bits.stream_of(content).get(index) else false) != masks.flips(mask, at))
  }
}

// Returns the text's symbol under each of the masks, from the lowest penalty to the highest.
// Returns none if the text doesn't fit the permitted size at any level.
pub fn write(text: [u8], permitted_side: Int) -> List<DrawnSymbol>? {
  claim if result is some(symbols) {
    are_under_every_mask(symbols) and every symbol in symbols {
      symbol.is_sound()
        and symbol.text == text
        and symbol.grid.is_printable()
        and symbol.grid.side() <= permitted_side
    }
  }

  // No permitted symbol that could hold the text is stronger, or is as strong and smaller.
  claim every other: Layout {
    if has_room(other, text) and layouts.side_of(other.version) <= permitted_side {
      result is some(symbols)
        and Int(symbols[0].layout.level) >= Int(other.level)
        and (symbols[0].layout.level != other.level or symbols[0].layout.version <= other.version)
    }
  }

  prove every other: Layout {
    if has_room(other, text) { text.size <= segments.max_text_size }
  } by {
    room_is_limited(other, text)
  }

  if text.size > segments.max_text_size { return none }

  stream = segments.encode(text)
  layout = try layouts.choose(stream.size, permitted_side)
  spec spelled = stream
  data = segments.to_codewords(stream, layout.data_size())
  proof segments.text_reads_back(spelled, text, data)
  content = codewords.with_parity(data, layout)
  drawings = List.filled_by(masks.mask_count, mask => draw(content, layout, mask))
  rank_masks(drawings)
    .map(mask => DrawnSymbol { grid: drawings[mask], layout, mask, content, text })
}

// Draws a symbol from its interleaved codewords.
pub fn draw(content: [u8], layout: Layout, mask: Mask) -> Grid {
  proved require content.size == layouts.codeword_count(layout.version)
  claim result.version == layout.version and result.is_printable()
  claim shows(result, content, layout, mask)

  var drawing = Grid.white(layout.version)
  for done, at in grid.positions(layout.version) {
    invariant drawing.version == layout.version and drawing.is_printable()
    invariant every other: Position {
      if grid.is_inside(other, layout.version)
          and grid.index_of(other, layout.version) < done
          and patterns.role_of(layout.version, other) is :fixed(is_black) {
        drawing.is_black(other) == is_black
      }
    }

    if patterns.role_of(layout.version, at) is :fixed(is_black) { drawing.set(at, is_black) }
  }

  marks = format_marks.encode(Format { level: layout.level, mask })
  spec copies = patterns.format_positions(layout.version)
  spec both = copies[0] + copies[1]
  spec spelled = bits.spelling(marks, patterns.format_width)
  proof marks_are_spelled(marks)
  proof patterns.listed_squares_are_inside(layout.version)
  for done, positions in patterns.format_positions(layout.version) {
    invariant drawing.version == layout.version and shows_patterns(drawing, layout.version)
    invariant drawing.is_printable()
    invariant every i in 0..15 * done { drawing.is_black(both[i]) == spelled[i % 15] }

    for index, at in positions {
      invariant drawing.is_printable()
      invariant every i in 0..15 * done + index { drawing.is_black(both[i]) == spelled[i % 15] }

      drawing.set(at, (marks >> (positions.size - 1 - index)) & 1 == 1)
    }
  }

  prove every i in 0..15 {
    copies[0][i] == both[i]
      and copies[1][i] == both[15 + i]
      and both.has(copies[0][i])
      and both.has(copies[1][i])
  }

  stream = bits.from_bytes(content)
  for index, at in patterns.data_positions(layout.version) {
    invariant drawing.version == layout.version and shows_patterns(drawing, layout.version)
    invariant drawing.is_printable()
    invariant shows_marks(drawing, layout.version, Format { level: layout.level, mask })
    invariant shows_data(drawing, patterns.data_positions(layout.version)[..index], content, mask)

    prove patterns.data_positions(layout.version).has(at)

    // Versions 2 to 4 have seven squares left over, which hold zeros.
    bit = index < stream.size and stream[index]
    drawing.set(at, bit != masks.flips(mask, at))
  }

  drawing
}

// Takes a drawing for each mask, and lists the masks from the lowest penalty to the highest.
fn rank_masks(drawings: [Grid]) -> List<Mask> {
  proved require drawings.size == masks.mask_count
  claim result.size == masks.mask_count
  claim every mask in 0..masks.mask_count { result.has(mask) }

  // A sort would work out the penalties again for each comparison.
  penalties = drawings.map(masks.penalty)
  every_mask: List<Mask> = List.filled_by(masks.mask_count, mask => mask)
  every_mask.sorted_by(mask => penalties[mask])
}
