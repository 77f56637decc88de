// A block that passes one level's parity check may pass a weaker level's too, which takes some of
// its parity for data. Then only the format marks tell the two symbols apart, and they can be
// scuffed. So of such a pair, only the stronger counts as a label.

part proofs/pairs

import ./bits
import ./codewords
import ./grid { Grid }
import ./layouts { Layout, Level }
import ./patterns
import ./segments
import ./writer { DrawnSymbol }

// Every claim about a "label" means this, as README.md does.
pub spec fn is_label(symbol: DrawnSymbol) -> Bool { symbol.is_sound() and not is_weaker(symbol) }

// Says that a symbol's data squares, under the same mask, make a sound symbol at a stronger level.
pub spec fn is_weaker(symbol: DrawnSymbol) -> Bool {
  any other: DrawnSymbol {
    other.is_sound()
      and Int(other.layout.level) > Int(symbol.layout.level)
      and other.mask == symbol.mask
      and have_same_data(other.grid, symbol.grid)
  }
}

pub spec fn have_same_data(a: Grid, b: Grid) -> Bool {
  a.version == b.version
    and every at in patterns.data_positions(a.version) { a.is_black(at) == b.is_black(at) }
}

// Takes all of a sound symbol's codewords, and says whether it's the weaker of a pair.
pub fn is_sound_at_stronger_level(content: [u8], layout: Layout) -> Bool {
  require content.size == layouts.codeword_count(layout.version)
  claim every symbol: DrawnSymbol {
    if symbol.is_sound() and symbol.content == content and symbol.layout == layout {
      result == is_weaker(symbol)
    }
  } by {
    codewords_decide(symbol)
  }

  Level.all.any(
    level => Int(level) > Int(layout.level) and is_sound_at(content, Layout { ..layout, level })
  )
}

fn is_sound_at(content: [u8], layout: Layout) -> Bool {
  require content.size == layouts.codeword_count(layout.version)
  claim result == (sound_text(content, layout) is not none)

  blocks = codewords.check(content, layout) else return false
  segments.decode(blocks.data()) is not none
}
