// A block that passes one level's parity check may pass a weaker level's too, which takes some of
// its parity for data. Then only the format marks tell the two symbols apart, and they can be
// scuffed. So of such a pair, only the stronger counts as a label.

part proofs/pairs

import ./bits
import ./codewords
import ./grid { Grid }
import ./layout { Layout, Level }
import ./patterns
import ./segments
import ./writer { Label }

// Says that a symbol's data squares, under the same mask, make a sound symbol at a stronger level.
pub spec fn is_weaker(label: Label) -> Bool {
  any other: Label {
    other.is_well_formed()
      and Int(other.shape.level) > Int(label.shape.level)
      and other.mask == label.mask
      and have_same_data(other.symbol, label.symbol)
  }
}

pub spec fn have_same_data(a: Grid, b: Grid) -> Bool {
  a.version == b.version
    and every at in patterns.data_positions(a.version) { a.is_black(at) == b.is_black(at) }
}

// Takes all of a sound symbol's codewords, and says whether it's the weaker of a pair.
pub fn is_sound_at_stronger_level(content: [u8], shape: Layout) -> Bool {
  require content.size == layout.codeword_count(shape.version)
  claim every label: Label {
    if label.is_well_formed() and label.content == content and label.shape == shape {
      result == is_weaker(label)
    }
  } by {
    codewords_decide(label)
  }

  Level.all.any(
    level => Int(level) > Int(shape.level) and is_sound(content, Layout { ..shape, level })
  )
}

fn is_sound(content: [u8], shape: Layout) -> Bool {
  require content.size == layout.codeword_count(shape.version)
  claim result == (sound_text(content, shape) is not none)

  blocks = codewords.check(content, shape) else return false
  segments.decode(blocks.data()) is not none
}
