// A block that passes one level's parity check may pass a weaker level's too, which takes some of
// its parity for data. Then only the format marks tell the two symbols apart, and they can be
// scuffed. So of such a pair, only the stronger counts as a label.

import ./grid { Grid }
import ./patterns
import ./writer { Label }

// Says that a symbol's data squares, under the same mask, make a sound symbol at a stronger level.
pub spec fn is_weaker(label: Label) -> Bool {
  any other: Label {
    other.is_well_formed()
      and Int(other.shape.level) > Int(label.shape.level)
      and other.mask == label.mask
      and have_same_data(other.symbol, label.symbol)
  }
}

pub spec fn have_same_data(a: Grid, b: Grid) -> Bool {
  a.version == b.version
    and every at in patterns.data_positions(a.version) { a.is_black(at) == b.is_black(at) }
}
