// These records, and one grid, were solved for, since no random one comes near what they do.

import codec
import ../qr/grid { Grid }
import ../record { Record }
import ./helpers { carton_of, grid_from }

// Its drawing under mask 2 is within the capacity of another record's label after a half turn.
pub fn ambiguous_after_half_turn() -> Record {
  carton_from_hex([
    "6c3395891fb7c85f4b4f9f474db2739614332b884eab68755c0b2da90c8d21dc0ae4",
    "67c6b0373b292a8b024e4c06d6143327ab69dca1be642d39d1c4c3b1b615e16d76cb",
  ])
}

// Its drawing with the lowest penalty, under mask 0, is within the capacity of another record's
// label after a quarter turn.
pub fn ambiguous_after_quarter_turn() -> Record {
  carton_of("o|g|uz|z}x|mj~pwn\{irheq}mkiralnipgo\{wpuzhq~vwmkdnvwci~vqpowvl}xakndln", "1")
}

// It has no number, and its drawing with the lowest penalty is within the capacity of a numbered
// label when it's turned.
pub fn ambiguous_with_numbered_label() -> Record {
  carton_of("nmuxyjyafmbljljdmgqdiuiutudsxdeulc|vb~wxh}xauwebbbgv}}jsg~qxgx`thc`|r", "1")
}

// One wrong square brings its label within the capacity of another record's.
pub fn one_square_from_ambiguous() -> Record {
  carton_of("jdunqmsg~j`vjnsaiyiewgpoawctxeqdal}t`ye|dvaca~rwlh}ymrhmbax~jgoeczv|a", "1")
}

// Its data squares under mask 0 look much the same after a half turn.
pub fn alike_upside_down() -> Record {
  carton_from_hex([
    "f42f2b550f6a8a7405595530ded7d9c1451405ccd00155b3b55f218f11e885fc00819f",
    "a09a229a9bbab02a408704ee6ce9210d01d6052a8a2b495c058e9a6e6eee912a1a00",
  ])
}

// With 21 squares a side, these two have the same data squares, at levels M and L.
pub fn stronger_of_pair() -> Record { carton_of("870495nw", "a") }
pub fn weaker_of_pair() -> Record { carton_of("870495nw", "a", 4) }

// After a half turn, its drawing with the lowest penalty is within the capacity of another record's
// symbol at level M, whose data squares are sound at level Q too.
pub fn neighbor_of_pair() -> Record {
  carton_from_hex([
    "909dc0ae969984e09f8482858cb0f188cfeb8bfc96faa2f3dcc1e9f6b5b9d09dd3c5c8",
    "eda1c1d7cac6c2938981f081d1e9bfeca584e0dedaeca9ae989887afb0a3fab58cbf",
  ])
}

// Its 21 L label passes level M's parity check. That level's data ends in the middle of the date,
// so it has no text, and isn't a sound symbol.
pub fn with_stronger_parity() -> Record { carton_of("holdkmm", "a") }

// It's within the capacity of one label upright, and of another after a quarter turn.
pub fn grid_of_two_records() -> Grid {
  picture = """
    #######.#.##.###..#######
    #.....#..#..#####.#.....#
    #.###.#..#..#..#..#.###.#
    #.###.#..#.###..#.#.###.#
    #.###.#.####......#.###.#
    #.....#....##..##.#.....#
    #######.#.#.#.#.#.#######
    ........##..#...#........
    ..#..##.#...###..#...#..#
    ..#..##....##.##...#.#.##
    .#.##.....######..#..####
    ..#.##..#.#....#.#.##..#.
    .######....#..#.#.##.####
    #..##.#.####..##.###..#.#
    ##.#####.....#..#.#####..
    #..####.######.###.#.#.##
    .#.##.#.#.##..#.###.#....
    #.##....#.#.#.###...#.#.#
    .######...###.#...#.#...#
    #.##..#.#.....#.#...#.#..
    .####.#.#.#.##..#####.#..
    ...####...#.#.#.#.#.#..#.
    ...####.#####.#.#.#.##..#
    ..#.###...###.########.#.
    #.#...#...#.#.#......#.##
    """
  grid_from(picture, 25)
}

fn carton_from_hex(halves: [Text]) -> Record {
  carton_of(codec.from_hex(halves.join("")) else panic("it's hex"), "1")
}
