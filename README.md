# Carton Code Squares
A library for the C program on a citrus packing line. It writes a carton's orchard, grade and packing
date as a small QR symbol. It reads a sampled grid back in any quarter turn, repairs the damaged
squares, and says how many there were. The line program keeps the camera, sampling and printer.

## Build it and try it
    stet release cartons.stet --lib c -o out
    cc -O2 -iquote out hosts/c/label.c out/libcartons.a -o out/label

`label` is a small caller that uses text for its grids. This writes a label, washes out three of its
rows, and reads it:

    $ out/label write D1234-07 1A 2027-01-08 | sed '11,13s/#/./g' | out/label read
    orchard  D1234-07
    grade    1A
    packed   2027-01-08
    level    H
    turned   0 degrees
    repaired 34 squares, 13 codewords

## Call it from C
```c
#include <stdio.h>
#include "cartons.h"

int main(void) {
  // A capacity of 0 says that these bytes are only lent.
  cartons_Record carton = {
      .orchard = {.data = (uint8_t *)"D1234-07", .size = 8, .capacity = 0},
      .grade = {.data = (uint8_t *)"1A", .size = 2, .capacity = 0},
      .packed = {.year = 2027, .month = 1, .day = 8},
  };

  // The label has room for 25 squares a side.
  cartons_SymbolOrEncodeError written = cartons_encode(&carton, 25);
  if (written.kind == cartons_SymbolOrEncodeError_failed) return 1;

  cartons_Bytes grid = {written.ok.squares.data, written.ok.squares.size};
  cartons_ScanOrDecodeError read = cartons_decode(grid, written.ok.side);
  cartons_drop_Symbol(&written.ok);
  if (read.kind == cartons_ScanOrDecodeError_failed) return 1;

  printf("%.*s, %d repairs\n", (int)read.ok.text.size, (char *)read.ok.text.data,
         (int)read.ok.repaired_squares);  // D1234-07:1A:20270108, 0 repairs
  cartons_drop_Scan(&read.ok);
}
```
- A grid is `side * side` bytes, row by row, with 1 for black and 0 for white. It has no margin, so
  print four white squares around it, and leave those out when you sample.
- A failure's `failed` is one of the cases in out/cartons.h. `cartons_EncodeError_message` and
  `cartons_DecodeError_message` put it in words. Only an `ok` result needs to be dropped.
- The library keeps no state. A call takes about a millisecond at most for a record that fits.

A symbol's data is in codewords of eight squares, which are shared among one to four blocks. This is
how many spoiled codewords it can repair, with the most characters that it holds in brackets:

| Side | Level L | Level M | Level Q | Level H |
|-|-|-|-|-|
| 21 | 2 (25) | 4 (20) | 6 (16) | 8 (10) |
| 25 | 4 (47) | 8 (38) | 11 (29) | 14 (20) |
| 29 | 7 (77) | 13 (61) | 9 in each of 2 blocks (47) | 11 in each of 2 (35) |
| 33 | 10 (114) | 9 in each of 2 (90) | 13 in each of 2 (67) | 8 in each of 4 (50) |

That's for capitals, digits and ` $%*+-./:`. Long runs of digits take less room, and other bytes take
more. The date and the colons are 10 characters. The format marks are readable if either of their
two copies has at most three wrong squares.

## What's proved
- No record and no grid makes `encode` or `decode` panic or run forever. Running out of memory still
  aborts the program.
- A symbol is never larger than permitted. If the record's bits fit that size at some level, it's
  written at that level or a stronger one. That the bits are as few as possible, and that the table of
  sizes is the standard's, are only tested.
- A record's text parses back to the same record, and a returned record is what its text spells.
- One copy of the format marks with at most three wrong squares gives its true level and mask.
- If the reader finds just one record in a grid, that's returned, and if it finds two, the grid is
  refused. Finding them is only tested.

## What's checked on every call
Every block goes through a final parity check after its repair. It's proved that no text is returned
except from blocks that passed. The byte multiplication that the check uses is tested on every pair.

## What's only tested
- **Damage within the capacity gives back the exact text,** and the repair counts are exact. The tests
  damage every size and level to its capacity, in every turn, with the finders turned to noise. A C
  test also scuffs 4,000 labels, and judges each by its own account of the standard.
- **The symbols are standard QR.** They match the standard's worked example square for square, and that
  C test checks the other sizes' format marks and parity. No outside scanner has read one yet.

Damage beyond the capacity is almost always refused. As with any Reed-Solomon code, damage that
happens to look like another valid label can't be told from it.
