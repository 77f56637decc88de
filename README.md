# Carton Code Squares
This is a library for the C program on a citrus packing line, where labels get wet and scuffed. It writes
a carton's *record*, which is its orchard, grade, packing date and any number, as a small QR symbol. It
reads a sampled grid of squares back in any quarter turn, repairs the damaged squares, and says how many
there were. It can repair more if it's told which squares the camera isn't sure of. The line program
keeps the camera, the sampling and the printer.

## Write a label and read it back
The library has two calls, `encode` and `decode`, whose names in C begin with `cartons_`. Save this program
as example.c, in the project's folder:

```c
#include <stdio.h>
#include "cartons.h"

int main(void) {
  // A capacity of 0 says that these bytes are only lent.
  cartons_Record carton = {
      .orchard = {.data = (uint8_t *)"D1234-07", .size = 8, .capacity = 0},
      .grade = {.data = (uint8_t *)"1A", .size = 2, .capacity = 0},
      .packed = {.year = 2027, .month = 1, .day = 8},
  };

  // The label has room for 25 squares a side.
  cartons_SymbolOrEncodeError written = cartons_encode(&carton, 25);
  if (written.kind == cartons_SymbolOrEncodeError_failed) return 1;

  // A real line would print these squares, and later sample them with its camera.
  cartons_Bytes grid = {written.ok.squares.data, written.ok.squares.size};
  cartons_ScanOrDecodeError read = cartons_decode(grid, written.ok.side);
  cartons_drop_Symbol(&written.ok);
  if (read.kind == cartons_ScanOrDecodeError_failed) return 1;

  printf("%.*s, %d squares repaired\n", (int)read.ok.text.size, (char *)read.ok.text.data,
         (int)read.ok.repaired_squares);
  cartons_drop_Scan(&read.ok);
}
```

Then build the library, and run the program:

    $ stet release cartons.stet --lib c -o out
    $ cc -O2 -iquote out example.c out/libcartons.a -o out/example
    $ out/example
    D1234-07:1A:20270108, 0 squares repaired

That text, `ORCHARD:GRADE:YYYYMMDD`, is what an ordinary scanner would show. A scan also has the record's
separate fields, in `record`.

- A symbol is 21, 25, 29 or 33 squares a side, which are QR's versions 1 to 4. The second argument of
  `cartons_encode` is the *permitted size*, the most squares a side that the label has room for.
- A grid is `side * side` bytes, row by row, with 1 for black and 0 for white. It has no margin, so
  print four white squares around it, and leave those out when you sample. A sampled square may also be
  2, which means that the camera is *unsure* of it.
- A failure's `failed` is one of the cases in out/cartons.h. `cartons_EncodeError_message` and
  `cartons_DecodeError_message` put it in words. Only an `ok` result needs to be dropped.
- The library keeps no state. A call takes about a millisecond at most for a record that fits. It
  asks for less than 2 MB of memory, however large its input.

## How much damage a label can take
A symbol holds its contents in *codewords* of eight squares each, which are shared among one to four
*blocks*. Some of a block's codewords hold text, and the rest are *parity*, from which damage is repaired.
The symbol's correction *level* sets how many are parity. The levels are L, M, Q and H, from the weakest
to the strongest, and "25 H" is short for 25 squares a side at level H. The library takes the strongest
level that fits the permitted size, and then the smallest symbol that holds the record at that level.

This table gives how many wrong codewords a symbol can repair, which is its *capacity*, with the most
characters that it holds in brackets:

| Side | Level L | Level M | Level Q | Level H |
|-|-|-|-|-|
| 21 | 2 (25) | 4 (20) | 6 (16) | 8 (10) |
| 25 | 4 (47) | 8 (38) | 11 (29) | 14 (20) |
| 29 | 7 (77) | 13 (61) | 9 in each of 2 blocks (47) | 11 in each of 2 (35) |
| 33 | 10 (114) | 9 in each of 2 (90) | 13 in each of 2 (67) | 8 in each of 4 (50) |

The capacities are the QR standard's. Each is half of a block's parity, rounded down, except that 21 L,
21 M and 25 L have one less, to guard against a wrong repair. The counts of characters are for capitals,
digits and ` $%*+-./:`. Long runs of digits take less room, and other bytes take more. The date and the
colons are 10 characters.

A codeword is *unsure* if any of its squares is. It's *wrong* if it has a wrong square and no unsure
one. A block with U unsure and W wrong codewords is within capacity if U + W is at most the figure
above, or if U + 2W is at most this limit:

| Side | Level L | Level M | Level Q | Level H |
|-|-|-|-|-|
| 21 | 4 | 7 | 10 | 14 |
| 25 | 7 | 13 | 19 | 25 |
| 29 | 12 | 23 | 15 in each of 2 blocks | 19 in each of 2 |
| 33 | 17 | 15 in each of 2 | 23 in each of 2 | 13 in each of 4 |

That limit is the block's parity codewords less three, which are kept back to guard against a wrong
record. The example's label is 25 H, with a capacity of 14 and a limit of 25. If 17 of its codewords are
unsure, it can take 4 wrong ones as well, since 17 + 2 × 4 = 25. If 25 are unsure, it's still read so long
as no other codeword is wrong.

A symbol also has two copies of its *format marks*, which give its level and its *mask*. That's one of
eight patterns that are laid over the codewords, to make them easier for a camera. The marks are readable
if, in either copy, the unsure squares plus twice the wrong ones come to at most six. Damage to the three
*finders* in the corners, and to the other fixed patterns, uses no capacity.

A grid that's within no label's capacity is refused as `unreadable`. A label whose text isn't a carton
record is refused as `not_a_record`.

**Marking a square that was right uses capacity.** So if a grid with unsure squares is refused, it may
be worth trying again with the camera's best guesses in their place.

A scan has these figures:

| Field | What it counts |
|-|-|
| `repaired_squares` | The squares that were given as 0 or 1 and were wrong, even inside an unsure codeword |
| `repaired_codewords` | The wrong codewords |
| `unsure_squares` | The unsure squares in the whole grid |
| `unsure_codewords` | The unsure codewords |
| `spare` | The most further wrong codewords that the worst block could take and stay within capacity. It ignores the format marks. If it keeps falling, the printer may be failing |

## Try it from the shell
`label` is a small caller of the library. It uses text for its grids, with `#` for black, `.` for white
and `?` for unsure. Build it once you've built the library:

    $ cc -O2 -iquote out hosts/c/label.c out/libcartons.a -o out/label

`label write ORCHARD GRADE YYYY-MM-DD [PERMITTED_SIDE [NUMBER]]` prints a grid, and permits 33 squares a
side unless it's told otherwise. `label read` takes a grid as its input. This writes the example's label,
washes out three of its rows, and reads it:

    $ out/label write D1234-07 1A 2027-01-08 | sed '11,13s/#/./g' | out/label read
    orchard  D1234-07
    grade    1A
    packed   2027-01-08
    level    H
    turned   0 degrees
    repaired 34 squares, 13 codewords
    unsure   0 squares, 0 codewords
    spare    1 codewords

If the camera knows that those rows are wet, it marks their squares with `?`, and there's more to spare:

    $ out/label write D1234-07 1A 2027-01-08 | sed '11,13s/./?/g' | out/label read | tail -n 3
    repaired 0 squares, 0 codewords
    unsure   75 squares, 17 codewords
    spare    4 codewords

With seven wet rows, 25 codewords are unsure, and the label is read with nothing to spare.

## Numbered labels
A record may have a carton `number` from 1 to 999,999,999, and 0 means that it has none. Any other is
refused as `bad_number`. In C, add `.number = 4711` to the record. The small caller takes the number after
the permitted size:

    $ out/label write D1234-07 1A 2027-01-08 33 4711 | out/label read
    orchard  D1234-07
    grade    1A
    packed   2027-01-08
    carton   4711
    level    H
    turned   0 degrees
    repaired 0 squares, 0 codewords
    unsure   0 squares, 0 codewords
    spare    11 codewords

The number follows the date and a colon, so that label's text is `D1234-07:1A:20270108:4711`.

**A number whose eight digits are a date gets a leading zero,** so carton 20270109 is written as
`D1234-07:1A:20270108:020270109`. Without it, that's the text of a record with no number, from the
orchard `D1234-07:1A`. A scan's `number` is 20270109 as usual.

A number takes a character for its colon and one for each digit, so it uses 2 to 10 of the characters that
a symbol holds. That may weaken the level, enlarge the label or make the record `too_long`. A number that
looks like a date takes the room of nine digits, and the first is 10,000,101. So **a line that will reach
10,000,101 should try 999,999,999,** and any other should try the largest number that it will reach. If
that fits, none of its cartons is `too_long`. One may still be refused as `ambiguous`, very rarely, as the
next section explains.

The example's record gets these labels:

| Number | 21 permitted | 25 permitted | 29 or 33 permitted |
|-|-|-|-|
| None | 21 M | 25 H | 25 H |
| 1 to 9,999 | 21 L | 25 Q | 29 H |
| 10,000 to 999,999,999 | Too long | 25 Q | 29 H |

## When the same squares are sound at two levels
A *sound symbol* is any QR symbol of our sizes whose parity is right and whose text can be read. It
needn't be one that `encode` would write.

A symbol's data squares, which show its codewords, are often sound at a weaker level too, which takes some
of their parity for text. Only the format marks tell such a *pair* apart, and four wrong squares can tip
those. So **where the same data squares, in one turn and under one mask, are sound at two levels, only the
stronger counts as a label.** A *label* is any sound symbol that isn't the weaker of a pair, whoever wrote
it. That goes for the squares after repair, and whether or not either text is a record. If the marks are
readable only as the weaker level's, the grid is `unreadable`.

**The limit is that a record whose own symbol would be the weaker of a pair is refused as `ambiguous`.**
If such a symbol is printed anyway, it's `unreadable`, or is taken for the stronger if its marks are
scuffed into that one's.

That takes parity that passes a stronger level's check by chance. With 21 squares a side, it's at most
about 1 record in 17 million, and in the larger sizes it's under 1 in 10^14. We know of only one, whose
orchard was solved for:

    $ out/label write 870495nw a 2027-01-08 21 4
    label: the record's label could be read as a different record

It gets a label with 25 permitted. On a line that has no room for that, give the carton another number.

## What's proved
The compiler proves these of `encode` and `decode` themselves, for every record and every grid, including
grids with unsure squares. promise.stet states the first three. qr/damage.stet says what "within its
capacity" means, and qr/pairs.stet says what a label is, both by comparing squares.

- **A label that's damaged within its capacity never gives a wrong record,** in any quarter turn, so long
  as one copy of its format marks is readable. Its finders and the other copy may have any damage.
- **Such a label gives back its exact text, record and level,** with one exception. If the grid is also
  within the capacity of a label for a different record, it's refused as `ambiguous`.
- **Its turn and all five figures are exact,** unless the grid is also within the capacity of a label
  for the same record, in another turn or under another mask. They may then be that label's,
  but the count of repaired squares is never more than the true one.
- **Every scan is true of some label.** Whatever the grid, it's within that label's capacity, and the
  scan has that label's text, level, turn and figures. Its record is what its text spells. With more
  damage than the first rule allows, that may not be the label that was printed.
- **Whatever happens to the format marks, no scan is of a symbol whose data squares are sound at a
  stronger level too.** Nor does such a symbol decide a refusal. A grid that's within no label's capacity
  is `unreadable`, and one whose labels hold no record is `not_a_record`.
- **A grid of only 0s and 1s has just the standard's capacity:** the figure in the table of capacities for
  each block, and three wrong squares in a copy of the format marks. Every square that differs counts as
  wrong.
- **The writer's squares are a label** for the record's text, at the level that it reports: the
  patterns, both copies of the format marks, the data and parity that passes the check. None is unsure.
- **The writer uses the strongest level that fits,** and the smallest symbol at that level, and is never
  larger than permitted. A valid record is refused only if no permitted symbol could hold it, however its
  text were cut into numeric, alphanumeric and byte segments, or if under each of the eight masks its
  symbol is the weaker of a pair or is within the capacity of a sound symbol for another record.
- **A stronger level repairs more codewords in all** than a weaker one of the same size.
- **No label is written with a number outside the range, and no scan gives one.** A number in the range
  is never refused as `bad_number`.
- **A numbered text is the text without the number, a colon, and digits whose value is the number.** No
  two records have the same text, so a number is never taken for a date, nor a date for a number.
- No record and no grid makes either call panic or run forever. That doesn't cover a machine with
  too little memory left for an ordinary call, where the program would abort.

## What's checked on every call
Every block goes through a final parity check after its repair. It's proved that no text is returned
except from blocks that passed, and that damage within the capacity is repaired so that it passes.

Each repaired symbol, and each that `encode` draws, is tried at every stronger level. It's proved that
this finds just the weaker of each pair.

`encode` reads each label back, and moves on to the next mask if it could be another record's symbol.
It's proved that the squares that it returns give back their record.

## What's only tested
- **The symbols are standard QR.** The proofs share the code's tables: the block sizes and capacities,
  the patterns, the order of the squares, the masks, the format marks, the alphabet and the field's
  polynomial. A wrong entry could leave them all true. So a C test checks every square of 12,000 labels,
  in every size and mask, by its own account of the standard. It also works out the level and size
  that each should have, scuffs it, and judges the scan. Two thirds may get unsure squares too, and a
  third have numbers. One symbol of 21 a side matches the standard's worked example square for square.
  The account and the example were both written from memory, and no outside scanner has read a label yet.
- **A record's label doesn't change from one build to the next.** The C test compares the labels of 1,200
  records with no number, and of 1,200 with one, against fixed checksums.
- **False format marks don't change what a symbol says.** A test gives symbols of any size, level and
  mask each other level's marks. With one true copy left, the answer is the same, and with none it's
  `unreadable`.
- **The advice on which number to try is right.** For drawn orchards, no smaller number takes more room.
- **Memory stays within its bound.** The C test counts what the library asks for in each of those scans,
  and for orchards of every length up to 510 bytes. An orchard, a grade or a grid of 500 MB is refused
  with none.
- **A refusal as `ambiguous` is rare.** No random scuff or record in the tests meets it. Grids that were
  solved for do, and one of them is a label with a single wrong square (see tests/ambiguous.tests). The
  odds of a record being the weaker of a pair weren't measured. They come from the stronger level's extra
  parity, which is at least three codewords with 21 squares a side, and six in the larger sizes. We know
  of no record that's within the capacity of another's symbol under all eight masks, so no test reaches
  that refusal.
- **The right records count as valid.** The proofs take the code's word for which orchards, grades and
  dates are allowed.
- **The details of writing and refusing are right.** Those are the choice of mask, the padding after the
  text, the spelling of a record before its number, which numbers get a leading zero, and which error is
  given for a bad record, or for a grid of a bad size or with a bad square.
- **The C interface and the small caller work.** test/hosts.sh builds them and runs their tests.

Damage beyond the capacity is almost always refused. As with any Reed-Solomon code, damage that
happens to look like another valid label can't be told from it.
