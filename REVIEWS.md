# Reviews
Each is about the commit that it names. Bugs 1 to 5 have since been fixed, and the owner has accepted
the leading zero and the loss of a solved-for orchard's old label.

## 2027-01-09, at 1219bab
I found two bugs, which show on the same labels. `label` is the small caller, built as README.md says.

### Bug 1: scuffed format marks can give the wrong carton, with no warning
This washes four squares of one copy of the format marks white, and marks seven of the other copy as
unsure. No data square is touched.

    $ label write K7 1A 2027-03-20 21 4 | sed -E '9s/.{7}$/..#..#./; 9s/^.{8}/????????/' | label read
    orchard  K7
    grade    1A
    packed   2027-03-20
    carton   4042
    level    M
    turned   0 degrees
    repaired 7 squares, 0 codewords
    unsure   8 squares, 0 codewords
    spare    4 codewords

**The right answer** is carton 4 at level Q, or a refusal. Neither copy of the printed marks is readable,
so SPEC.md doesn't promise a read. But a complaint would be traced to another carton, by a scan that
looks healthy. README.md excuses damage that looks like another valid label, and this doesn't: every
codeword is carton 4's, and the label that `encode` writes for carton 4042 differs from carton 4's in
56 squares.

**The program** exits 0 with carton 4042. It happens at the default size too, and with no number. These
use `sed -E '9s/.{8}$/..##...#/; 9s/^.{8}/????????/'`, which makes five squares wrong:

| `label write …` | What's read |
|-|-|
| `D26 1 2027-04-22 33 9037177` | Carton 160884, at level Q, with a spare of 9 |
| `'KIRKWOOD 9410' 'Klas 1' 2027-02-12` | Grade `K!^\x1F\x96las 1`, at level Q, with a spare of 9 |

### Bug 2: an ordinary label that's within its capacity is refused as `ambiguous`
This is the same label with just the four washed squares. The other copy of the marks is perfect, and
so is every codeword.

    $ label write K7 1A 2027-03-20 21 4 | sed -E '9s/.{7}$/..#..#./' | label read
    label: the grid can be read as two different records

**The right answer** is carton 4 at level Q, with 4 repaired squares and no repaired codewords. SPEC.md
says that with its format marks readable, a symbol damaged within its capacity returns the exact text,
and NOTES.md says that one readable copy is enough. Rule 1 in NOTES.md has an exception for a grid within
the capacity of another record, but SPEC.md has none. It was presented as something that takes a
solved-for orchard or grid, and here the other symbol isn't even one that `encode` writes.

**The program** exits 1. So do both labels in the table above, with `sed -E '9s/.{8}$/..##...#/'`.

### How often they happen
- I wrote 537,250 random, ordinary records, with short orchards, numbers of 0 to 9 digits and every
  permitted size. For each, I changed the format marks to each weaker level. 282 labels were affected,
  or about 1 in 1,900: 279 at 29 H and 3 at 21 Q. Most had a number of seven or more digits, and 12 had
  no number.
- They come in runs. For `D26 1 2027-04-22`, all 2,000 cartons from 9,037,000 on are affected.
- The damage can come by chance. I gave four affected labels 2 million of the C test's random scuffs.
  234 of the 1.33 million within capacity were refused, and 6 of the rest gave a wrong record.

### For the owner to decide
I tried the gaps that README.md and NOTES.md name. These could hurt a user:
- **An old label can stop reading.** The solved-for orchard at the end of cartons.tests, written by the
  build from before numbers, reads there and is now refused as `ambiguous`. That breaks the ticket's
  must-hold 1, though only for an orchard that nobody would have.
- **A number that looks like a date has a leading zero,** as in `:020270109`, which isn't quite the
  ticket's spelling. Other software that compares numbers as text has to allow for it, from carton
  10,000,101 on. The text without the zero reads as orchard `D1234-07:1A` and grade `20270108`.
- **No outside scanner has read a label,** and I had none to try. Scan a few before the line relies on
  them, including one with `ô`, since the symbol doesn't name its encoding.

### What I tried that was right
- README.md's C example, its washed label, and its table of numbers at each power of ten.
- 30,000 records made of colons, dates, numbers and odd bytes. Each was a standard symbol by the C
  test's account, at the right level and size, and read back.
- 881,000 random scuffs of labels for `D1234-07`, in every permitted size and turn, with unsure squares.
  All within capacity were read with the right repair count and spare, and none gave a wrong
  record.
- 1,500 unnumbered records got the same answer from the build before numbers. That build refuses a
  numbered label as not a record.
- Four threads at once. Orchards of up to 259 bytes in mixed alphabets asked for under 1 MB, and a call
  for one that fits took at most 1 ms.
- The small caller with signs, zeros and overflow in its numbers, and with CRLF, no last newline, no
  grid, two grids and a mirror image.

## 2027-01-09, second review, at 5f81ed4
The code hasn't changed, so bugs 1 and 2 are still there. I found three more, all of them less serious.
Bugs 3 and 5 take the same damage to the format marks as bugs 1 and 2, so check a fix against all four.

### Bug 3: a symbol that isn't a record is read as a carton, though it's within its capacity
This is a sound 21 Q symbol for `D23:1A:20271114:`, which ends in a bare colon, as in the ticket's case 8.
As it stands, it's refused as `not_a_record`. The `sed` washes four squares of one copy of its format
marks. The other copy is perfect, and so is every codeword.

    $ printf '%s\n' \
        '#######.###...#######' '#.....#.#.##..#.....#' '#.###.#.###.#.#.###.#' \
        '#.###.#.#.##..#.###.#' '#.###.#.##.#..#.###.#' '#.....#...#.#.#.....#' \
        '#######.#.#.#.#######' '........##.##........' '.##.#.##.###..#.#####' \
        '###......#..#..###..#' '#.#..##...##.#..###..' '####...##.#######..#.' \
        '#....##.#####.#.#..##' '........#..#.#.#...##' '#######.##..#.#.#...#' \
        '#.....#...##.###.#.#.' '#.###.#.#....#..#.#..' '#.###.#..#.#.##.#.##.' \
        '#.###.#.##..#.##.##.#' '#.....#.####......###' '#######..#..##.#.#..#' |
        sed -E '9s/.{7}$/..#..#./' | label read
    orchard  D23
    grade    1A
    packed   2027-11-14
    carton   509
    level    M
    turned   0 degrees
    repaired 10 squares, 0 codewords
    unsure   0 squares, 0 codewords
    spare    4 codewords

**The right answer** is a refusal. NOTES.md says that a readable symbol whose text isn't a record is
refused as `not_a_record`, and SPEC.md lets a symbol within its capacity give only its exact text.

**The program** exits 0 with carton 509, a number that was never printed. Unlike bug 1, this needs no
damage to the second copy. It does need a symbol from some other writer, and I searched for this one:
at least 13 of 30,240 texts of that shape are affected.

### Bug 4: a carton can be refused as too long when a larger number fits
README.md says to "try the largest number that the line will reach". A line that does so, with a largest
number of eight digits, can still be refused labels partway through its count.

| `label write 'Kirkwood Noord' 'KLAS 1' 2027-01-08 25 …` | Answer |
|-|-|
| `10000100`, `20000000` or `99999999` | A 25 L label |
| `10000101` | Exit 1, "the record doesn't fit the permitted size" |

**The right answer** is a label. The ticket's text for carton 10000101 has eight digits, and fits as its
neighbor's does. If the owner accepts the leading zero (the first open question in NOTES.md), then it's
README.md's advice that's wrong. Neither file says that a smaller number can need a larger label.

**The program** does this for each number that looks like a date, which is 1 in 27 of those with eight
digits. Of 4,545 ordinary pairs of a record and a size that fit with carton 20000000, carton 10000101
was refused in 50, got a weaker level in 155, and got a larger label in 36. A line that stays below ten
million never meets it.

### Bug 5: scuffed format marks can give too high a repair count, and the wrong level and spare
This is README.md's first label, which is 25 H. Four squares of one copy of the marks are washed, and
seven of the other are unsure.

    $ label write D1234-07 1A 2027-01-08 | sed -E '9s/.{5}$/...../; 9s/^.{8}/????????/' | label read | tail -n 5
    level    M
    turned   0 degrees
    repaired 8 squares, 0 codewords
    unsure   8 squares, 0 codewords
    spare    8 codewords

**The right answer** is a refusal, or level H with 4 repaired squares and a spare of 14. Rule 4 in
NOTES.md says that the repair count is the true one, and is never higher.

**The program** gives the right record, with the figures of a symbol that wasn't printed. README.md's
"What's proved" allows that, but rule 4 doesn't. It's the damage of bug 1, but it isn't confined to 1
label in 1,900: 15,131 of 40,000 ordinary labels can be read at a weaker level in this way. It came by
chance in 10 of 3 million random scuffs, and the count was too high in 7 of those.

### For the owner to decide
The first review's three points stand. I too had no outside scanner.
- **Leaving out the permitted size loses the carton's number, with no warning.**
  `label write D1234-07 1A 2027-01-08 4711` takes 4711 as the size, which NOTES.md allows, and writes a
  label with no number.

### What I tried that was right
- The C test and the small caller's test, against the release's library. The gate runs them on `stet build`'s.
- 40,000 labels under all 31 wrong format marks, dry and with a wet band. Only a weaker level with the
  label's own mask was ever read, so a wrong mask or a stronger level adds nothing to these bugs.
- 120,000 labels, each torn across a nearby carton's, overprinted with it, with dead printer dots, with a
  slipped row, shifted, mirrored and in negative. None gave a third record, and none within capacity was
  refused. One with dead dots was read though it was past its capacity, with the right record.
- 400,000 labels with all of row 9 or of column 9, which hold the format marks, white or black.
- 739 symbols from a writer of my own, in every size, level and mask, with odd and empty segments. It too
  was written from memory. ECI, FNC1 and structured append were refused. 1,500 of the library's labels
  had the mask with the lowest penalty by my own scoring.
- Every date in the years -2 to 10,001, with months and days out of range, and dates and numbers that
  would be valid if cut to 32 bits.
- From C: read-only input at the edge of a page, sizes past 4 GB, writing a scan's record again, using a
  scan after its grid is gone, a thread with 32 KB of stack, C++ and valgrind.
- 300,000 grids of noise with format marks drawn on in each turn. None was read, and none took more
  than 0.4 ms or 37 KB.
