# Reviews

## 2027-01-09, at 1219bab
I found two bugs, which show on the same labels. `label` is the small caller, built as README.md says.

### Bug 1: scuffed format marks can give the wrong carton, with no warning
This washes four squares of one copy of the format marks white, and marks seven of the other copy as
unsure. No data square is touched.

    $ label write K7 1A 2027-03-20 21 4 | sed -E '9s/.{7}$/..#..#./; 9s/^.{8}/????????/' | label read
    orchard  K7
    grade    1A
    packed   2027-03-20
    carton   4042
    level    M
    turned   0 degrees
    repaired 7 squares, 0 codewords
    unsure   8 squares, 0 codewords
    spare    4 codewords

**The right answer** is carton 4 at level Q, or a refusal. Neither copy of the printed marks is readable,
so SPEC.md doesn't promise a read. But a complaint would be traced to another carton, by a scan that
looks healthy. README.md excuses damage that looks like another valid label, and this doesn't: every
codeword is carton 4's, and the label that `encode` writes for carton 4042 differs from carton 4's in
56 squares.

**The program** exits 0 with carton 4042. It happens at the default size too, and with no number. These
use `sed -E '9s/.{8}$/..##...#/; 9s/^.{8}/????????/'`, which makes five squares wrong:

| `label write …` | What's read |
|-|-|
| `D26 1 2027-04-22 33 9037177` | Carton 160884, at level Q, with a spare of 9 |
| `'KIRKWOOD 9410' 'Klas 1' 2027-02-12` | Grade `K!^\x1F\x96las 1`, at level Q, with a spare of 9 |

### Bug 2: an ordinary label that's within its capacity is refused as `ambiguous`
This is the same label with just the four washed squares. The other copy of the marks is perfect, and
so is every codeword.

    $ label write K7 1A 2027-03-20 21 4 | sed -E '9s/.{7}$/..#..#./' | label read
    label: the grid can be read as two different records

**The right answer** is carton 4 at level Q, with 4 repaired squares and no repaired codewords. SPEC.md
says that with its format marks readable, a symbol damaged within its capacity returns the exact text,
and NOTES.md says that one readable copy is enough. Rule 1 in NOTES.md has an exception for a grid within
the capacity of another record, but SPEC.md has none. It was presented as something that takes a
solved-for orchard or grid, and here the other symbol isn't even one that `encode` writes.

**The program** exits 1. So do both labels in the table above, with `sed -E '9s/.{8}$/..##...#/'`.

### How often they happen
- I wrote 537,250 random, ordinary records, with short orchards, numbers of 0 to 9 digits and every
  permitted size. For each, I changed the format marks to each weaker level. 282 labels were affected,
  or about 1 in 1,900: 279 at 29 H and 3 at 21 Q. Most had a number of seven or more digits, and 12 had
  no number.
- They come in runs. For `D26 1 2027-04-22`, all 2,000 cartons from 9,037,000 on are affected.
- The damage can come by chance. I gave four affected labels 2 million of the C test's random scuffs.
  234 of the 1.33 million within capacity were refused, and 6 of the rest gave a wrong record.

### For the owner to decide
I tried the gaps that README.md and NOTES.md name. These could hurt a user:
- **An old label can stop reading.** The solved-for orchard at the end of cartons.tests, written by the
  build from before numbers, reads there and is now refused as `ambiguous`. That breaks the ticket's
  must-hold 1, though only for an orchard that nobody would have.
- **A number that looks like a date has a leading zero,** as in `:020270109`, which isn't quite the
  ticket's spelling. Other software that compares numbers as text has to allow for it, from carton
  10,000,101 on. The text without the zero reads as orchard `D1234-07:1A` and grade `20270108`.
- **No outside scanner has read a label,** and I had none to try. Scan a few before the line relies on
  them, including one with `ô`, since the symbol doesn't name its encoding.

### What I tried that was right
- README.md's C example, its washed label, and its table of numbers at each power of ten.
- 30,000 records made of colons, dates, numbers and odd bytes. Each was a standard symbol by the C
  test's account, at the right level and size, and read back.
- 881,000 random scuffs of labels for `D1234-07`, in every permitted size and turn, with unsure squares.
  All within capacity were read with the right repair count and spare, and none gave a wrong
  record.
- 1,500 unnumbered records got the same answer from the build before numbers. That build refuses a
  numbered label as not a record.
- Four threads at once. Orchards of up to 259 bytes in mixed alphabets asked for under 1 MB, and a call
  for one that fits took at most 1 ms.
- The small caller with signs, zeros and overflow in its numbers, and with CRLF, no last newline, no
  grid, two grids and a mirror image.
