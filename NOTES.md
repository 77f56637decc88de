# Notes
README.md explains the words that these rules use, such as *sound*, *label*, *unsure* and *spare*.

## Rules that must always hold
1. A label whose format marks are readable, and whose blocks are all within capacity, gives back
   exactly what was written on it, whichever quarter turn it is in. The one exception is a grid that's
   within the capacity of another record's label too, which is refused even if one of the two is nearer.
   An undamaged label of ours is always read.
   - A block with U unsure and W wrong codewords is within capacity if U + W is at most the QR
     standard's capacity, or if U + 2W is at most its parity codewords less three. With no unsure
     codewords, that's just the standard's capacity.
   - A copy of the format marks is readable if its unsure squares plus twice its wrong ones come to at
     most six. One readable copy is enough.
2. A scan is never made up. Its blocks have passed the final parity check, the grid is within the capacity
   of one whole label, and all of the scan's figures are true of that label. So a grid that's within no
   label's capacity is unreadable, even where more effort could read it.
3. The repair count is the true number of squares that were given as 0 or 1 and were wrong. If a grid
   fits the same record in two ways, it may be lower, but is never higher.
4. Where the same data squares, in one turn and under one mask, make a sound symbol at two levels, only
   the stronger counts as a label. That goes for the squares after repair, whatever the format marks
   say, and whether or not either text is a record.
   - Parity alone doesn't make a symbol sound. Its text has to be readable too.
   - The weaker is never returned, and never makes a grid `ambiguous` or `not_a_record`.
   - The stronger is read only if the grid is within its capacity, format marks included.
   - A record whose own symbol would be the weaker is refused as `ambiguous`. It doesn't get another
     level or size instead.
5. What we print is a standard QR symbol, at the strongest correction level that fits, and is never larger
   than permitted.
6. No label is written with a carton number outside 1 to 999,999,999, and no scan gives one. A number
   of 0 means that the record has none.
7. No record and no grid, however bad, crashes or hangs the line program. The memory that a call takes
   has a fixed bound, however large its input.

## Other rules
### Writing
- The orchard and the grade may be any bytes, but not empty, and a grade may not have a colon. Their
  bytes are kept as they are, and the symbol doesn't say what encoding they're in.
- A packing date has to exist, in the years 0 to 9999. It isn't compared with today's.
- A permitted size between two of ours allows the smaller one, and one above 33 allows all four.
- The first flaw decides the refusal, in this order: `no_orchard`, `no_grade`, `colon_in_grade`,
  `bad_date`, `bad_number`, `side_too_small` and `too_long`.
- The mask is the one with the lowest penalty among those whose drawing isn't within the capacity of a
  sound symbol for another record. Here the weaker of a pair counts too. If there's no such mask, the
  record is refused as `ambiguous`.

### Reading
- A grid of the wrong size is refused as `bad_size`. Otherwise a square that isn't 0, 1 or 2 is refused as
  `bad_square`, so that gray levels aren't taken for a grid.
- Another writer's label is read whatever its level, segments and padding. But a symbol with a kanji, ECI
  or other special segment is `unreadable`, and so is a mirror image.
- A text that spells its number in any other way than `encode` does isn't a record.
- The repair count includes wrong squares in the finders, the other patterns and the format marks. Those
  don't use up any block's capacity.
- If a grid is within the capacity of two labels for the same record, the stronger level is reported.
  At one level, the turn and the counts are those of the label with fewer wrong squares.

### The small caller
- A refusal exits with 1, and a usage error with 2.
- The permitted size is a whole number that fits in 64 bits. It may have white space before it, and a sign.
  Anything else is a usage error.
- The carton number is digits, with or without a sign, and anything else is a usage error. A whole number
  that's out of range, however long, is refused as `bad_number`.
- A line that `label read` takes is only `#`, `.` and `?`, and then at most one carriage return. Empty lines
  are skipped, and the last newline may be missing. Anything else gets the message about a grid's rows.
- `label read` prints its `carton` line only if the label has a number, and always prints the others.
- `label read` shows a backslash, and any byte that isn't printable in the locale, as `\xNN`.
