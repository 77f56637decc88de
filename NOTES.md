# Notes

## Open questions about the spec
There are none.

## Rules that must always hold
1. A label whose format marks are readable, and whose blocks are all within capacity, gives back
   exactly what was written on it, whichever quarter turn it is in. The one exception is a grid that's
   within the capacity of another record too, which is refused even if one of the two is nearer. An
   undamaged label of ours is always read. Rule 11 says which symbols count as labels.
   - A codeword is *unsure* if any of its squares is, and *wrong* if it has a wrong square and no
     unsure one.
   - A block with U unsure and W wrong codewords is within capacity if U + W is at most the QR
     standard's capacity, or if U + 2W is at most its parity codewords less three.
   - A copy of the format marks is readable if its unsure squares plus twice its wrong ones come to at
     most six. One readable copy is enough.
2. A result that fails the final parity check is never returned.
3. A label gets the strongest correction level that fits, and is never larger than permitted.
4. The repair count is the true number of squares that were given as 0 or 1 and were wrong. If a grid
   fits the same record in two ways, it may be lower, but is never higher.
5. No record and no grid, however bad, crashes or hangs the line program. The memory that a call takes
   has a fixed bound, however large its input.
6. What we print is a standard QR symbol.
7. A scan is never made up: the grid is within the capacity of one whole label, and all of the scan's
   figures are true of that label. So a grid that's within no label's capacity is unreadable, even
   where more effort could read it.
8. In a grid of only 0s and 1s, a block's capacity is just the standard's, and a copy of the format
   marks may have three wrong squares.
9. A record gets the label that it always had, square for square, unless that's the weaker of a pair
   (rule 11). The owner accepts one more exception: an orchard with no number that's solved for, so that
   its label from before there were numbers is within the capacity of a numbered symbol too. That
   record is written under its next mask.
10. No label is written with a carton number outside 1 to 999,999,999, and no scan gives one. A number
    of 0 means that the record has none.
11. Where the same data squares, in one turn and under one mask, make a sound symbol at two levels, only
    the stronger counts as a label. That goes for the squares after repair, whatever the format marks
    say, and whether or not either text is a record.
    - A symbol is *sound* if its parity is right and its text can be read. Parity alone isn't enough.
    - The weaker is never returned, and never makes a grid `ambiguous` or `not_a_record`.
    - The stronger is read only if the grid is within its capacity, format marks included.
    - A record whose own label would be the weaker is refused as `ambiguous`. It doesn't get another
      level or size instead.

## Other rules
- The sizes are QR versions 1 to 4: 21, 25, 29 and 33 squares a side.
- The standard's capacity is half of a block's parity, rounded down. In sizes 21 (low and medium) and
  25 (low) it's one codeword less, to guard against a wrong repair.
- A record is spelled `ORCHARD:GRADE:YYYYMMDD`, and then `:NUMBER` in decimal if it has a number.
- A number has one leading zero if it would otherwise be a date, and else has none. A text that spells
  its number in any other way isn't a record.
- A number out of range is refused as `bad_number`, after the date is checked and before the permitted size.
- The orchard and the grade may be any bytes, but not empty, and a grade may not have a colon. Their
  bytes are kept as they are, and the symbol doesn't say what encoding they're in.
- A packing date has to exist, in the years 0 to 9999. It isn't compared with today's.
- Once the level is chosen, the symbol is the smallest that holds the record at that level.
- The mask is the one with the lowest penalty among those whose label isn't within the capacity of a
  sound symbol for another record. If there's none, the record is refused as `ambiguous`. Here the weaker
  of a pair counts too, or some records' labels would change, against rule 9.
- A permitted size between two of ours allows the smaller one, and one above 33 allows all four.
- The repair count includes wrong squares in the finders, the other patterns and the format marks,
  and so does the count of unsure squares. Those don't use up any block's capacity.
- A wrong square inside an unsure codeword is a repaired square, but its codeword isn't a repaired one.
- A scan's spare is the most further wrong codewords that its worst block could take and stay within
  capacity. It ignores the format marks.
- If a grid is within the capacity of two labels for the same record, the stronger level is reported.
  At one level, the turn and the counts are those of the label with fewer wrong squares.
- A mirror image is refused as unreadable, and so is a symbol with a kanji, ECI or other special segment.
- Another writer's symbol is read whatever its level, segments and padding, subject to rule 11. If its
  text isn't a carton record, it's refused as `not_a_record`.
- A square is 0, 1 or 2 for unsure. Any other is refused, so that gray levels aren't taken for a grid.
- `label read` takes `?` for an unsure square, and always prints its `unsure` and `spare` lines.
- A line that `label read` takes is only `#`, `.` and `?`, and then at most one carriage return. Empty lines
  are skipped, and the last newline may be missing. Anything else gets the message about a grid's rows.
- `label write` takes a number after the permitted size. Anything there but digits, with or without a
  sign, is a usage error. A whole number that's out of range, however long, is refused as `bad_number`.
- `label read` prints a `carton` line after `packed`, only if the label has a number.
- `label read` shows a backslash, and any byte that isn't printable in the locale, as `\xNN`.
