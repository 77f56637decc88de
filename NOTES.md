# Notes

## Open questions about the spec
- **Which sizes are "the few smallest"?** We take QR versions 1 to 4: 21, 25, 29 and 33 squares a side.
- **What is a symbol's "correction capacity"?** We take the QR standard's figure for each block of
  codewords. In sizes 21 (low and medium) and 25 (low), that is one codeword less than the parity
  could mend, because the standard keeps some parity back to guard against a wrong repair.
- **How is a record spelled?** The spec names no format, so we write `ORCHARD:GRADE:YYYYMMDD`. If
  another system has to read these labels, check that before any are printed.
- **What if a grid is within the capacity of two different records?** A grid can be built that way,
  with one record upright and the other turned. The spec then asks for both texts, so we refuse it.
  We never write such a label, but if an orchard is worked out for the purpose, one wrong square can
  make it one (there's a case in cartons.tests). We could let the label with fewer wrong squares win.
  That would read this one, but give a wrong record for the other. If outsiders can choose an orchard,
  say which you want.

## Rules that must always hold
1. A label whose format marks are readable, and whose damage is within its correction capacity,
   gives back exactly what was written on it, whichever quarter turn it is in. The one exception is a
   grid that's within the capacity of another record too, which is refused. An undamaged label of
   ours is always read.
2. A result that fails the final parity check is never returned.
3. A label gets the strongest correction level that fits, and is never larger than permitted.
4. The repair count is the true number of squares that were wrong. If a grid fits the same record in two
   ways, it may be lower, but is never higher.
5. No record and no grid, however bad, crashes or hangs the line program, unless memory runs out.
6. What we print is a standard QR symbol.

## Other rules
- The orchard and the grade may be any bytes, but not empty, and a grade may not have a colon. Their
  bytes are kept as they are, and the symbol doesn't say what encoding they're in.
- A packing date has to exist, in the years 0 to 9999. It isn't compared with today's.
- Once the level is chosen, the symbol is the smallest that holds the record at that level.
- The mask is the one with the lowest penalty among those whose label reads back. If there's none, the
  record is refused as `ambiguous`.
- A permitted size between two of ours allows the smaller one, and one above 33 allows all four.
- The repair count includes wrong squares in the finders, the other patterns and the format marks.
  Those don't use up any capacity.
- If a grid is within the capacity of two labels for the same record, the stronger level is reported.
  At one level, the turn and the counts are those of the label with fewer wrong squares.
- A mirror image is refused as unreadable, and so is a symbol with a kanji, ECI or other special segment.
- A readable QR symbol whose text isn't a carton record is refused as `not_a_record`.
- A square that's neither 0 nor 1 is refused, so that gray levels aren't taken for a grid.
- `label read` shows a backslash, and any byte that isn't printable in the locale, as `\xNN`.
