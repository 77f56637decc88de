#!/bin/sh
# Tests the small caller, whose path is the first argument.
set -eu
label=$1

expect() {
  [ "$1" = "$2" ] || { printf 'Expected:\n%s\nGot:\n%s\n' "$2" "$1"; exit 1; }
}

# Prints what the caller says, and then its exit code.
outcome() {
  "$label" "$@" 2>&1 && echo "exit 0" || echo "exit $?"
}

# Takes the message, and then the arguments of a write that should be refused with it.
expect_refusal() {
  why=$1
  shift
  expect "$(outcome write "$@")" "label: $why
exit 1"
}

# These are labels for one record.
grid=$("$label" write D1234-07 1A 2027-01-08)
small=$("$label" write D1234-07 1A 2027-01-08 21)
numbered=$("$label" write D1234-07 1A 2027-01-08 33 4711)
numbered_25=$("$label" write D1234-07 1A 2027-01-08 25 4711)

# ---- Scans ----

expect "$(echo "$grid" | outcome read)" "orchard  D1234-07
grade    1A
packed   2027-01-08
level    H
turned   0 degrees
repaired 0 squares, 0 codewords
unsure   0 squares, 0 codewords
spare    14 codewords
exit 0"

# Three rows wash out. Every black square in them is then a wrong one.
lost=$(echo "$grid" | sed -n 11,13p | tr -cd '#' | wc -c)
expect "$(echo "$grid" | sed '11,13s/#/./g' | "$label" read | sed -n '1p;6s/,.*//p')" "orchard  D1234-07
repaired $((lost)) squares"

# If the camera knows that they're wet, it can lose seven.
expect "$(echo "$grid" | sed '11,13s/./?/g' | outcome read | tail -n 4)" "repaired 0 squares, 0 codewords
unsure   75 squares, 17 codewords
spare    4 codewords
exit 0"
expect "$(echo "$grid" | sed '11,17s/./?/g' | "$label" read | sed -n '1p;$p')" "orchard  D1234-07
spare    0 codewords"
expect "$(echo "$grid" | sed 's/./?/g' | outcome read)" "label: the symbol is too damaged to read
exit 1"
expect "$(echo "$grid" | sed '10,25s/#/./g' | outcome read)" "label: the symbol is too damaged to read
exit 1"

turn_clockwise() {
  awk '{ for (at = 1; at <= length($0); at++) rows[at] = substr($0, at, 1) rows[at] }
       END { for (at = 1; at <= NR; at++) print rows[at] }'
}

level_turn_and_spare() {
  "$label" read | grep -E '^(level|turned|spare) '
}

expect "$("$label" write D1234-07 1A 2027-01-08 21 | tac | rev | level_turn_and_spare)" "level    M
turned   180 degrees
spare    4 codewords"

turned=$numbered_25
for degrees in 0 90 180 270; do
  expect "$(echo "$turned" | level_turn_and_spare)" "level    Q
turned   $degrees degrees
spare    11 codewords"
  turned=$(echo "$turned" | turn_clockwise)
done

# ---- The arguments of a write ----

usage="usage: label write ORCHARD GRADE YYYY-MM-DD [PERMITTED_SIDE [NUMBER]]
       label read < GRID
exit 2"
expect "$(outcome write D1234-07 1A 2027-01-08 33 4711 1)" "$usage"

# The first flaw decides the message.
expect_refusal "the orchard is empty" '' '' 2027-02-29 20 -1
expect_refusal "the grade is empty" Sondagsriviervallei '' 2027-02-29 20 -1
expect_refusal "the grade has a colon in it" Sondagsriviervallei 1:A 2027-02-29 20 -1
expect_refusal "the packing date doesn't exist" Sondagsriviervallei 1A 2027-02-29 20 -1
expect_refusal "the carton number isn't from 0 to 999,999,999" Sondagsriviervallei 1A 2027-01-08 20 -1
expect_refusal "no symbol is as small as the permitted size" Sondagsriviervallei 1A 2027-01-08 20 1
expect_refusal "the record doesn't fit the permitted size" Sondagsriviervallei 1A 2027-01-08 21 1

expect_refusal "the packing date doesn't exist" D1234-07 1A 2027-02-29
expect "$(outcome write D1234-07 1A tomorrow | tail -n 1)" "exit 2"
expect "$(outcome write D1234-07 1A '  27-01-08' | tail -n 1)" "exit 2"

# A date is exactly YYYY-MM-DD, so a stray character in any place is refused.
for place in $(seq 1 10); do
  for stray in ' ' + - x; do
    date=$(echo 2027-01-08 | sed "s/./$stray/$place")
    [ "$date" = 2027-01-08 ] || expect "$date: $(outcome write A 1 "$date" | tail -n 1)" "$date: exit 2"
  done
done

for date in 0000-02-29 9999-12-31; do
  expect "$("$label" write D1234-07 1A $date | "$label" read | sed -n '3,4p;$p')" "packed   $date
level    H
spare    14 codewords"
done

for side in ' 25' +25 025; do
  expect "$("$label" write D1234-07 1A 2027-01-08 "$side" 4711)" "$numbered_25"
done
for side in '25 ' '' 99999999999999999999; do
  expect "$(outcome write D1234-07 1A 2027-01-08 "$side")" "$usage"
done
expect_refusal "no symbol is as small as the permitted size" D1234-07 1A 2027-01-08 -5
expect_refusal "the record doesn't fit the permitted size" Sondagsriviervallei 1A 2027-01-08 21
expect "$(outcome write D1234-07 1A 2027-01-08 wide 4711)" "$usage"

expect "$("$label" write D1234-07 1A 2027-01-08 33 4711 | outcome read)" "orchard  D1234-07
grade    1A
packed   2027-01-08
carton   4711
level    H
turned   0 degrees
repaired 0 squares, 0 codewords
unsure   0 squares, 0 codewords
spare    11 codewords
exit 0"
expect "$("$label" write D1234-07 1A 2027-01-08 33 0)" "$grid"
expect "$("$label" write D1234-07 1A 2027-01-08 21 4711 | "$label" read | sed -n 4,5p)" "carton   4711
level    L"
expect "$("$label" write D1234-07 1A 2027-01-08 33 20270109 | "$label" read | sed -n 4p)" "carton   20270109"

for number in +4711 004711; do
  expect "$("$label" write D1234-07 1A 2027-01-08 33 $number)" "$numbered"
done
expect "$("$label" write D1234-07 1A 2027-01-08 33 -0)" "$grid"

for number in -1 1000000000 4294967297 99999999999999999999 -99999999999999999999; do
  expect_refusal "the carton number isn't from 0 to 999,999,999" D1234-07 1A 2027-01-08 33 $number
done
for number in 12A '' ' 12' '12 ' - --1 1.5 0x10; do
  expect "$(outcome write D1234-07 1A 2027-01-08 33 "$number")" "$usage"
done

# ---- The rows of a grid ----

bad_rows="label: a grid is up to 33 equal rows of #, . and ?
exit 1"
bad_size="label: the grid isn't 21, 25, 29 or 33 squares a side
exit 1"

expect "$(echo "$grid" | sed '1s/./2/' | outcome read)" "$bad_rows"
expect "$(yes '#####' | outcome read)" "$bad_rows"
expect "$(yes '#' | tr -d '\n' | outcome read)" "$bad_rows"
expect "$(echo "$grid" | sed '$d' | outcome read)" "$bad_size"
for input in '' '\n\n'; do
  expect "$(printf "$input" | outcome read)" "$bad_size"
done

# A line is only squares, and then perhaps one carriage return.
for edit in '3s/$/\rjunk/' '3s/$/\x00junk/' '3s/$/\n\rjunk/' '3s/$/\n\x00junk/' '3s/$/\r\r/'; do
  expect "$edit: $(echo "$small" | sed "$edit" | outcome read)" "$edit: $bad_rows"
done
for edit in 's/$/\r/' G 's/$/\r/; G'; do
  expect "$edit: $(echo "$small" | sed "$edit" | outcome read)" "$edit: $(echo "$small" | outcome read)"
done

# Reads a grid with more bytes at its start, after its third row, and in place of its last newline.
# The bytes are given as r for a carriage return, n for a newline, 0 for a zero byte, and x for junk.
expect_only_line_endings() {
  rows=$1 clean=$2 extra=$3
  bytes=$(echo "$extra" | sed 's/r/\\r/g; s/n/\\n/g; s/0/\\000/g')
  case $extra in *0* | *x* | *rr*) answer=$bad_rows ;; *) answer=$clean ;; esac
  front=$(echo "$rows" | sed 3q) back=$(echo "$rows" | sed 1,3d)
  expect "$extra: $(printf "%s$bytes\n%s\n" "$front" "$back" | outcome read)" "$extra: $answer"
  expect "$extra: $(printf "%s$bytes" "$rows" | outcome read)" "$extra: $answer"

  case $extra in *r) answer=$bad_rows ;; esac
  expect "$extra: $(printf "$bytes%s\n" "$rows" | outcome read)" "$extra: $answer"
}

# This tries every string of up to three of those, with the narrowest rows and the widest.
for rows in "$small" "$("$label" write 'Môreson blok 7' 'Klas 1' 2027-01-08)"; do
  clean=$(echo "$rows" | outcome read)
  expect "$(echo "$clean" | tail -n 1)" "exit 0"
  expect_only_line_endings "$rows" "$clean" ''
  for first in r n 0 x; do
    expect_only_line_endings "$rows" "$clean" $first
    for second in r n 0 x; do
      for third in '' r n 0 x; do expect_only_line_endings "$rows" "$clean" $first$second$third; done
    done
  done
done

# ---- What reaches the terminal ----

# Prints how an orchard is shown in a locale. The orchard is given with printf's escapes.
shown() {
  "$label" write "$(printf "$2")" 1 2027-01-08 | LC_ALL=$1 "$label" read | sed -n '1s/^orchard  //p'
}

expect "$("$label" write "$(printf 'A\033B')" 1 2027-01-08 | "$label" read | sed -n 1p)" 'orchard  A\x1BB'
expect "$(shown C.UTF-8 'Môreson\302\2332J')" 'Môreson\xC2\x9B2J'

# No byte is shown as itself unless it's printable ASCII. Nor is a backslash, or two orchards could
# look the same.
for first in $(seq 1 51 255); do
  orchard= escaped=
  for byte in $(seq "$first" $((first + 50))); do
    octal=$(printf '\\%03o' "$byte")
    orchard=$orchard$octal
    if [ "$byte" -ge 32 ] && [ "$byte" -le 126 ] && [ "$byte" -ne 92 ]; then
      escaped=$escaped$(printf "$octal")
    else
      escaped=$escaped$(printf '\\x%02X' "$byte")
    fi
  done
  for locale in C C.UTF-8; do expect "$(shown $locale "$orchard")" "$escaped"; done
done

# These are the control characters that take two bytes in UTF-8.
for byte in $(seq 128 159); do
  expect "$(shown C.UTF-8 "$(printf '\\302\\%03o' "$byte")")" "$(printf '\\xC2\\x%02X' "$byte")"
done

# ---- Failed input and output ----

# With its input or its output closed, every read or write fails.
without_output() {
  "$label" "$@" 2>&1 >&- && echo "exit 0" || echo "exit $?"
}

expect "$(without_output write D1234-07 1A 2027-01-08)" "label: can't write the output
exit 1"
expect "$(echo "$grid" | without_output read)" "label: can't write the output
exit 1"
expect "$(outcome read <&-)" "label: can't read the input
exit 1"
