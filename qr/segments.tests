// With so few kinds of character, generated texts often have runs that are worth a segment.
table Kind | character: u8 {
  digit    | '7'
  capital  | 'K'
  other    | 'k'
}

type Kinds = List<Kind> where it.size <= 40
type ShortText = List<u8> where it.size <= 78

test "the standard's numeric example" {
  expect to_codewords(encode("01234567"), 9)
    == [0x10, 0x20, 0x0C, 0x56, 0x61, 0x80, 0xEC, 0x11, 0xEC]
}

test "a well-known alphanumeric example" {
  expect to_codewords(encode("HELLO WORLD"), 13)
    == [32, 91, 11, 120, 209, 114, 220, 77, 67, 64, 236, 17, 236]
}

test "a byte segment, worked by hand" {
  expect to_codewords(encode("ab"), 5) == [0x40, 0x26, 0x16, 0x20, 0xEC]
}

test "any bytes are read back, with or without room for the terminator" (text: ShortText) {
  stream = encode(text)
  for spare in 0..3 {
    expect decode(to_codewords(stream, stream.size.ceil_div(8) + spare)) == text
  }
}

test "mixed modes are read back" (kinds: Kinds) {
  text = kinds.map(kind => kind.character)
  stream = encode(text)
  expect decode(to_codewords(stream, stream.size.ceil_div(8))) == text
}

test "every character is read back in its own mode" {
  for character in 0..256 {
    text = List.filled(5, u8(character))
    expect decode(to_codewords(encode(text), 9)) == text
  }
}

// Tries every first segment, with the standard's formulas for their widths.
fn plain_shortest_width(text: Str) -> Int {
  if text.is_empty() { return 0 }

  var widths = List<Int>()
  for n in 1..=text.size {
    rest = plain_shortest_width(text[n..])
    widths.push(12 + 8 * n + rest)
    if not text[..n].contains("k") { widths.push(13 + 11 * (n / 2) + 6 * (n % 2) + rest) }
    if text[..n] == "7".repeat(n) { widths.push(14 + 10 * (n / 3) + [0, 4, 7][n % 3] + rest) }
  }

  widths.min() else panic("there's always byte mode")
}

test "no other way to cut the text is shorter" {
  for ends in ["kk", "kK", "Kk", "KK", "7k", "K7"] {
    for middle in ["7", "K"] {
      for count in 0..=10 {
        text = ends[..1] + middle.repeat(count) + ends[1..]
        expect encode(text).size == plain_shortest_width(text)
      }
    }
  }
}

test "malformed segments are refused" {
  expect decode([0x80, 0x10, 0x00, 0x00]) is none  // This is kanji mode.
  expect decode([0x40, 0x36, 0x16, 0x20]) is none  // This counts three bytes, and has two.
  expect decode([0x40]) is none                    // This ends inside its count.
  expect decode([0x10, 0x0F, 0xE7, 0x00]) == copy "999".bytes
  expect decode([0x10, 0x0F, 0xE8, 0x00]) is none  // Three digits can't be 1000.
  expect decode([0x20, 0x0D, 0xA0]) is none        // There's no alphanumeric character 45.
}
