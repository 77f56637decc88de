fn record_of(orchard: Str, grade: Str, year: Int, month: Int, day: Int) -> Record {
  Record { orchard: orchard.bytes, grade: grade.bytes, packed: Date { year, month, day } }
}

expect record_of("D1234-07", "1A", 2027, 1, 8).text() == "D1234-07:1A:20270108".bytes
expect record_of("A", "1", 5, 12, 31).text() == "A:1:00051231".bytes

fn flaw_of(orchard: Str, grade: Str, year: Int, month: Int, day: Int) -> Flaw? {
  record_of(orchard, grade, year, month, day).flaw()
}

test flaw_of {
  "", "1", 2027, 1, 8    => :no_orchard
  "A", "", 2027, 1, 8    => :no_grade
  "A", "1:2", 2027, 1, 8 => :colon_in_grade
  "A", "1", 2027, 2, 29  => :bad_date
  "A", "1", 2028, 2, 29  => none
  "A", "1", 2100, 2, 29  => :bad_date
  "A", "1", 2027, 13, 1  => :bad_date
  "A", "1", 2027, 1, 0   => :bad_date
  "A", "1", -1, 1, 1     => :bad_date
  "A", "1", 9999, 12, 31 => none
  "A", "1", 10_000, 1, 1 => :bad_date
}

test parse {
  "Môreson: blok 7:Klas 1:20270108" => record_of("Môreson: blok 7", "Klas 1", 2027, 1, 8)
  "::1:20270108"                    => record_of(":", "1", 2027, 1, 8)
  ""                                => none
  ":20270108"                       => none
  "A:20270108"                      => none
  ":1:20270108"                     => none
  "A::20270108"                     => none
  "A:1:2027018"                     => none
  "A:1:+2027018"                    => none
  "A:1:202701080"                   => none
  "A:1:20270230"                    => none
}

fn numbered(number: Int) -> Record { Record { ..record_of("A", "1", 2027, 1, 8), number } }

fn flaw_of_number(number: Int) -> Flaw? { numbered(number).flaw() }

test flaw_of_number {
  Int.min_value() => :bad_number
  -1              => :bad_number
  0               => none
  999_999_999     => none
  1_000_000_000   => :bad_number
  Int.max_value() => :bad_number
}

fn text_of_number(number: Int) -> Text {
  text = numbered(number).text()
  expect parse(text) == numbered(number) and text.size == numbered(number).text_size()
  text.utf8_lossy()
}

test text_of_number {
  0           => "A:1:20270108"
  1           => "A:1:20270108:1"
  4711        => "A:1:20270108:4711"
  9_991_231   => "A:1:20270108:9991231"
  10_000_100  => "A:1:20270108:10000100"
  10_000_101  => "A:1:20270108:010000101"
  20_270_109  => "A:1:20270108:020270109"
  20_270_229  => "A:1:20270108:20270229"
  20_280_229  => "A:1:20270108:020280229"
  99_991_231  => "A:1:20270108:099991231"
  99_991_232  => "A:1:20270108:99991232"
  120_270_109 => "A:1:20270108:120270109"
  999_999_999 => "A:1:20270108:999999999"
}

test "a text that ends with a date is a record with no number" {
  expect parse("A:1:20270108:20270109") == record_of("A:1", "20270108", 2027, 1, 9)
  expect parse("A:1:20270108:09991231") == record_of("A:1", "20270108", 999, 12, 31)
}

test "a number has only one spelling" {
  ending = each("00", "04711", "+4711", "-1", " 1", "020270229", "09991232", "0020270109", "1:2")
  expect parse("A:1:20270108:{ending}") is none
}

test "a number doesn't make a record of a text that isn't one" {
  expect parse(each("7", ":7", "A:1:7", "A:20270108:7", "A::20270108:7", "A:1:20270230:7")) is none
}
