fn record_of(orchard: Str, grade: Str, year: Int, month: Int, day: Int) -> Record {
  Record { orchard: orchard.bytes, grade: grade.bytes, packed: Date { year, month, day } }
}

expect record_of("D1234-07", "1A", 2027, 1, 8).text() == "D1234-07:1A:20270108".bytes
expect record_of("A", "1", 5, 12, 31).text() == "A:1:00051231".bytes

fn flaw_of(orchard: Str, grade: Str, year: Int, month: Int, day: Int) -> Flaw? {
  record_of(orchard, grade, year, month, day).flaw()
}

test flaw_of {
  "", "1", 2027, 1, 8    => :no_orchard
  "A", "", 2027, 1, 8    => :no_grade
  "A", "1:2", 2027, 1, 8 => :colon_in_grade
  "A", "1", 2027, 2, 29  => :bad_date
  "A", "1", 2028, 2, 29  => none
  "A", "1", 2100, 2, 29  => :bad_date
  "A", "1", 2027, 13, 1  => :bad_date
  "A", "1", 2027, 1, 0   => :bad_date
  "A", "1", -1, 1, 1     => :bad_date
  "A", "1", 9999, 12, 31 => none
  "A", "1", 10_000, 1, 1 => :bad_date
}

test parse {
  "Môreson: blok 7:Klas 1:20270108" => record_of("Môreson: blok 7", "Klas 1", 2027, 1, 8)
  "::1:20270108"                    => record_of(":", "1", 2027, 1, 8)
  ""                                => none
  ":20270108"                       => none
  "A:20270108"                      => none
  ":1:20270108"                     => none
  "A::20270108"                     => none
  "A:1:2027018"                     => none
  "A:1:+2027018"                    => none
  "A:1:202701080"                   => none
  "A:1:20270230"                    => none
}
