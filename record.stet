// A carton's record, and its text: ORCHARD:GRADE:YYYYMMDD, and then :NUMBER if it has a number. The
// colon and the digits are in QR's compact alphanumeric set. The text is read from the right, so an
// orchard may have colons too.

part proofs/record

import time

const separator: u8 = ':'
const date_size = 8
const max_number = 999_999_999

// Unlike std's Date this has no `where`, since breaking one from C would abort the line program.
pub data Date { year: Int, month: Int, day: Int }

// The orchard and the grade are kept byte for byte, in whatever encoding the caller uses.
pub data Record {
  orchard: List<u8>,
  grade: List<u8>,
  packed: Date,
  // This is the carton's number, from 1 to 999,999,999, or 0 if it has none.
  number: Int = 0,
}

pub type Flaw = no_orchard | no_grade | colon_in_grade | bad_date | bad_number

// Returns why a record can't go on a label, or none if it can.
pub fn Record.flaw(self) -> Flaw? {
  if @orchard.is_empty() { return :no_orchard }
  if @grade.is_empty() { return :no_grade }
  if @grade.has(separator) { return :colon_in_grade }
  if not @packed.exists() { return :bad_date }
  if not (0 <= @number <= max_number) { return :bad_number }
  none
}

pub fn Record.text(self) -> List<u8> {
  require @flaw() is none
  claim result.size == @text_size()

  unnumbered = @orchard + [separator] + @grade + [separator] + @packed.digits()
  if @number == 0 { unnumbered } else { unnumbered + [separator] + number_digits(@number) }
}

// Returns the size of the record's text without making it.
pub fn Record.text_size(self) -> Int {
  require @flaw() is none

  unnumbered = @orchard.size + 1 + @grade.size + 1 + date_size
  if @number == 0 { unnumbered } else { unnumbered + 1 + number_size(@number) }
}

// Returns none unless the text is exactly what some record without a flaw would write.
pub fn parse(text: [u8]) -> Record? {
  claim if result is some(record) { record.flaw() is none and record.text() == text }

  parse_unnumbered(text) else parse_numbered(text)
}

fn parse_unnumbered(text: [u8]) -> Record? {
  claim if result is some(record) {
    record.number == 0 and record.flaw() is none and record.text() == text
  }

  date_separator = text.size - date_size - 1
  if date_separator < 0 or text[date_separator] != separator { return none }
  grade_separator = try text[..date_separator].find_last(separator)
  digits = text[date_separator + 1..]
  if not digits.all(digit => digit.is_digit()) { return none }

  record = Record {
    orchard: text[..grade_separator],
    grade: text[grade_separator + 1..date_separator],
    packed: date_of(digits),
  }

  if record.flaw() is none { record } else { none }
}

fn parse_numbered(text: [u8]) -> Record? {
  claim if result is some(record) { record.flaw() is none and record.text() == text }

  number_separator = try text.find_last(separator)
  digits = text[number_separator + 1..]
  number = try digits.parse_digits_max(10, max_number)
  if number == 0 or digits.size != number_size(number) { return none }
  proof one_spelling(digits, number)

  unnumbered = try parse_unnumbered(text[..number_separator])
  Record { ..unnumbered, number }
}

// No record is ever mistaken for another, whatever its orchard, its grade and its number.
pub proof fn text_reads_back(record: Record) {
  require record.flaw() is none
  claim parse(record.text()) == record

  unnumbered = Record { ..record, number: 0 }
  prove parse_unnumbered(unnumbered.text()) == unnumbered
  if record.number != 0 {
    text = record.text()
    prove text.find_last(separator) == unnumbered.text().size

    // Its number is never a date, so a numbered text isn't taken for one with no number.
    prove parse_unnumbered(text) is none
  }
}

// A numbered text is the text without the number, then a colon, and then the number in decimal.
pub proof fn number_follows_text(record: Record) {
  require record.flaw() is none, record.number != 0
  claim if record.text() returns text and Record { ..record, number: 0 }.text() returns unnumbered {
    text.size > unnumbered.size
      and text[..unnumbered.size] == unnumbered
      and text[unnumbered.size] == ':'
      and text[unnumbered.size + 1..].parse_digits(10) == record.number
  }
}

fn number_digits(number: Int) -> List<u8> {
  require 1 <= number <= max_number
  claim result.size == number_size(number)
  claim every digit in result { digit.is_digit() }
  claim result.parse_digits(10) == number
  claim if result.size == date_size { not date_of(result).exists() }

  proof number_reads_back(number, number_size(number))
  number.zero_pad(number_size(number)).into_bytes()
}

// A number that looks like a date gets a leading zero. Without one, A:1:20270108:20270109 would be
// read as a record with no number, whose orchard is A:1 and whose grade is 20270108.
fn number_size(number: Int) -> Int {
  require 1 <= number <= max_number

  digit_count = number.ilog10() + 1
  date = Date { year: number / 10_000, month: number / 100 % 100, day: number % 100 }
  if digit_count == date_size and date.exists() { digit_count + 1 } else { digit_count }
}

fn Date.exists(self) -> Bool { time.Date.of(@year, @month, @day) is not none }

fn Date.digits(self) -> List<u8> {
  require 0 <= @year <= 9999, 0 <= @month <= 99, 0 <= @day <= 99
  claim result.size == date_size
  claim every digit in result { digit.is_digit() }
  claim date_of(result) == self

  numbers = [@year / 1000, @year / 100, @year / 10, @year, @month / 10, @month, @day / 10, @day]
  numbers.map(number => '0' + u8(number % 10))
}

fn date_of(digits: [u8]) -> Date {
  require digits.size == date_size, digits.all(digit => digit.is_digit())
  claim 0 <= result.year <= 9999 and 0 <= result.month <= 99 and 0 <= result.day <= 99

  Date {
    year: 100 * pair_of(digits[0], digits[1]) + pair_of(digits[2], digits[3]),
    month: pair_of(digits[4], digits[5]),
    day: pair_of(digits[6], digits[7]),
  }
}

fn pair_of(tens: u8, units: u8) -> Int { 10 * (Int(tens) - '0') + (Int(units) - '0') }
