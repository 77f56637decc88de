// A carton's record, and its text: ORCHARD:GRADE:YYYYMMDD. The colon and the digits are in QR's
// compact alphanumeric set. The text is read from the right, so an orchard may have colons too.

import time

const separator: u8 = ':'
const date_size = 8

// Unlike std's Date this has no `where`, since breaking one from C would abort the line program.
pub data Date { year: Int, month: Int, day: Int }

// The orchard and the grade are kept byte for byte, in whatever encoding the caller uses.
pub data Record { orchard: List<u8>, grade: List<u8>, packed: Date }

pub type Flaw = no_orchard | no_grade | colon_in_grade | bad_date

// Returns why a record can't go on a label, or none if it can.
pub fn Record.flaw(self) -> Flaw? {
  if @orchard.is_empty() { return :no_orchard }
  if @grade.is_empty() { return :no_grade }
  if @grade.has(separator) { return :colon_in_grade }
  if not @packed.exists() { return :bad_date }
  none
}

pub fn Record.text(self) -> List<u8> {
  require @flaw() is none
  claim result.size == @text_size()

  @orchard + [separator] + @grade + [separator] + @packed.digits()
}

// Returns the size of the record's text without making it.
pub fn Record.text_size(self) -> Int { @orchard.size + 1 + @grade.size + 1 + date_size }

// Returns none unless the text is exactly what some record without a flaw would write.
pub fn parse(text: [u8]) -> Record? {
  claim if result is some(record) { record.flaw() is none and record.text() == text }

  date_separator = text.size - date_size - 1
  if date_separator < 0 or text[date_separator] != separator { return none }
  grade_separator = try text[..date_separator].find_last(separator)
  digits = text[date_separator + 1..]
  if not digits.all(digit => digit.is_digit()) { return none }

  record = Record {
    orchard: text[..grade_separator],
    grade: text[grade_separator + 1..date_separator],
    packed: date_of(digits),
  }

  if record.flaw() is none { record } else { none }
}

// No record is ever mistaken for another, whatever is in its orchard and its grade.
pub proof fn text_reads_back(record: Record) {
  require record.flaw() is none
  claim parse(record.text()) == record
}

fn Date.exists(self) -> Bool { time.Date.of(@year, @month, @day) is not none }

fn Date.digits(self) -> List<u8> {
  require 0 <= @year <= 9999, 0 <= @month <= 99, 0 <= @day <= 99
  claim result.size == date_size
  claim every digit in result { digit.is_digit() }
  claim date_of(result) == self

  numbers = [@year / 1000, @year / 100, @year / 10, @year, @month / 10, @month, @day / 10, @day]
  numbers.map(number => '0' + u8(number % 10))
}

fn date_of(digits: [u8]) -> Date {
  require digits.size == date_size, digits.all(digit => digit.is_digit())
  claim 0 <= result.year <= 9999 and 0 <= result.month <= 99 and 0 <= result.day <= 99

  Date {
    year: 100 * pair_of(digits[0], digits[1]) + pair_of(digits[2], digits[3]),
    month: pair_of(digits[4], digits[5]),
    day: pair_of(digits[6], digits[7]),
  }
}

fn pair_of(tens: u8, units: u8) -> Int { 10 * (Int(tens) - '0') + (Int(units) - '0') }
