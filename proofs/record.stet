// Steps for the claims about a carton's number.

part of record

proof fn one_spelling(digits: [u8], number: Int) {
  require 1 <= number <= max_number
  require digits.parse_digits(10) == number, digits.size == number_size(number)
  claim digits == number_digits(number)

  same_value_same_digits(digits, number_digits(number))
}

proof fn same_value_same_digits(left: [u8], right: [u8]) {
  require left.size == right.size, value_of_digits(left, 10) == value_of_digits(right, 10)
  require every digit in left + right { '0' <= digit <= '9' }
  decreases left.size
  claim left == right

  if left.size > 0 {
    same_value_same_digits(left[..left.size - 1], right[..right.size - 1])
  }
}
