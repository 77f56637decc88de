// What the syndromes say about a block's errors. A list of errors is as long as its block, and has
// the bits that are wrong in each codeword.

part of reed_solomon

spec fn weight(errors: [u8]) -> Int { errors.count(error => error != 0) }

// Returns the element of the field that stands for a place in a block.
spec fn position_of(size: Int, at: Int) -> u8 {
  opaque

  if 0 <= size - 1 - at < max_block_size { field.power_of_two(size - 1 - at) } else { 0 }
}

spec fn syndrome(errors: [u8], index: Int) -> u8 {
  require 0 <= index < max_block_size

  field.value_at(errors, field.power_of_two(index))
}

// Says that every wrong codeword's position is a root of the polynomial.
spec fn locates(polynomial: [u8], errors: [u8]) -> Bool {
  every at in 0..errors.size {
    errors[at] == 0 or field.value_at(polynomial, position_of(errors.size, at)) == 0
  }
}

// Multiplies each error by a polynomial's value at its position.
spec fn scaled(errors: [u8], polynomial: [u8]) -> [u8] {
  opaque

  claim result.size == errors.size
  claim every at in 0..errors.size {
    result[at]
      == field.multiply(errors[at], field.value_at(polynomial, position_of(errors.size, at)))
  }

  range_list(0, errors.size).map(at => {
    field.multiply(errors[at], field.value_at(polynomial, position_of(errors.size, at)))
  })
}

proof fn positions_differ(size: Int, a: Int, b: Int) {
  require 0 <= a < size, 0 <= b < size, size <= max_block_size, a != b
  claim position_of(size, a) != position_of(size, b)

  field.powers_differ(size - 1 - a, size - 1 - b)
}

// Multiplying each codeword by its position is the same as doubling the polynomial's argument.
proof fn positions_double_x(moved: [u8], errors: [u8], count: Int, x: u8) {
  require moved.size == errors.size, 1 <= count <= errors.size <= max_block_size
  require every at in 0..errors.size {
    moved[at] == field.multiply(errors[at], position_of(errors.size, at))
  }

  decreases count
  claim field.value_at(moved[..count], x) == field.multiply(
    field.value_at(errors[..count], field.multiply(x, 2)),
    position_of(errors.size, count - 1),
  )

  position = position_of(errors.size, count - 1)
  front = field.value_at(errors[..count - 1], field.multiply(x, 2))
  field.zero_and_one(x)
  field.zero_and_one(field.multiply(x, 2))
  if count > 1 {
    positions_double_x(moved, errors, count - 1, x)
    field.powers_double(errors.size - count + 1)
    field.distributes(field.multiply(front, field.multiply(x, 2)), errors[count - 1], position)
    prove position_of(errors.size, count - 2) == field.multiply(position, 2)
    field.associates(front, field.multiply(position, 2), x)
    field.associates(front, field.multiply(x, 2), position)
    field.commutes(x, position)
  }
}

// This is one step of Horner's rule, taken in every codeword at once.
proof fn syndromes_step(errors: [u8], polynomial: [u8], index: Int) {
  require 1 <= errors.size <= max_block_size, polynomial.size > 0, 0 <= index < max_block_size - 1
  claim syndrome(scaled(errors, polynomial), index)
    == syndrome(scaled(errors, polynomial[..polynomial.size - 1]), index + 1)
      ^ field.multiply(syndrome(errors, index), polynomial[polynomial.size - 1])

  front = polynomial[..polynomial.size - 1]
  constant = polynomial[polynomial.size - 1]
  before = scaled(errors, front)
  moved =
    range_list(0, errors.size).map(at => field.multiply(before[at], position_of(errors.size, at)))
  prove every at in 0..errors.size {
    scaled(errors, polynomial)[at] == moved[at] ^ field.multiply(errors[at], constant)
  } by {
    position = position_of(errors.size, at)
    field.distributes(
      field.multiply(field.value_at(front, position), position),
      constant,
      errors[at],
    )
    field.associates(errors[at], field.value_at(front, position), position)
  }

  field.values_add(scaled(errors, polynomial), moved, errors, constant, field.power_of_two(index))
  positions_double_x(moved, before, errors.size, field.power_of_two(index))
  field.powers_double(index + 1)
  field.zero_and_one(syndrome(before, index + 1))
}

// Adds up the first `count` terms of the coefficient at index `at` in a product of two polynomials.
spec fn convolution(a: [u8], b: [u8], at: Int, count: Int) -> u8 {
  if count <= 0 { return 0 }
  convolution(a, b, at, count - 1)
    ^ field.multiply(a.get(count - 1) else 0, b.get(at - count + 1) else 0)
}

spec fn are_syndromes_of(syndromes: [u8], errors: [u8]) -> Bool {
  1 <= errors.size <= max_block_size
    and syndromes.size < max_block_size
    and every i in 0..syndromes.size { syndromes[i] == syndrome(errors, i) }
}

// Running a recurrence along the syndromes gives the syndromes of the errors that it scales.
proof fn recurrence_scales(
  errors: [u8],
  syndromes: [u8],
  polynomial: [u8],
  count: Int,
  index: Int,
) {
  require are_syndromes_of(syndromes, errors), 0 <= count <= polynomial.size
  require 0 <= index, index + count <= syndromes.size
  decreases count
  claim convolution(polynomial, syndromes, index + count - 1, count)
    == syndrome(scaled(errors, polynomial[..count]), index)

  if count == 0 {
    prove every at in 0..errors.size { scaled(errors, polynomial[..0])[at] == 0 } by {
      field.zero_and_one(errors[at])
    }

    field.leading_zeros_are_ignored(
      scaled(errors, polynomial[..0]),
      errors.size,
      field.power_of_two(index),
    )
  } else {
    recurrence_scales(errors, syndromes, polynomial, count - 1, index + 1)
    syndromes_step(errors, polynomial[..count], index)
    field.commutes(syndromes[index], polynomial[count - 1])
  }
}

// Scaling clears the errors at the polynomial's roots, and no others.
proof fn scaling_clears_roots(errors: [u8], polynomial: [u8]) {
  claim every at in 0..errors.size {
    (scaled(errors, polynomial)[at] == 0)
      == (errors[at] == 0 or field.value_at(polynomial, position_of(errors.size, at)) == 0)
  } by {
    field.only_zero_makes_zero(errors[at], field.value_at(polynomial, position_of(errors.size, at)))
  }
}

proof fn fewer_errors_weigh_less(fewer: [u8], errors: [u8]) {
  require fewer.size == errors.size,
    every at in 0..errors.size { errors[at] != 0 or fewer[at] == 0 }
  claim weight(fewer) <= weight(errors)

  if errors.size > 0 {
    fewer_errors_weigh_less(fewer[..errors.size - 1], errors[..errors.size - 1])
  }
}

proof fn lone_error_is_first_syndrome(errors: [u8], place: Int) {
  require 0 <= place < errors.size, every at in 0..errors.size { at == place or errors[at] == 0 }
  claim field.value_at(errors, 1) == errors[place]

  front = errors[..errors.size - 1]
  field.zero_and_one(field.value_at(front, 1))
  if place < front.size { lone_error_is_first_syndrome(front, place) }
}

// This is the BCH bound: it takes more than `count` errors to leave `count` syndromes at zero.
proof fn few_errors_show(errors: [u8], count: Int) {
  require errors.size <= max_block_size, weight(errors) <= count < max_block_size
  require every i in 0..count { syndrome(errors, i) == 0 }
  decreases count
  claim every at in 0..errors.size { errors[at] == 0 }

  // Scaling by (x - position) would clear one error, and lose only one zero syndrome.
  if errors.find_where(error => error != 0) is some(place) {
    position = position_of(errors.size, place)
    factor = [u8(1), position]
    others = scaled(errors, factor)
    scaling_clears_roots(errors, factor)
    prove every x: u8 { field.value_at(factor, x) == x ^ position } by { field.zero_and_one(x) }
    fewer_errors_weigh_less(others, errors.with_item_at(place, 0))
    prove weight(others) <= count - 1
    prove every i in 0..count - 1 { syndrome(others, i) == 0 } by {
      recurrence_scales(errors, repeated_byte(0, count), factor, 2, i)
      field.zero_and_one(position)
      field.zero_and_one(1)
      unfold convolution(factor, repeated_byte(0, count), i + 1, 2) 3
    }

    few_errors_show(others, count - 1)
    prove every at in 0..errors.size { at == place or errors[at] == 0 } by {
      if at != place { positions_differ(errors.size, at, place) }
    }

    lone_error_is_first_syndrome(errors, place)
    field.powers_double(0)
    prove syndrome(errors, 0) == 0
  }
}

// Dividing out one position's root leaves the other positions' roots.
proof fn quotient_locates_others(polynomial: [u8], errors: [u8], place: Int) {
  require polynomial.size > 0,
    0 <= place < errors.size <= max_block_size,
    locates(polynomial, errors)
  require field.value_at(polynomial, position_of(errors.size, place)) == 0
  claim locates(
    field.quotient(polynomial, position_of(errors.size, place)),
    errors.with_item_at(place, 0),
  )

  root = position_of(errors.size, place)
  quotient = field.quotient(polynomial, root)
  prove every at in 0..errors.size {
    at == place or errors[at] == 0 or field.value_at(quotient, position_of(errors.size, at)) == 0
  } by {
    x = position_of(errors.size, at)
    if at != place { positions_differ(errors.size, at, place) }
    field.quotient_and_remainder(polynomial, root, x)
    field.only_zero_makes_zero(field.value_at(quotient, x), x ^ root)
  }
}

// A polynomial has no more roots than its degree.
proof fn degree_limits_weight(polynomial: [u8], errors: [u8]) {
  require polynomial.size > 0,
    polynomial[0] == 1,
    errors.size <= max_block_size,
    locates(polynomial, errors)
  decreases polynomial.size
  claim weight(errors) < polynomial.size

  if errors.find_where(error => error != 0) is some(place) {
    root = position_of(errors.size, place)
    quotient_locates_others(polynomial, errors, place)
    degree_limits_weight(field.quotient(polynomial, root), errors.with_item_at(place, 0))
  }
}

spec fn errors_in(block: [u8], written: [u8]) -> [u8] {
  opaque

  require written.size == block.size
  claim result.size == block.size
  claim every at in 0..block.size { result[at] == block[at] ^ written[at] }

  range_list(0, block.size).map(at => block[at] ^ written[at])
}

// The syndromes depend only on the damage.
proof fn syndromes_are_of_errors(block: [u8], written: [u8], parity_count: ParityCount) {
  require written.size == block.size, passes_parity(written, parity_count)
  claim every i in 0..parity_count {
    syndrome(errors_in(block, written), i) == syndrome(block, i)
  } by {
    field.values_add(errors_in(block, written), block, written, 1, field.power_of_two(i))
    field.zero_and_one(1)
  }
}
