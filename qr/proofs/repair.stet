// Why Berlekamp and Massey's method finds the errors' positions, and Forney's formula their bits.

part of reed_solomon

// Says that the syndromes before `end` follow a linear recurrence of this length.
spec fn follows(syndromes: [u8], recurrence: [u8], length: Int, end: Int) -> Bool {
  0 <= length < recurrence.size
    and recurrence[0] == 1
    and (every i in length + 1..recurrence.size { recurrence[i] == 0 })
    and every at in length..end { convolution(recurrence, syndromes, at, at + 1) == 0 }
}

// Says that adding this to a recurrence changes its miss at `step` by 1, and at no earlier step
// from `length` on. A correction that's longer than that has no step to be right for.
spec fn corrects(syndromes: [u8], correction: [u8], length: Int, step: Int) -> Bool {
  (every i in length + 1..correction.size { correction[i] == 0 }) and every at in length..step + 1 {
    convolution(correction, syndromes, at, at + 1) == if at == step { 1 } else { 0 }
  }
}

// Says that it takes at least this many errors to cause the syndromes.
spec fn needs_errors(syndromes: [u8], count: Int) -> Bool {
  opaque

  every errors: List<u8> {
    if are_syndromes_of(syndromes, errors) { count <= weight(errors) }
  }
}

proof fn trailing_zeros_add_nothing(a: [u8], b: [u8], at: Int, short: Int, long: Int) {
  require 0 <= short <= long <= a.size, every i in short..long { a[i] == 0 }
  decreases long
  claim convolution(a, b, at, long) == convolution(a, b, at, short)

  if long > short {
    trailing_zeros_add_nothing(a, b, at, short, long - 1)
    field.zero_and_one(b.get(at - long + 1) else 0)
  }
}

proof fn convolutions_add(
  sum: [u8],
  a: [u8],
  b: [u8],
  factor: u8,
  other: [u8],
  at: Int,
  count: Int,
) {
  require 0 <= count <= sum.size, a.size == sum.size, b.size == sum.size
  require every i in 0..sum.size { sum[i] == a[i] ^ field.multiply(factor, b[i]) }
  decreases count
  claim convolution(sum, other, at, count)
    == convolution(a, other, at, count) ^ field.multiply(factor, convolution(b, other, at, count))

  if count > 0 {
    term = other.get(at - count + 1) else 0
    convolutions_add(sum, a, b, factor, other, at, count - 1)
    field.distributes(a[count - 1], field.multiply(factor, b[count - 1]), term)
    field.associates(factor, b[count - 1], term)
    field.distributes(
      convolution(b, other, at, count - 1),
      field.multiply(b[count - 1], term),
      factor,
    )
  }
}

proof fn convolution_scales(a: [u8], b: [u8], factor: u8, other: [u8], at: Int, count: Int) {
  require 0 <= count <= a.size, b.size == a.size
  require every i in 0..a.size { a[i] == field.multiply(b[i], factor) }
  decreases count
  claim convolution(a, other, at, count) == field.multiply(convolution(b, other, at, count), factor)

  field.zero_and_one(factor)
  if count > 0 {
    term = other.get(at - count + 1) else 0
    convolution_scales(a, b, factor, other, at, count - 1)
    field.factors_swap(b[count - 1], factor, term)
    field.distributes(
      convolution(b, other, at, count - 1),
      field.multiply(b[count - 1], term),
      factor,
    )
  }
}

proof fn convolution_shifts(shifted: [u8], a: [u8], other: [u8], at: Int, count: Int) {
  require 0 <= count < a.size, shifted == [0] + a[..a.size - 1]
  decreases count
  claim convolution(shifted, other, at + 1, count + 1) == convolution(a, other, at, count)

  if count > 0 { convolution_shifts(shifted, a, other, at, count - 1) }
}

proof fn shift_corrects_next_step(
  syndromes: [u8],
  shifted: [u8],
  correction: [u8],
  length: Int,
  step: Int,
) {
  require 0 <= length <= step < syndromes.size, correction.size == syndromes.size + 1
  require corrects(syndromes, correction, length, step - 1)
  require shifted == [0] + correction[..correction.size - 1]
  claim corrects(syndromes, shifted, length + 1, step)

  prove every at in length + 1..step + 1 {
    convolution(shifted, syndromes, at, at + 1) == convolution(correction, syndromes, at - 1, at)
  } by {
    convolution_shifts(shifted, correction, syndromes, at - 1, at)
  }
}

proof fn correction_cancels_miss(
  syndromes: [u8],
  next: [u8],
  current: [u8],
  correction: [u8],
  length: Int,
  step: Int,
) {
  require 0 <= length <= step < syndromes.size
  require next.size == syndromes.size + 1, current.size == next.size, correction.size == next.size
  require follows(syndromes, current, length, step)
  require corrects(syndromes, correction, step + 1 - length, step), correction[0] == 0
  require every i in 0..next.size {
    next[i]
      == current[i] ^ field.multiply(convolution(current, syndromes, step, step + 1), correction[i])
  }

  claim follows(syndromes, next, max(length, step + 1 - length), step + 1)

  miss = convolution(current, syndromes, step, step + 1)
  field.zero_and_one(miss)
  prove every at in max(length, step + 1 - length)..step + 1 {
    convolution(next, syndromes, at, at + 1) == 0
  } by {
    convolutions_add(next, current, correction, miss, syndromes, at, at + 1)
  }
}

proof fn scaled_miss_corrects(
  syndromes: [u8],
  correction: [u8],
  current: [u8],
  miss: u8,
  length: Int,
  step: Int,
) {
  require 0 <= length <= step < current.size, correction.size == current.size
  require follows(syndromes, current, length, step)
  require miss == convolution(current, syndromes, step, step + 1), miss != 0
  require every i in 0..current.size { current[i] == field.multiply(correction[i], miss) }
  claim corrects(syndromes, correction, length, step)

  prove every i in length + 1..correction.size { correction[i] == 0 } by {
    field.only_zero_makes_zero(correction[i], miss)
  }

  prove every at in length..step + 1 {
    convolution(correction, syndromes, at, at + 1) == if at == step { 1 } else { 0 }
  } by {
    found = convolution(correction, syndromes, at, at + 1)
    convolution_scales(current, correction, miss, syndromes, at, at + 1)
    field.only_one_changes_nothing(found, miss)
  }
}

// A recurrence that holds for as many steps as there are errors has all their positions as roots,
// and so it never misses again.
proof fn long_run_locates(errors: [u8], syndromes: [u8], recurrence: [u8], length: Int, end: Int) {
  require are_syndromes_of(syndromes, errors), recurrence.size == syndromes.size + 1
  require follows(syndromes, recurrence, length, end),
    length + weight(errors) <= end <= syndromes.size
  claim locates(recurrence[..length + 1], errors)
  claim if end < syndromes.size { convolution(recurrence, syndromes, end, end + 1) == 0 }

  left = scaled(errors, recurrence[..length + 1])
  prove every at in length..syndromes.size {
    convolution(recurrence, syndromes, at, at + 1) == syndrome(left, at - length)
  } by {
    trailing_zeros_add_nothing(recurrence, syndromes, at, length + 1, at + 1)
    recurrence_scales(errors, syndromes, recurrence, length + 1, at - length)
  }

  scaling_clears_roots(errors, recurrence[..length + 1])

  // What's left has no more errors than zero syndromes, so nothing is left.
  fewer_errors_weigh_less(left, errors)
  few_errors_show(left, end - length)
  field.leading_zeros_are_ignored(left, left.size, field.power_of_two(end - length))
}

proof fn miss_needs_errors(syndromes: [u8], recurrence: [u8], length: Int, step: Int) {
  require length <= step < syndromes.size, recurrence.size == syndromes.size + 1
  require follows(syndromes, recurrence, length, step),
    convolution(recurrence, syndromes, step, step + 1) != 0
  claim needs_errors(syndromes, step + 1 - length)

  prove every errors: List<u8> {
    if are_syndromes_of(syndromes, errors) { step + 1 - length <= weight(errors) }
  } by {
    if length + weight(errors) <= step {
      long_run_locates(errors, syndromes, recurrence, length, step)
    }
  }
}

// Says what `error_at` returns.
spec fn forney(position: u8, polynomial: [u8], syndromes: [u8]) -> u8? {
  opaque

  require polynomial.size > 0

  if field.value_at(polynomial, position) != 0 { return 0 }
  others = field.quotient(polynomial, position)
  scale = field.value_at(others, position)
  if scale == 0 { return none }
  field.divide(convolution(others, syndromes, others.size - 1, others.size), scale)
}

// `suspects` is nonzero at each of the polynomial's roots, and those needn't all have an error.
proof fn forney_finds_error(
  errors: [u8],
  suspects: [u8],
  syndromes: [u8],
  polynomial: [u8],
  place: Int,
) {
  require are_syndromes_of(syndromes, errors), 0 <= place < errors.size
  require 1 <= polynomial.size <= weight(suspects) + 1, polynomial.size <= syndromes.size + 1
  require polynomial[0] == 1, locates(polynomial, errors)
  require suspects.size == errors.size, locates(polynomial, suspects)
  claim forney(position_of(errors.size, place), polynomial, syndromes) == errors[place]

  position = position_of(errors.size, place)
  if field.value_at(polynomial, position) == 0 {
    others = field.quotient(polynomial, position)
    scale = field.value_at(others, position)
    quotient_locates_others(polynomial, errors, place)

    // With a root here too, the quotient would have more roots than its degree.
    quotient_locates_others(polynomial, suspects, place)
    if scale == 0 { degree_limits_weight(others, suspects) }

    // The quotient clears every error but this one.
    scaling_clears_roots(errors, others)
    lone_error_is_first_syndrome(scaled(errors, others), place)
    recurrence_scales(errors, syndromes, others, others.size, 0)
    field.division_undoes(errors[place], scale)
  }
}

// Says that the locator and Forney's formula lead from a block to what was written.
spec fn leads_to(written: [u8], block: [u8], polynomial: [u8], syndromes: [u8]) -> Bool {
  polynomial.size > 0 and written.size == block.size and every at in 0..block.size {
    forney(position_of(block.size, at), polynomial, syndromes) == block[at] ^ written[at]
  }
}
