// Reed-Solomon error correction. A block is its data codewords followed by its parity codewords,
// and is read as a polynomial whose highest coefficient comes first.

part proofs/reed_solomon, proofs/errors, proofs/repair, proofs/unsure

import ./field

// The field has only 255 powers of two with which to tell positions apart.
pub const max_block_size = 255

pub type ParityCount = Int where 1 <= it < max_block_size

// A block passes the parity check if the first `parity_count` powers of two are all roots of it.
pub spec fn passes_parity(block: [u8], parity_count: ParityCount) -> Bool {
  every i in 0..parity_count { field.value_at(block, field.power_of_two(i)) == 0 }
}

// `unsure` has a flag for each codeword, which is set if its value mustn't be relied on.
pub spec fn unsure_count(unsure: [Bool]) -> Int { unsure.count(is_unsure => is_unsure) }

// Counts the codewords that were taken for sure, and differ from what was written.
pub spec fn wrong_count(block: [u8], unsure: [Bool], written: [u8]) -> Int {
  require unsure.size == block.size, written.size == block.size

  range_list(0, block.size).count(at => not unsure[at] and block[at] != written[at])
}

pub spec fn is_within(max_wrong: Int, block: [u8], unsure: [Bool], written: [u8]) -> Bool {
  unsure.size == block.size
    and written.size == block.size
    and wrong_count(block, unsure, written) <= max_wrong
}

// Returns the parity codewords for some data: the remainder of its division by the generator.
pub fn parity_of(data: [u8], parity_count: ParityCount) -> List<u8> {
  claim result.size == parity_count
  claim passes_parity(data + result, parity_count)

  divisor = generator(parity_count)
  var remainder = List.filled(parity_count, u8(0))
  prove every r in 0..parity_count { field.value_at(remainder, field.power_of_two(r)) == 0 } by {
    field.leading_zeros_are_ignored(remainder, parity_count, field.power_of_two(r))
  }

  for at, codeword in data {
    invariant passes_parity(data[..at] + remainder, parity_count)

    spec before = remainder
    factor = codeword ^ remainder.remove(0)
    remainder.push(0)
    for i in 0..parity_count { remainder[i] ^= field.multiply(divisor[i + 1], factor) }

    prove every r in 0..parity_count {
      field.value_at(data[..at] + [codeword] + remainder, field.power_of_two(r)) == 0
    } by {
      division_keeps_root(data[..at], codeword, before, remainder, divisor, field.power_of_two(r))
    }
  }

  remainder
}

// Returns (x - 2^0)(x - 2^1)..., with `degree` factors.
fn generator(degree: ParityCount) -> List<u8> {
  claim result.size == degree + 1 and result[0] == 1
  claim passes_parity(result, degree)

  var product = List<u8>()
  product.reserve(degree + 1)
  product.push(1)
  for factor in 0..degree { product = with_root(product, field.power_of_two(factor)) }

  product
}

// Returns the block as it was written, if no more than `max_wrong` of its sure codewords are wrong.
// With more damage than that, it almost always returns none, so long as some parity is left over.
// An unsure codeword takes one of parity to repair. A wrong one takes two, as it has to be found.
pub fn repair(
  block: [u8],
  unsure: [Bool],
  parity_count: ParityCount,
  max_wrong: Size,
) -> List<u8>? {
  require 1 <= block.size <= max_block_size, unsure.size == block.size
  proved require unsure_count(unsure) + 2 * max_wrong <= parity_count
  claim if result is some(repaired) {
    passes_parity(repaired, parity_count) and is_within(max_wrong, block, unsure, repaired)
  }

  claim every written: List<u8> {
    if passes_parity(written, parity_count) and is_within(max_wrong, block, unsure, written) {
      result == written
    }
  }

  syndromes = syndromes_of(block, parity_count)

  // With the unsure codewords erased from the syndromes, the locator only has to find the wrong
  // ones.
  eraser = with_unsure_roots([1], unsure)
  sure_syndromes = erase(syndromes, eraser)
  prove is_eraser(eraser, sure_syndromes, syndromes, unsure)
  locator = find_locator(sure_syndromes)
  spec wrong_roots = locator.coefficients[..locator.error_count + 1]
  prove every written: List<u8> {
    if passes_parity(written, parity_count) and is_within(max_wrong, block, unsure, written) {
      locator.error_count <= wrong_count(block, unsure, written)
        and locates_wrong(wrong_roots, block, unsure, written)
    }
  } by {
    syndromes_are_of_errors(block, written, parity_count)
    locator_finds_wrong(written, block, unsure, syndromes, eraser, sure_syndromes, locator)
  }

  if locator.error_count > max_wrong { return none }

  // This has a root for each codeword that's either wrong or unsure.
  polynomial = with_unsure_roots(locator.coefficients[..locator.error_count + 1], unsure)
  prove every written: List<u8> {
    if passes_parity(written, parity_count) and is_within(max_wrong, block, unsure, written) {
      leads_to(written, block, polynomial, syndromes)
    }
  } by {
    syndromes_are_of_errors(block, written, parity_count)
    roots_lead_to_original(written, block, unsure, syndromes, wrong_roots, polynomial)
  }

  var repaired = copy block
  for at in 0..block.size {
    // Only the polynomial's roots change.
    invariant every i in 0..block.size {
      repaired[i] == block[i] or field.value_at(polynomial, position_of(block.size, i)) == 0
    }

    invariant every i in at..block.size { repaired[i] == block[i] }
    invariant every i in 0..at {
      forney(position_of(block.size, i), polynomial, syndromes) == block[i] ^ repaired[i]
    }

    position = field.power_of_two(block.size - 1 - at)
    prove position == position_of(block.size, at)
    repaired[at] ^= try error_at(position, polynomial, syndromes)
  }

  prove every written: List<u8> {
    if leads_to(written, block, polynomial, syndromes) { repaired == written }
  }

  // The locator has no more roots than `max_wrong`, so no more sure codewords have changed.
  proof degree_limits_wrong(wrong_roots, block, unsure, repaired)

  // This is the final parity check. Damage beyond the capacity can get this far.
  if not is_intact(repaired, parity_count) { return none }
  repaired
}

pub fn is_intact(block: [u8], parity_count: ParityCount) -> Bool {
  claim result == passes_parity(block, parity_count)

  for i in 0..parity_count {
    if field.evaluate(block, field.power_of_two(i)) != 0 { return false }
  }

  true
}

pub fn count_wrong(block: [u8], unsure: [Bool], written: [u8]) -> Size {
  require unsure.size == block.size, written.size == block.size
  claim result == wrong_count(block, unsure, written)

  var count: Size = 0
  for at, codeword in block {
    if not unsure[at] and codeword != written[at] { count += 1 }
  }

  count
}

// The syndromes are all zero for a block that passes the parity check. Otherwise they depend only
// on the damage.
fn syndromes_of(block: [u8], parity_count: ParityCount) -> List<u8> {
  claim result.size == parity_count
  claim every i in 0..parity_count { result[i] == field.value_at(block, field.power_of_two(i)) }

  List.filled_by(parity_count, i => field.evaluate(block, field.power_of_two(i)))
}

// Returns Forney's syndromes, which don't depend on the codewords whose positions are the eraser's
// roots. There's one fewer of them for each of those.
fn erase(syndromes: [u8], eraser: [u8]) -> List<u8> {
  require 1 <= eraser.size <= syndromes.size + 1
  claim result.size + eraser.size == syndromes.size + 1
  claim every i in 0..result.size {
    result[i] == convolution(eraser, syndromes, i + eraser.size - 1, eraser.size)
  }

  degree = eraser.size - 1
  List.filled_by(syndromes.size - degree, i => convolve(eraser, syndromes, i + degree))
}

// Multiplies a polynomial by (x - position) for the position of each unsure codeword.
fn with_unsure_roots(polynomial: [u8], unsure: [Bool]) -> List<u8> {
  require unsure.size <= max_block_size, polynomial.size > 0
  claim result.size == polynomial.size + unsure_count(unsure) and result[0] == polynomial[0]
  claim adds_roots(result, polynomial, unsure, unsure.size)

  var product = copy polynomial
  for at, is_unsure in unsure {
    // The product has gained one degree for each unsure codeword so far.
    invariant product.size == polynomial.size + unsure_count(unsure[..at])

    // Its roots are the polynomial's and those codewords' positions, and no others.
    invariant product[0] == polynomial[0] and adds_roots(product, polynomial, unsure, at)

    if not is_unsure { continue }
    spec before = product
    product = with_root(product, field.power_of_two(unsure.size - 1 - at))
    prove every i in 0..unsure.size {
      is_root(product, unsure.size, i) == (i == at or is_root(before, unsure.size, i))
    } by {
      if i != at { positions_differ(unsure.size, i, at) }
    }
  }

  product
}

// Multiplies a polynomial by (x - root).
fn with_root(take polynomial: List<u8>, root: u8) -> List<u8> {
  spec before = old polynomial
  claim result.size == before.size + 1 and (before.size == 0 or result[0] == before[0])
  claim every x: u8 {
    (field.value_at(result, x) == 0) == (x == root or field.value_at(before, x) == 0)
  }

  polynomial.push(0)
  proof field.zero_and_one(root)
  for i in reverse 0..polynomial.size - 1 {
    invariant polynomial.size == before.size + 1
    invariant every j in 0..polynomial.size {
      polynomial[j]
        == (before + [0])[j] ^ if j > i { field.multiply(([0] + before)[j], root) } else { 0 }
    }

    polynomial[i + 1] ^= field.multiply(polynomial[i], root)
  }

  prove every x: u8 {
    (field.value_at(polynomial, x) == 0) == (x == root or field.value_at(before, x) == 0)
  } by {
    field.times_factor(polynomial, before, root, x)
    field.only_zero_makes_zero(field.value_at(before, x), x ^ root)
  }

  polynomial
}

// A polynomial of degree `error_count` whose roots are the positions of the wrong codewords. The
// coefficients after its constant term are zero.
type Locator { coefficients: List<u8>, error_count: Size } where error_count < coefficients.size

// Finds the shortest linear recurrence that the syndromes follow, by Berlekamp and Massey's method.
fn find_locator(syndromes: [u8]) -> Locator {
  require syndromes.size < max_block_size
  claim result.error_count <= syndromes.size and result.coefficients.size == syndromes.size + 1
  claim follows(syndromes, result.coefficients, result.error_count, syndromes.size)
  claim needs_errors(syndromes, result.error_count)

  var current = List.filled(syndromes.size + 1, u8(0)), length = 0
  current[0] = 1

  // This is the recurrence from before the length last grew, scaled so that it missed by 1. It's
  // shifted along at each step, so that adding a multiple of it cancels a later miss.
  var correction = copy current
  for step in 0..syndromes.size {
    invariant 0 <= length <= step
    invariant current.size == syndromes.size + 1 and correction.size == current.size
    invariant follows(syndromes, current, length, step) and needs_errors(syndromes, length)
    invariant corrects(syndromes, correction, step - length, step - 1)

    spec unshifted = correction
    _ = correction.pop()
    correction.insert(0, 0)
    proof shift_corrects_next_step(syndromes, correction, unshifted, step - length, step)

    miss = convolve(current, syndromes, step)
    if miss == 0 { continue }

    next = List.filled_by(current.size, i => current[i] ^ field.multiply(miss, correction[i]))
    proof correction_cancels_miss(syndromes, next, current, correction, length, step)
    if 2 * length <= step {
      correction = current.map(coefficient => field.divide(coefficient, miss))
      proof scaled_miss_corrects(syndromes, correction, current, miss, length, step)
      proof miss_needs_errors(syndromes, current, length, step)
      length = step + 1 - length
    }

    current = next
  }

  Locator { coefficients: current, error_count: length }
}

// Returns the bits that are wrong in the codeword at a position, by Forney's formula. Returns none
// if the locator has a repeated root there, which no damage within the capacity can cause.
fn error_at(position: u8, coefficients: [u8], syndromes: [u8]) -> u8? {
  require 1 <= coefficients.size <= syndromes.size + 1
  claim result == forney(position, coefficients, syndromes)
  claim if field.value_at(coefficients, position) != 0 { result == 0 }

  if field.evaluate(coefficients, position) != 0 { return 0 }

  // Dividing the locator by (x - position) leaves the other errors' locator. Applying that to the
  // syndromes cancels those errors, and leaves this one times the quotient's value here.
  others =
    List.filled_by(coefficients.size - 1, i => field.evaluate(coefficients[..i + 1], position))
  scale = field.evaluate(others, position)
  prove others == field.quotient(coefficients, position)
  if others.is_empty() or scale == 0 { return none }
  field.divide(convolve(others, syndromes, others.size - 1), scale)
}

// Returns the coefficient at index `at` in the product of two polynomials.
fn convolve(a: [u8], b: [u8], at: Size) -> u8 {
  require at < b.size
  claim result == convolution(a, b, at, min(at + 1, a.size))

  var sum = u8(0)
  for i in 0..min(at + 1, a.size) { sum ^= field.multiply(a[i], b[at - i]) }
  sum
}
