// Why the wrong codewords can be found once the unsure ones are erased from the syndromes, and why
// both kinds are then repaired.

part of reed_solomon

// Says that the position of a place in a block is a root of the polynomial.
spec fn is_root(polynomial: [u8], size: Int, at: Int) -> Bool {
  field.value_at(polynomial, position_of(size, at)) == 0
}

// Says that a product has a polynomial's roots, and those of the unsure codewords before `end`.
spec fn adds_roots(product: [u8], polynomial: [u8], unsure: [Bool], end: Int) -> Bool {
  every at in 0..unsure.size {
    is_root(product, unsure.size, at)
      == ((at < end and unsure[at]) or is_root(polynomial, unsure.size, at))
  }
}

// Says that the eraser's roots are the unsure codewords, and that it made `left` of the syndromes.
spec fn is_eraser(eraser: [u8], left: [u8], syndromes: [u8], unsure: [Bool]) -> Bool {
  left.size + eraser.size == syndromes.size + 1
    and eraser.size > 0
    and (every at in 0..unsure.size { is_root(eraser, unsure.size, at) == unsure[at] })
    and every i in 0..left.size {
      left[i] == convolution(eraser, syndromes, i + eraser.size - 1, eraser.size)
    }
}

spec fn locates_wrong(polynomial: [u8], block: [u8], unsure: [Bool], written: [u8]) -> Bool {
  unsure.size == block.size and written.size == block.size and every at in 0..block.size {
    unsure[at] or block[at] == written[at] or is_root(polynomial, block.size, at)
  }
}

proof fn wrong_count_is_weight(block: [u8], unsure: [Bool], written: [u8], errors: [u8]) {
  require unsure.size == block.size, written.size == block.size, errors.size == block.size
  require every at in 0..block.size {
    (errors[at] != 0) == (not unsure[at] and block[at] != written[at])
  }

  claim wrong_count(block, unsure, written) == weight(errors)
}

proof fn weights_add(suspects: [u8], unsure: [Bool], errors: [u8]) {
  require unsure.size == suspects.size, errors.size == suspects.size
  require every at in 0..suspects.size {
    Int(suspects[at] != 0) == Int(unsure[at]) + Int(errors[at] != 0)
  }

  claim weight(suspects) == unsure_count(unsure) + weight(errors)

  last = suspects.size - 1
  if last >= 0 {
    weights_add(suspects[..last], unsure[..last], errors[..last])
  }
}

proof fn degree_limits_wrong(polynomial: [u8], block: [u8], unsure: [Bool], written: [u8]) {
  require polynomial.size > 0, polynomial[0] == 1, block.size <= max_block_size
  require locates_wrong(polynomial, block, unsure, written)
  claim wrong_count(block, unsure, written) < polynomial.size

  errors =
    range_list(0, block.size).map(at => if unsure[at] { u8(0) } else { block[at] ^ written[at] })
  wrong_count_is_weight(block, unsure, written, errors)
  degree_limits_weight(polynomial, errors)
}

proof fn locator_finds_wrong(
  written: [u8],
  block: [u8],
  unsure: [Bool],
  syndromes: [u8],
  eraser: [u8],
  left: [u8],
  locator: Locator,
) {
  require written.size == block.size, unsure.size == block.size
  require are_syndromes_of(syndromes, errors_in(block, written))
  require is_eraser(eraser, left, syndromes, unsure)
  require 2 * wrong_count(block, unsure, written) <= left.size
  require locator.coefficients.size == left.size + 1
  require follows(left, locator.coefficients, locator.error_count, left.size)
  require needs_errors(left, locator.error_count)
  claim locator.error_count <= wrong_count(block, unsure, written)
  claim locates_wrong(locator.coefficients[..locator.error_count + 1], block, unsure, written)

  // The eraser clears the errors in the unsure codewords, and only scales the others.
  errors = errors_in(block, written)
  sure_errors = scaled(errors, eraser)
  scaling_clears_roots(errors, eraser)
  wrong_count_is_weight(block, unsure, written, sure_errors)
  prove every i in 0..left.size { left[i] == syndrome(sure_errors, i) } by {
    recurrence_scales(errors, syndromes, eraser, eraser.size, i)
  }

  long_run_locates(sure_errors, left, locator.coefficients, locator.error_count, left.size)
}

proof fn roots_lead_to_original(
  written: [u8],
  block: [u8],
  unsure: [Bool],
  syndromes: [u8],
  wrong_roots: [u8],
  polynomial: [u8],
) {
  require locates_wrong(wrong_roots, block, unsure, written)
  require are_syndromes_of(syndromes, errors_in(block, written))
  require adds_roots(polynomial, wrong_roots, unsure, unsure.size)
  require 1 <= polynomial.size <= syndromes.size + 1, polynomial[0] == 1
  require polynomial.size <= unsure_count(unsure) + wrong_count(block, unsure, written) + 1
  claim leads_to(written, block, polynomial, syndromes)

  errors = errors_in(block, written)
  suspects = range_list(0, block.size).map(at => if unsure[at] { u8(1) } else { errors[at] })
  sure_errors = range_list(0, block.size).map(at => if unsure[at] { u8(0) } else { errors[at] })
  wrong_count_is_weight(block, unsure, written, sure_errors)
  weights_add(suspects, unsure, sure_errors)
  prove every at in 0..block.size {
    forney(position_of(block.size, at), polynomial, syndromes) == errors[at]
  } by {
    forney_finds_error(errors, suspects, syndromes, polynomial, at)
  }
}
