import random

// This is the QR standard's worked example, "01234567" in version 1 at level M.
const example_data: List<u8> = [
  0x10, 0x20, 0x0C, 0x56, 0x61, 0x80, 0xEC, 0x11, 0xEC, 0x11, 0xEC, 0x11, 0xEC, 0x11, 0xEC, 0x11,
]

const example_parity: List<u8> = [0xA5, 0x24, 0xD4, 0xC1, 0xED, 0x36, 0xC7, 0x87, 0x2C, 0x55]

expect parity_of(example_data, 10) == example_parity
expect generator(7) == [1, 127, 122, 154, 164, 11, 68, 117]

type SmallParityCount = Int where 2 <= it <= 28
type DataCount = Int where 1 <= it <= 80

fn random_block(edit rng: random.Rng, data_count: Size, parity_count: ParityCount) -> List<u8> {
  data = List.filled_by(data_count, _ => u8(rng.below(256)))
  data + parity_of(data, parity_count)
}

// Changes exactly `count` of the codewords.
fn damaged(edit rng: random.Rng, block: [u8], count: Size) -> List<u8> {
  var places = List.filled_by(block.size, at => at), result = copy block
  rng.shuffle(edit places)
  for at in places[..count] { result[at] ^= u8(1 + rng.below(255)) }
  result
}

fn repair_sure(block: [u8], parity_count: ParityCount, max_wrong: Size) -> List<u8>? {
  repair(block, List.filled(block.size, false), parity_count, max_wrong)
}

test "every error in one codeword is repaired" {
  block = example_data + example_parity
  for at in 0..block.size {
    for error in 0..256 {
      var received = copy block
      received[at] ^= u8(error)
      expect repair_sure(received, 10, 4) == block
    }
  }
}

test "any damage within the capacity is repaired" (
  data_count: DataCount,
  parity_count: SmallParityCount,
  seed: u64,
) {
  var rng = random.new(seed)
  block = random_block(edit rng, data_count, parity_count)
  for count in 0..=parity_count / 2 {
    expect repair_sure(damaged(edit rng, block, count), parity_count, parity_count / 2) == block
  }
}

// Equal errors make the first syndrome zero, which random ones seldom do.
test "errors that cancel in a syndrome are repaired" {
  block = example_data + example_parity
  for first in 0..block.size {
    for second in 0..first {
      var received = copy block
      received[first] ^= 0xFF
      received[second] ^= 0xFF
      expect repair_sure(received, 10, 4) == block
    }
  }
}

test "the parity that's kept back detects damage just beyond the capacity" (seed: u64) {
  var rng = random.new(seed)
  block = random_block(edit rng, 19, 7)
  for count in 3..=5 {
    expect repair_sure(damaged(edit rng, block, count), 7, 2) is none
  }
}

// With this little parity, heavy damage often looks like light damage to some other block.
test "a repair of noise is a true block within the capacity" (seed: u64) {
  var rng = random.new(seed)
  noise = List.filled_by(max_block_size, _ => u8(rng.below(256)))
  if repair_sure(noise, 4, 2) is some(repaired) {
    expect repaired[251..] == parity_of(repaired[..251], 4)
    expect List.filled_by(noise.size, at => noise[at] != repaired[at]).count(it => it) <= 2
  }
}

// Flags some codewords as unsure, and changes about half of those. Then changes `wrong` others.
fn smudged(edit rng: random.Rng, block: [u8], doubts: Size, wrong: Size) -> (List<u8>, List<Bool>) {
  var places = List.filled_by(block.size, at => at), received = copy block
  rng.shuffle(edit places)
  for at in places[..doubts] { received[at] ^= u8(rng.below(2) * rng.below(256)) }
  for at in places[doubts..doubts + wrong] { received[at] ^= u8(1 + rng.below(255)) }
  (received, List.filled_by(block.size, at => places[..doubts].has(at)))
}

test "an unsure codeword takes one of parity, and a wrong one takes two" (
  data_count: DataCount,
  parity_count: SmallParityCount,
  seed: u64,
) {
  var rng = random.new(seed)
  block = random_block(edit rng, data_count, parity_count)
  for doubts in 0..=parity_count {
    max_wrong = (parity_count - doubts) / 2
    for wrong in [rng.below(max_wrong + 1), max_wrong] {
      (received, unsure) = smudged(edit rng, block, doubts, wrong)
      expect repair(received, unsure, parity_count, max_wrong) == block
    }
  }
}

test "one wrong codeword too many is refused, though the parity could repair it" (seed: u64) {
  var rng = random.new(seed)
  block = random_block(edit rng, 16, 28)
  for doubts in 0..=26 {
    wrong = (28 - doubts) / 2
    (received, unsure) = smudged(edit rng, block, doubts, wrong)
    expect repair(received, unsure, 28, wrong - 1) is none
  }
}
