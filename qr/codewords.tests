test "blocks take turns, with all the data before any parity" {
  data = List.filled_by(26, at => u8(at))
  codewords = with_parity(data, Layout { version: 3, level: :high })
  first_parity = reed_solomon.parity_of(data[..13], 22)
  second_parity = reed_solomon.parity_of(data[13..], 22)

  expect codewords.size == 70
  expect codewords[..4] == [0, 13, 1, 14]
  expect codewords[24..28] == [12, 25, first_parity[0], second_parity[0]]
  expect codewords[68..] == [first_parity[21], second_parity[21]]
}

test "each block has its own capacity" {
  layout = Layout { version: 4, level: :high }
  data = List.filled_by(36, at => u8(at))
  written = with_parity(data, layout)

  sure = List.filled(100, false)
  var received = copy written
  for at in 0..32 { received[at] ^= 0x55 }
  repaired = repair(received, sure, layout) else panic("each block has eight wrong codewords")
  expect repaired.data() == data and repaired.codewords() == written

  received = copy written
  for at in 0..9 { received[4 * at + 3] ^= 0x55 }
  expect repair(received, sure, layout) is none
}

test "an unsure codeword uses the capacity of its own block" {
  layout = Layout { version: 4, level: :high }
  written = with_parity(List.filled_by(36, at => u8(at)), layout)
  block = each(0..4)

  // One block has 13 unsure codewords, and each of the others has eight wrong ones.
  var unsure = List.filled_by(100, at => at % 4 == block and at < 52)
  received = List.filled_by(100, at => written[at] ^ if unsure[at] or at < 32 { 0x55 } else { 0 })
  expect repair(received, unsure, layout)?.codewords() == written

  // This codeword is right, and the parity could repair it if it weren't.
  unsure[52 + block] = true
  expect repair(received, unsure, layout) is none
}
