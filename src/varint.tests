fn expect_round_trip(number: Natural) {
  var bytes = [u8(0xff); 12], written = 1, read_to = 1
  write(edit bytes, edit written, number)
  expect written == 1 + size_of(number)
  expect read(bytes, edit read_to, proof_only(number)) == number
  expect read_to == written
}

test "a number reads back as it was written" (number: Natural) { expect_round_trip(number) }

test "the numbers on each side of every power of two read back as they were written" {
  for bit in 0..63 {
    expect_round_trip((1 << bit) - 1)
    expect_round_trip(1 << bit)
  }

  expect_round_trip(Int.max_value())
}
