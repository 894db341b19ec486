// Numbers that take a byte for every seven bits, lowest first, so that a short length or a small
// count costs one byte. Unlike std's leb128, this writes in place, in the middle of a list.

pub type Natural = Int where it >= 0

const more = 0x80  // This bit is set in every byte but the last.

pub spec fn bytes_of(number: Int) -> [u8] {
  decreases max(number, 0)
  claim result.size >= 1

  if number < more {
    [u8(max(number, 0))]
  } else {
    [u8(number % more + more)] + bytes_of(number / more)
  }
}

// Returns how many bytes `write` takes for the number.
pub inline fn size_of(number: Natural) -> Int {
  claim result == bytes_of(number).size

  if number < more { 1 } else { (number.bit_width() + 6) / 7 }
}

// Writes the number at `at`, and moves `at` past it.
pub inline fn write(edit bytes: [u8], edit at: Int, number: Natural) {
  spec from = old at
  claim 0 <= from, at == from + bytes_of(number).size, at <= bytes.size
  claim bytes == (old bytes)[..from] + bytes_of(number) + (old bytes)[at..]

  var rest = number
  while rest >= more {
    invariant from <= at, at == from or (0 <= from and at <= bytes.size), rest >= 0

    bytes[at] = u8(rest % more + more)
    at += 1
    rest /= more
  }

  bytes[at] = u8(rest)
  at += 1
}

// Reads the number that `write` put at `at`, and moves `at` past it.
pub inline fn read(bytes: [u8], edit at: Int, written: ProofOnly<Natural>) -> Natural {
  proved require appears_at(bytes, bytes_of(written), at)
  claim result == written, at == old at + bytes_of(written).size

  var number = Int(bytes[at])
  at += 1
  if number < more { return number }

  number -= more
  var shift = 7
  spec var rest = written / more
  loop {
    invariant shift >= 7, rest >= 0, written == number + rest * (1 << shift)
    invariant appears_at(bytes, bytes_of(rest), at)
    invariant at + bytes_of(rest).size == old at + bytes_of(written).size

    byte = Int(bytes[at])
    at += 1
    number += (byte % more) << shift
    if byte < more { return number }
    shift += 7
    spec rest = rest / more
  }
}
