// Numbers that take a byte for every seven bits, lowest first, so that a short length or a small
// count costs one byte. Unlike std's leb128, this writes in place, in the middle of a list.

pub type Natural = Int where it >= 0

const more = 0x80  // This bit is set in every byte but the last.

// Returns how many bytes `write` takes for the number.
pub inline fn size_of(number: Natural) -> Int {
  if number < more { 1 } else { (number.bit_width() + 6) / 7 }
}

// Writes the number at `at`, and moves `at` past it.
pub inline fn write(edit bytes: [u8], edit at: Int, number: Natural) {
  var rest = number
  while rest >= more {
    bytes[at] = u8(rest % more + more)
    at += 1
    rest /= more
  }

  bytes[at] = u8(rest)
  at += 1
}

// Reads the number that `write` put at `at`, and moves `at` past it.
pub inline fn read(bytes: [u8], edit at: Int) -> Natural {
  var number = Int(bytes[at])
  at += 1
  if number < more { return number }

  number -= more
  var shift = 7
  loop {
    byte = Int(bytes[at])
    at += 1
    number += (byte % more) << shift
    if byte < more { return number }
    shift += 7
  }
}
