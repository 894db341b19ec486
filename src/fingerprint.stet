// A summary of some forms, which doesn't depend on their order or on how they're grouped. It's
// almost sure to change if a form is lost, repeated or given other letters.
//
// A form's hash is a pair of numbers, which each letter multiplies by a matrix of its own, from the
// last letter to the first. So a letter can be put before any number of forms in one step. With one
// number, "abx" and "bay" would add up to the same as "aby" and "bax".
import ./packed_table { mix }

// Each is a sum over the forms, and wraps.
pub data Fingerprint { forms: u64 = 0, x: u64 = 0, y: u64 = 0 }

// That of one form with no letters.
pub const empty_form = Fingerprint { forms: 1, x: 1, y: 1 }

// One round of `mix` would leave these evenly spaced.
const factors = List.filled_by(3 * 256, n => mix(mix(u64(n + 1))) | 1)

pub fn Fingerprint.plus(self, other: Fingerprint) -> Fingerprint {
  Fingerprint { forms: @forms +% other.forms, x: @x +% other.x, y: @y +% other.y }
}

pub fn Fingerprint.minus(self, other: Fingerprint) -> Fingerprint {
  Fingerprint { forms: @forms -% other.forms, x: @x -% other.x, y: @y -% other.y }
}

pub fn Fingerprint.times(self, ways: Int) -> Fingerprint {
  Fingerprint { forms: @forms *% u64(ways), x: @x *% u64(ways), y: @y *% u64(ways) }
}

// Returns that of the same forms, with `letters` before each.
pub fn Fingerprint.after(self, letters: [u8]) -> Fingerprint {
  var x = @x, y = @y
  for letter in reverse letters {
    at = 3 * Int(letter)
    x = (x *% factors[at]) +% (y *% factors[at + 1])
    y = y +% (x *% factors[at + 2])
  }

  Fingerprint { forms: @forms, x, y }
}
