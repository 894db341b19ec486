// A sublist is a part that the words only reach as a whole choice of one other part, so its own
// choices could as well be written there. A graph gives such a choice no edge of its own.
import ./grammar { Grammar, Item }

// For each part that's a sublist, `owners` has that other part.
pub type Sublists { owners: List<Int?> }

pub fn Sublists.new(language: Grammar) -> Sublists {
  var uses = List.filled(language.parts.size, 0)
  var owners = List<Int?>.filled(language.parts.size, none)
  for number, part in reverse language.parts {
    if number != language.words and uses[number] == 0 { continue }
    for choice in part.choices {
      for item in choice {
        :part(inner) = item else continue
        uses[inner] += 1
        owners[inner] = if uses[inner] == 1 and choice.size == 1 { number } else { none }
      }
    }
  }

  Sublists { owners }
}

// Returns the sublist that this choice of the part is, if it is one.
pub inline fn Sublists.named_by(self, part: Int, choice: [Item]) -> Int? {
  if choice is [:part(inner)] and @owners[inner] == part { inner } else { none }
}
