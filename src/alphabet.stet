// A language's letters, in its own order. A letter may be spelled with several characters, as "ch"
// is. Everywhere else a word is a byte for each letter, so that bytes sort as the letters do.

// The bytes above this are left for the marks that spelling changes can see.
pub const max_letters = 250

pub type Alphabet {
  pub readonly spellings: List<Text>,
  // For each first byte, the letters whose spellings begin with it, longest first.
  by_first_byte: List<List<u8>>,
  // For each pair of letters, whether a longer letter might be read where the pair begins.
  may_merge: List<Bool>,
}

// The spellings have to be different from each other.
pub fn Alphabet.new(take spellings: List<Text>) -> Alphabet {
  require spellings.size <= max_letters, spellings.all(spelling => not spelling.is_empty())

  var by_first_byte = List.filled(256, List<u8>())
  for letter, spelling in spellings { by_first_byte[spelling[0]].push(u8(letter)) }
  for edit letters in by_first_byte { letters.sort_by(letter => -spellings[letter].size) }

  var may_merge = List.filled(256 * 256, false)
  for first, spelling in spellings {
    for longer in spellings {
      rest = longer.strip_prefix(spelling) else continue
      if rest.is_empty() { continue }
      for second, next in spellings {
        if rest.starts_with(next) or next.starts_with(rest) {
          may_merge[pair(u8(first), u8(second))] = true
        }
      }
    }
  }

  Alphabet { spellings, by_first_byte, may_merge }
}

pub fn Alphabet.size(self) -> Size { @spellings.size }

// Appends the word's spelling.
pub inline fn Alphabet.spell(self, word: [u8], edit text: List<u8>) {
  for letter in word { text.extend(@spellings[letter]) }
}

// Returns the letters of a spelling, or none if it isn't made of letters. At each point it takes
// the longest letter that leaves the rest readable.
pub fn Alphabet.read(self, text: [u8]) -> List<u8>? {
  // Working back from the end, this is the first letter of what's left at each byte.
  var first_letter = List<u8?>.filled(text.size, none)
  for at in reverse 0..text.size {
    for letter in @by_first_byte[text[at]] {
      end = at + @spellings[letter].size
      if not text[at..].starts_with(@spellings[letter]) { continue }
      if end == text.size or first_letter[end] is not none {
        first_letter[at] = letter
        break
      }
    }
  }

  var word = List<u8>(), at = 0
  while at < text.size {
    letter = try first_letter[at]
    word.push(letter)
    at += @spellings[letter].size
  }

  word
}

// Makes the word's letters those that its spelling is read as, so that words which look the same
// are the same. If "sh" is a letter, an "s" that has met an "h" becomes it.
pub fn Alphabet.merge_letters(self, edit word: List<u8>) {
  var is_in_doubt = false
  for at in 1..word.size { is_in_doubt |= @may_merge[pair(word[at - 1], word[at])] }
  if not is_in_doubt { return }

  var text = List<u8>()
  @spell(word, edit text)
  word = @read(text) else panic("a spelling that was made of letters can be read")
}

// Whether some letter's spelling could begin in that of `word`, and go on into the `next` letter's.
// If that's none, it may be any letter.
pub fn Alphabet.may_span(self, word: [u8], next: u8?) -> Bool {
  var text = List<u8>()
  @spell(word, edit text)
  after = if next is some(letter) { @spellings[letter][..] } else { "" }
  for at, byte in text {
    for letter in @by_first_byte[byte] {
      rest = @spellings[letter].bytes.strip_prefix(text[at..]) else continue
      if not rest.is_empty() and (rest.starts_with(after) or after.bytes.starts_with(rest)) {
        return true
      }
    }
  }

  false
}

inline fn pair(first: u8, second: u8) -> Int { Int(first) * 256 + second }
