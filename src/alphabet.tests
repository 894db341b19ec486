fn alphabet_of(letters: Str) -> Alphabet { Alphabet.new(letters.words().map(word => "{word}")) }

// Shows where the text is cut into letters.
fn cut_up(letters: Str, text: Str) -> Text? {
  alphabet = alphabet_of(letters)
  word = try alphabet.read(text)
  word.map(letter => copy alphabet.spellings[letter]).join(".")
}

test cut_up {
  "a s h sh", "ashsa"   => "a.sh.s.a"
  "a s h sh", ""        => ""
  "a s h sh", "asx"     => none
  "a ch", "ac"          => none
  "ŋ á n ng", "ángŋn"   => "á.ng.ŋ.n"
  "t ts tsh h", "tshts" => "tsh.ts"
  "a ab bc", "abab"     => "ab.ab"
  "a ab bc", "ababc"    => "ab.a.bc"
}

test "a letter's number is its place in the alphabet" {
  expect alphabet_of("z sh a").read("ashz") == [2, 1, 0]
}

test "every short word is merged into what its spelling is read as" {
  alphabet = alphabet_of(each("s h sh a", "a ab bc c", "n g ngg gn", "aaa a aa b", "á é e áe"))
  for length in 0..=5 {
    for n in 0..1 << (2 * length) {
      var word = List.filled_by(length, i => u8((n >> (2 * i)) % 4))
      var before = List<u8>(), after = List<u8>()
      alphabet.spell(word, edit before)
      alphabet.merge_letters(edit word)
      alphabet.spell(word, edit after)
      expect after == before
      expect alphabet.read(before) == word
    }
  }
}
