// Refuses a grammar for the mistakes that only show in its finished words.
import unicode
import ./accents { Clash }
import ./grammar { Grammar }
import ./maker { Maker }
import ./slips
import ./tokens { Mistake }

// Returns the maker of its words, which has any graph that the checks have built.
pub fn check(language: Grammar) -> Maker {
  // So each word that's named in an `except` is among the struck ones.
  claim if succeeds {
    every word in language.excepted { word.letters is not none }
  }

  var maker = Maker.new(language)
  check_accents(language, accents.find_clash(edit maker))
  check_struck(language, slips.unmade(edit maker))
  maker
}

fn check_accents(language: Grammar, found: Clash?) {
  clash = found else return
  earlier = language.alphabet.spellings[clash.earlier]
  later = language.alphabet.spellings[clash.later]
  fail Mistake {
    line: language.letter_lines[clash.later],
    message: "a word has \"{later}\" after \"{earlier}\", which Unicode writes as "
      + "\"{unicode.nfc(earlier + later)}\"; use one letter for both",
  }
}

fn check_struck(language: Grammar, unmade: Set<List<u8>>) {
  claim if succeeds {
    every word in language.excepted { word.letters is not none }
  }

  for word in language.excepted {
    if word.letters is some(letters) and not unmade.has(letters) { continue }
    problem = if word.letters is none {
      "can't be spelled with the letters"
    } else {
      "can't be struck, as the grammar doesn't make it"
    }

    fail Mistake { line: word.line, message: "\"{word.written}\" {problem}" }
  }
}
