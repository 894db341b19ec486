// Refuses a grammar for the mistakes that only show in its finished words.
import unicode
import ./accents
import ./grammar { Grammar }
import ./rewriting
import ./slips
import ./tokens { Mistake }

pub fn check(language: Grammar) {
  // So each word that's named in an `except` is among the struck ones (see
  // `grammar.words_struck_by`).
  claim if succeeds {
    every word in language.excepted { word.letters is not none }
  }

  check_accents(language)
  check_struck(language)
}

fn check_accents(language: Grammar) {
  clash = accents.find_clash(language) else return
  earlier = language.alphabet.spellings[clash.earlier]
  later = language.alphabet.spellings[clash.later]
  fail Mistake {
    line: language.letter_lines[clash.later],
    message: "a word has \"{later}\" after \"{earlier}\", which Unicode writes as "
      + "\"{unicode.nfc(earlier + later)}\"; use one letter for both",
  }
}

fn check_struck(language: Grammar) {
  claim if succeeds {
    every word in language.excepted { word.letters is not none }
  }

  unmade = slips.unmade(language, language.struck, rewriting.usual_work(language))
  for word in language.excepted {
    if word.letters is some(letters) and not unmade.has(letters) { continue }
    problem = if word.letters is none {
      "can't be spelled with the letters"
    } else {
      "can't be struck, as the grammar doesn't make it"
    }

    fail Mistake { line: word.line, message: "\"{word.written}\" {problem}" }
  }
}
