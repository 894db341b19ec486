// The job that `find` and `explain` share: reading what was typed, and having it answered in turn.
import io
import parallel
import unicode
import ./alphabet { Alphabet }
import ./input

// Words or prefixes that are answered together.
pub data Queries {
  typed: List<Text>,
  letters: List<List<u8>?>,  // For each, none if it's misspelled.
  ends_answers: Bool,  // whether a blank line tells another program that an answer is complete
}

pub trait Lookup {
  // Prints the answers in order. A misspelled query gets `report_misspelled` and an empty answer.
  answer(edit self, take asked: Queries) fails io.Error

  // Whether each call of `answer` makes every form, so that it's worth waiting for more queries.
  makes_every_form(self) -> Bool
}

// Standard input couldn't be read. Any other `io.Error` is from the output.
pub data InputError { cause: io.Error }

// With no queries given, it answers each line of standard input, so that one run serves many.
// Returns how many were misspelled.
pub fn answer_all<L: Lookup>(edit lookup: L, alphabet: Alphabet, given: [Text]) -> Int {
  if not given.is_empty() {
    return answer(edit lookup, alphabet, given, ends_answers: false)
  }

  var reader = io.stdin(), misspelled = 0
  while next_lines(edit reader, lookup.makes_every_form()) is some(lines) {
    misspelled += answer(edit lookup, alphabet, lines, ends_answers: true)
  }

  misspelled
}

fn next_lines(edit reader: io.Reader, waits_for_more: Bool) -> List<Text>? {
  {
    if waits_for_more { input.gather(edit reader) }
    input.lines_at_hand(edit reader)
  } catch cause {
    fail InputError { cause }
  }
}

// Returns how many were misspelled.
fn answer<L: Lookup>(
  edit lookup: L,
  alphabet: Alphabet,
  take typed: List<Text>,
  ends_answers: Bool,
) -> Int {
  letters = parallel.map(typed, text => letters_of(alphabet, text))
  misspelled = letters.count(word => word is none)
  lookup.answer(Queries { typed, letters, ends_answers })
  misspelled
}

// Returns none if the text is misspelled, which is to say that it isn't made of the letters.
pub fn letters_of(alphabet: Alphabet, typed: Str) -> List<u8>? { alphabet.read(unicode.nfc(typed)) }

pub fn report_misspelled(typed: Str) {
  io.print_error("lexicon: \"{typed}\" can't be spelled with the letters")
}
