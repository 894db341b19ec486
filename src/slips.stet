// Finds a struck word that the grammar doesn't make. That's likely a typing slip, which would leave
// the word that was meant in the lexicon.
import ./branches { WordGraph }
import ./maker { Maker }
import ./selection { Selection }

// The words may all turn up early, so a search isn't called slow until it has made this many forms.
const quiet_forms = 1_000_000

type AllFound {}

// Returns the struck words that no way makes.
pub fn unmade(edit maker: Maker) -> Set<List<u8>> {
  var sought = copy maker.language.struck
  if sought.is_empty() { return sought }

  letter_count = maker.language.alphabet.size()
  if maker.graph() is some(paths) {
    sorted = sought.keys().sorted()
    counts = WordGraph.new(paths, letter_count).counts(sorted)
    for at, word in sorted {
      if counts[at] > 0 { sought.swap_remove(word) }
    }
  } else {
    maker.each_word(
      Selection {},
      (_, word) => if sought.swap_remove(word) and sought.is_empty() { fail AllFound {} },
      quiet_forms,
    ) catch AllFound(_) {}
  }

  sought
}
