// Finds a struck word that the grammar doesn't make. That's likely a typing slip, which would leave
// the word that was meant in the lexicon.
import ./branches { WordGraph }
import ./grammar { Grammar }
import ./rewriting
import ./selection { Selection }
import ./words

// The words may all turn up early, so a search isn't called slow until it has made this many forms.
const quiet_forms = 1_000_000

type AllFound {}

// Returns those of the words that no way makes. Whether they're struck makes no difference.
pub fn unmade(language: Grammar, take sought: Set<List<u8>>, graph_work: Int) -> Set<List<u8>> {
  if sought.is_empty() { return sought }

  if rewriting.graph_of_words(language, graph_work) is some(paths) {
    sorted = sought.keys().sorted()
    counts = WordGraph.new(paths, language.alphabet.size()).counts(sorted)
    for at, word in sorted {
      if counts[at] > 0 { sought.swap_remove(word) }
    }
  } else {
    words.each_word(
      language,
      Selection {},
      words.forms_in_batch,
      (_, word) => if sought.swap_remove(word) and sought.is_empty() { fail AllFound {} },
      quiet_forms,
    ) catch AllFound(_) {}
  }

  sought
}
