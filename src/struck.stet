// The struck words that a graph still has. Taking them out of the graph could copy a large node for
// each one, so they're left out branch by branch.
import ./branches { Branch, WordGraph }

pub data Entry { word: List<u8>, count: Int }

// Its entries are sorted by their words.
pub type Struck { entries: List<Entry> }

pub fn Struck.empty() -> Struck { Struck { entries: [] } }

// A word's count is 0 if a selection has already taken it out of the graph.
pub fn Struck.new(words: Set<List<u8>>, forms: WordGraph) -> Struck {
  sorted = words.keys().sorted()
  counts = forms.counts(sorted)
  Struck {
    entries: List.filled_by(sorted.size, at => Entry { word: sorted[at], count: counts[at] }),
  }
}

// Returns those that the branch covers.
pub fn Struck.within(self, branch: Branch) -> [Entry] {
  rest = @entries[@entries.partition_point(entry => entry.word < branch.prefix)..]
  rest[..rest.partition_point(entry => branch.covers(entry.word))]
}
