// The struck words that a graph still has. Taking them out of the graph could copy a large node for
// each one, so they're left out branch by branch.
import ./branches { Branch, WordGraph }

pub data Entry { word: List<u8>, count: Int }

pub type Struck { entries: List<Entry> }
  claim every j in 0..@entries.size {
    every i in 0..j { @entries[i].word <= @entries[j].word }
  }

// A word's count is 0 if a selection has already taken it out of the graph.
pub fn Struck.new(words: Set<List<u8>>, forms: WordGraph) -> Struck {
  claim every word: List<u8> {
    words.has(word) == result.entries.any(entry => entry.word == word)
  }

  sorted = words.keys().sorted()
  counts = forms.counts(sorted)
  Struck {
    entries: List.filled_by(sorted.size, at => Entry { word: sorted[at], count: counts[at] }),
  }
}

// Returns those that the branch covers.
pub fn Struck.within(self, branch: Branch) -> [Entry] {
  // No struck word is overlooked, and no other word is taken for a struck one.
  claim every entry in @entries {
    if entry.word == branch.prefix
        or (not branch.is_only_prefix() and entry.word.starts_with(branch.prefix)) {
      result.has(entry)
    }
  }

  claim every entry in result {
    @entries.has(entry)
      and entry.word.starts_with(branch.prefix)
      and (entry.word == branch.prefix or not branch.is_only_prefix())
  }

  rest = @entries[@entries.partition_point(entry => entry.word < branch.prefix)..]
  rest[..rest.partition_point(entry => branch.covers(entry.word))]
}
