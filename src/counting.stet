// Counts a lexicon's words on all cores, which needs no sorting or spelling.
part of lexicon

// A share may have this fraction of a language's paths, so that a huge one doesn't have too many.
const shares_in_language = 16_384

// The totals of the larger shares that have been counted so far, by their prefixes.
pub type Counted { totals: Map<List<u8>, Totals> }

pub fn Counted.new() -> Counted { Counted { totals: Map() } }

// Counts the words that begin with each prefix.
pub fn Lexicon.totals(self, prefixes: [List<u8>], edit counted: Counted) -> List<Totals> {
  different = Set.of(prefixes).keys()
  answers = match @source {
    :graph(_) => @totals_by_shares(different, edit counted)
    :whole(whole) => parallel.map(different, prefix => whole.totals(prefix))
  }

  var answer_for = Map<List<u8>, Totals>()
  for index, prefix in take different { answer_for[prefix] = answers[index] }
  prefixes.map(prefix => answer_for.get(prefix) else panic("each prefix was answered"))
}

// A branch is divided into shares, each of which one core counts. Where it's divided doesn't depend
// on the prefix that was asked for, so a long prefix has some of the same shares as a short one.
fn Lexicon.shares(self, prefix: [u8]) -> (List<Branch>, Int) {
  forms = @graph()
  max_paths = max(@limits.job, forms.path_count() / shares_in_language)
  var shares = List<Branch>()
  divided = forms.each_part(
    forms.branch(prefix),
    part => forms.paths(part) <= max_paths,
    share => { shares.push(share) },
  )

  (shares, divided)
}

fn Lexicon.totals_by_shares(self, prefixes: [List<u8>], edit counted: Counted) -> List<Totals> {
  shares_of = parallel.map(prefixes, prefix => @shares(prefix).0)
  var new = List<read Branch>(), place_of = Map<List<u8>, Int>()
  for shares in shares_of {
    for share in shares {
      if counted.totals.has(share.prefix) { continue }
      if place_of.get_or_insert(share.prefix, new.size) == new.size { new.push(share) }
    }
  }

  found = parallel.map(new, share => {
    var totals = Totals {}
    @each_trie(share, (_, endings) => totals.add(endings.totals([])))
    totals
  })

  // Small shares are quick to count again, and there's no limit to how many might be asked for.
  for place, share in new {
    if @graph().paths(share) > @limits.job / 16 { counted.totals[share.prefix] = found[place] }
  }

  shares_of.map(shares => {
    var totals = Totals {}
    for share in shares {
      totals.add(
        if place_of.get(share.prefix) is some(place) {
          found[place]
        } else {
          counted.totals.get(share.prefix) else panic("a share that isn't new was counted before")
        }
      )
    }

    totals
  })
}

// Returns the words, and what the trie takes if its branches are added together.
pub program_only fn Lexicon.stats(self) -> (Totals, Memory) {
  if @source is :whole(whole) { return (whole.totals([]), whole.memory()) }

  (shares, divided) = @shares([])
  var totals = Totals {}, memory = Memory { nodes: divided }
  for (more, bytes) in parallel.map(shares, share => @survey(share)) {
    totals.add(more)
    memory.add(bytes)
  }

  (totals, memory)
}

program_only fn Lexicon.survey(self, share: Branch) -> (Totals, Memory) {
  var totals = Totals {}, memory = Memory {}
  divided = @each_trie(share, (_, endings) => {
    totals.add(endings.totals([]))
    memory.add(endings.memory())
  })

  memory.nodes += divided
  (totals, memory)
}
