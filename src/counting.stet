// Counts a lexicon's words on all cores, which needs no sorting or spelling.
part of lexicon

// A share may have this fraction of a language's paths, so that a huge one doesn't have too many.
const shares_in_language = 16_384

// The totals so far of the prefixes that were asked for, and of their shares. Small ones aren't
// kept, since they're quick to count again and there's no limit to how many might be asked for.
pub type Counted { prefixes: Map<List<u8>, Totals>, shares: Map<List<u8>, Totals> }

pub fn Counted.new() -> Counted { Counted { prefixes: Map(), shares: Map() } }

fn Lexicon.is_worth_keeping(self, totals: Totals) -> Bool { totals.words > @limits.job / 16 }

// Counts the words that begin with each prefix.
pub fn Lexicon.totals(self, prefixes: [List<u8>], edit counted: Counted) -> List<Totals> {
  new = Set.of(prefixes).keys().into_filtered(prefix => not counted.prefixes.has(prefix))
  answers = match @source {
    :graph(_, _) => @totals_by_shares(new, edit counted)
    :whole(_) => parallel.map(new, prefix => @totals_of_whole(prefix))
  }

  var answer_for = Map<List<u8>, Totals>()
  for index, prefix in take new {
    if @is_worth_keeping(answers[index]) { counted.prefixes[prefix] = answers[index] }
    answer_for[prefix] = answers[index]
  }

  prefixes.map(prefix => {
    answer_for.get(prefix) else counted.prefixes.get(prefix) else panic("each prefix was answered")
  })
}

// A branch is divided into shares, each of which one core counts. Where it's divided doesn't depend
// on the prefix that was asked for, so a long prefix has some of the same shares as a short one.
fn Lexicon.shares(self, branch: Branch) -> (List<Branch>, Int) {
  forms = @graph()
  max_paths = max(@limits.job, forms.path_count() / shares_in_language)
  var shares = List<Branch>()
  divided = forms.descend(branch, next => {
    if forms.paths(next) > max_paths { return :divide }
    shares.push(next)
    :done
  })

  (shares, divided)
}

fn Lexicon.totals_by_shares(self, prefixes: [List<u8>], edit counted: Counted) -> List<Totals> {
  asked = @graph().branches(prefixes)
  shares_of = parallel.map(asked, branch => @shares(branch).0)
  var new = List<read Branch>(), place_of = Map<List<u8>, Int>()
  for shares in shares_of {
    for share in shares {
      if counted.shares.has(share.prefix) { continue }
      if place_of.get_or_insert(share.prefix, new.size) == new.size { new.push(share) }
    }
  }

  found = parallel.map(new, share => {
    var totals = Totals {}
    @each_trie(share, (_, endings) => totals.add(endings.totals([])))
    totals
  })

  for place, share in new {
    if @is_worth_keeping(found[place]) { counted.shares[share.prefix] = found[place] }
  }

  List.filled_by(asked.size, index => {
    var totals = Totals {}
    for share in shares_of[index] {
      totals.add(
        if place_of.get(share.prefix) is some(place) {
          found[place]
        } else {
          counted.shares.get(share.prefix) else panic("a share that isn't new was counted before")
        }
      )
    }

    check_forms(totals.forms, @forms_in(asked[index]))
    totals
  })
}

fn Lexicon.totals_of_whole(self, prefix: [u8]) -> Totals {
  totals = @whole().totals(prefix)
  if prefix.is_empty() { check_forms(totals.forms, @form_count) }
  totals
}

// Returns the words, and what the trie takes if its branches are added together.
pub program_only fn Lexicon.stats(self) -> (Totals, Memory) {
  if @source is :whole(whole) { return (@totals_of_whole([]), whole.memory()) }

  root = @graph().branch([])
  (shares, divided) = @shares(root)
  var totals = Totals {}, memory = Memory { nodes: divided }
  for (more, bytes) in parallel.map(shares, share => @survey(share)) {
    totals.add(more)
    memory.add(bytes)
  }

  check_forms(totals.forms, @forms_in(root))
  (totals, memory)
}

program_only fn Lexicon.survey(self, share: Branch) -> (Totals, Memory) {
  var totals = Totals {}, memory = Memory {}
  divided = @each_trie(share, (_, endings) => {
    totals.add(endings.totals([]))
    memory.add(endings.memory())
  })

  memory.nodes += divided
  (totals, memory)
}
