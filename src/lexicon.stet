// Counts a grammar's words in a trie, and writes them out.
//
// The whole trie is seldom needed at once. Each small branch of it is built when its turn comes,
// listed or counted, and dropped. Only a grammar that has no small graph gets a whole trie.
part counting, listing

import parallel
import ./alphabet { Alphabet }
import ./branches { Branch, WordGraph }
import ./leaf { Totals }
import ./maker { Maker }
import ./selection { Selection }
import ./sieve
import ./speller { Page, Speller }
import ./struck { Struck }
import ./tags { Tags }
import ./trie { LeafLimit, Memory, Section, Trie }

// These only change how the work is done. Tests make them small.
pub data Limits {
  leaf: LeafLimit,
  branch: Int = 4096,  // the paths that go into one trie
  job: Int = 8192,     // the paths that a core takes at a time
}

type Source = graph(WordGraph) | whole(Trie)

pub type Lexicon {
  alphabet: Alphabet,
  speller: Speller,
  limits: Limits,
  source: Source,
  struck: Struck,   // It's empty for a whole trie, which is never given a struck word.
  form_count: Int,  // the forms that the source has
}

pub fn Lexicon.new(
  edit maker: Maker,
  limits: Limits,
  selected: Selection = Selection {},
) -> Lexicon {
  (source, form_count) = make_source(edit maker, limits, selected)
  grammar = maker.language
  in_graph = if source is :graph(forms) {
    Struck.new(grammar.struck, forms)
  } else {
    Struck.empty()
  }

  Lexicon {
    alphabet: grammar.alphabet,
    speller: Speller.new(grammar.alphabet),
    limits,
    source,
    struck: in_graph,
    form_count,
  }
}

// Returns it with the number of ways that it has.
fn make_source(edit maker: Maker, limits: Limits, selected: Selection) -> (Source, Int) {
  tagged = Tags.new(maker.language, selected)
  paths = maker.take_graph(tagged)
  grammar = maker.language
  letter_count = grammar.alphabet.size()
  all = paths else {
    var whole = Trie.new(letter_count, limits.leaf), added = 0, left_out = 0
    maker.each_word(selected, (_, word) => {
      if grammar.strikes(word) {
        left_out += 1
      } else {
        whole.add(word)
        added += 1
      }
    })

    if selected.is_everything() { check_forms(added + left_out, grammar.form_count()) }
    return (:whole(whole), added)
  }

  if selected.is_everything() {
    forms = WordGraph.new(all, letter_count)
    check_forms(forms.path_count(), grammar.form_count())
    return (:graph(forms), grammar.form_count())
  }

  check_forms(all.path_counts()[all.start], grammar.form_count())
  kept = sieve.kept_paths(all, tagged) else return (:whole(Trie.new(letter_count, limits.leaf)), 0)
  (:graph(WordGraph.new(kept, letter_count)), kept.path_counts()[kept.start])
}

// Stops the program if a form was lost or counted twice, which only a bug can cause.
fn check_forms(counted: i128, made: i128) {
  if counted != made { panic("the counts don't add up to the grammar's forms") }
}

// Returns how many forms a branch has to list, without building its trie.
fn Lexicon.forms_in(self, branch: Branch) -> Int {
  all = if branch.prefix.is_empty() { @form_count } else { @graph().forms(branch) }
  all - @struck.within(branch).sum(entry => entry.count)
}

fn Lexicon.graph(self) -> read WordGraph {
  :graph(forms) = @source else panic("a branch comes from a graph")
  forms
}

fn Lexicon.whole(self) -> read Trie {
  :whole(whole) = @source else panic("a section comes from a whole trie")
  whole
}

// Builds each small branch of this one in turn, and visits its prefix and the trie of what follows.
// A branch with a struck word is divided until that word is a part by itself, which is passed over.
// Returns how many branches it had to divide.
inline fn Lexicon.each_trie(self, branch: Branch, visit: fn([u8], Trie)) -> ignorable Int {
  forms = @graph()
  forms.each_part(
    branch,
    part => if @struck.within(part).is_empty() {
      forms.is_small(part, @limits.branch)
    } else {
      part.is_only_prefix()
    },
    part => if @struck.within(part).is_empty() {
      var endings = Trie.new(@alphabet.size(), @limits.leaf)
      forms.stream(part, edit endings)
      visit(part.prefix, endings)
    },
  )
}
