// Counts a grammar's words in a trie, and writes them out.
//
// The whole trie is seldom needed at once. Each small branch of it is built when its turn comes,
// listed or counted, and dropped. Only a grammar that has no small graph gets a whole trie.
part counting, listing

import parallel
import ./alphabet { Alphabet }
import ./branches { Branch, WordGraph }
import ./grammar { Grammar }
import ./graph { Graph }
import ./leaf { Totals }
import ./maker { Maker }
import ./selection { Selection }
import ./sieve
import ./speller { Page, Speller }
import ./struck { Struck }
import ./tags { Tags }
import ./trie { LeafLimit, Memory, Section, Trie }

// These only change how the work is done. Tests make them small.
pub data Limits {
  leaf: LeafLimit,
  branch: Int = 4096,  // the paths that go into one trie
  job: Int = 8192,     // the paths that a core takes at a time
}

// A graph still has the struck words, so they come with it. A whole trie is never given one.
type Source = graph(WordGraph, Struck) | whole(Trie)

pub type Lexicon {
  alphabet: Alphabet,
  speller: Speller,
  limits: Limits,
  source: Source,
  form_count: Int,  // the forms that the source has
}

pub fn Lexicon.new(
  edit maker: Maker,
  limits: Limits,
  selected: Selection = Selection {},
) -> Lexicon {
  language = maker.language
  tagged = Tags.new(language, selected)
  (source, form_count) = match take maker.take_graph(tagged) {
    some(all) => graph_source(language, all, selected, tagged)
    none => whole_source(maker, selected, limits.leaf)
  }

  speller = Speller.new(language.alphabet)
  Lexicon { alphabet: language.alphabet, speller, limits, source, form_count }
}

// Returns the selected ways of a graph that has them all, and how many they are.
fn graph_source(
  language: Grammar,
  take all: Graph,
  selected: Selection,
  tagged: Tags,
) -> (Source, Int) {
  check_forms(all.path_count(), language.form_count())
  kept = if selected.is_everything() { all } else { sieve.kept_paths(all, tagged) }
  form_count = kept.path_count()
  forms = WordGraph.new(kept, language.alphabet.size())
  check_forms(forms.path_count(), form_count)
  struck = Struck.new(language.struck, forms)
  (:graph(forms, struck), form_count)
}

// Returns a trie of the selected ways whose words aren't struck, and how many they are.
fn whole_source(maker: Maker, selected: Selection, leaf: LeafLimit) -> (Source, Int) {
  language = maker.language
  var whole = Trie.new(language.alphabet.size(), leaf), added = 0, left_out = 0
  maker.each_word(selected, (_, word) => {
    if language.strikes(word) {
      left_out += 1
    } else {
      whole.add(word)
      added += 1
    }
  })

  if selected.is_everything() { check_forms(added + left_out, language.form_count()) }
  (:whole(whole), added)
}

// Stops the program if a form was lost or counted twice, which only a bug can cause.
fn check_forms(counted: i128, made: i128) {
  if counted != made { panic("the counts don't add up to the grammar's forms") }
}

// Returns how many forms a branch has to list, without building its trie.
fn Lexicon.forms_in(self, branch: Branch) -> Int {
  all = if branch.prefix.is_empty() { @form_count } else { @graph().forms(branch) }
  all - @struck().within(branch).sum(entry => entry.count)
}

fn Lexicon.graph(self) -> read WordGraph {
  :graph(forms, _) = @source else panic("a branch comes from a graph")
  forms
}

fn Lexicon.struck(self) -> read Struck {
  :graph(_, struck) = @source else panic("a branch comes from a graph")
  struck
}

fn Lexicon.whole(self) -> read Trie {
  :whole(whole) = @source else panic("a section comes from a whole trie")
  whole
}

// Builds each small branch of this one in turn, and visits its prefix and the trie of what follows.
// A branch with a struck word is divided until that word is a branch by itself, which is passed
// over. Returns how many branches it had to divide.
inline fn Lexicon.each_trie(self, branch: Branch, visit: fn([u8], Trie)) -> ignorable Int {
  forms = @graph()
  forms.descend(branch, next => {
    if not @struck().within(next).is_empty() {
      return if next.is_only_prefix() { :done } else { :divide }
    }

    if not forms.is_small(next, @limits.branch) { return :divide }

    var endings = Trie.new(@alphabet.size(), @limits.leaf)
    forms.stream(next, edit endings)
    visit(next.prefix, endings)
    :done
  })
}
