import random
import ./grammar { Grammar }
import ./helpers { Tally, listing, random_grammar, small_graph, sort_and_tally, sorted_words }

fn word_graph(language: Grammar) -> WordGraph {
  WordGraph.new(small_graph(language), language.alphabet.size())
}

fn WordGraph.tally(self, branch: Branch, max_paths: Int) -> Tally {
  if not @is_small(branch, max_paths) {
    return @divide(branch).flat_map(child => @tally(child, max_paths))
  }

  var words = Trie.new(@packing.letter_count, 20)
  @stream(branch, edit words)
  found = listing(words).map(((ending, count)) => (branch.prefix + ending, count))
  expect found.size <= @paths(branch) <= @forms(branch)
  expect @forms(branch) == found.sum(entry => entry.1)
  found
}

test "a branch has the words with its prefix, however far it's divided" (seed: u16) {
  var rng = random.new(seed)
  language = random_grammar(edit rng)
  forms = word_graph(language)
  all = sort_and_tally(sorted_words(language))
  expect forms.tally(forms.branch([]), [1, 10, 1000][rng.below(3)]) == all

  for _ in 0..10 {
    start = all[rng.below(all.size)].0.first_items(rng.below(8))
    prefix = start + List.filled(rng.below(2), u8(rng.below(5)))
    expect forms.tally(forms.branch(prefix), 1 + rng.below(30))
      == all.filter(entry => entry.0.starts_with(prefix))
  }
}

test "branches that are found together, in any order and with repeats, have their words" (
  seed: u16,
) {
  var rng = random.new(seed)
  language = random_grammar(edit rng)
  forms = word_graph(language)
  all = sort_and_tally(sorted_words(language))
  prefixes = List.filled_by([0, 1, 20, prefixes_on_trail + 20][rng.below(4)], _ => {
    start = all[rng.below(all.size)].0.first_items(rng.below(16))
    start + List.filled_by(rng.below(3), _ => u8(rng.below(5)))
  })

  expect forms.branches(prefixes).map(branch => forms.tally(branch, 1000))
    == prefixes.map(prefix => all.filter(entry => entry.0.starts_with(prefix)))
}

test "many ways to the same place are one path" {
  source =
    "letters a b c\n<x> = a | b\nwords" + " <x>".repeat(60) + " c <x>\nchange <x> -> 0 / _ <x>"
  forms = word_graph(grammar.parse(source + "\nchange <x> -> 0 / _ c"))
  expect forms.paths(forms.branch([])) == 2
  expect forms.tally(forms.branch([]), 10) == [([2, 0], 1 << 60), ([2, 1], 1 << 60)]
}

test "a branch whose endings are too long to pack is divided until they fit" {
  forms = word_graph(
    grammar.parse("letters a b\n<x> = a | b\nwords" + " <x>".repeat(10) + " a".repeat(19))
  )
  expect forms.packing.capacity == 28
  expect not forms.is_small(forms.branch([]), 1024) and forms.is_small(forms.branch([0]), 1024)
  expect forms.tally(forms.branch([]), 1024).size == 1024
}

test "labels are searched past the letters that their keys hold" {
  shared = "a".repeat(each(26, 27, 28, 29, 40))
  choices = ["", "a", "ab", "b", "ba", "bb"].map(ending => shared + ending).join(" | ")
  language = grammar.parse("letters a b\nwords {choices}")
  forms = word_graph(language)
  all = sort_and_tally(sorted_words(language))
  for (prefix, _) in all {
    expect forms.tally(forms.branch(prefix), 1) == all.filter(entry => entry.0.starts_with(prefix))
  }
}

test "the check on a division sees a form that's moved, though the sum is the same" {
  forms =
    word_graph(grammar.parse("letters a b c\n<x> = aa | ab | ba | bb\nwords <x> <x> | aa | c"))
  branch = forms.branch([0])
  var children = forms.divide(branch)
  expect children.map(child => (copy child.prefix, child.count)) == [([0, 0], 1), ([0, 1], 0)]
  expect forms.is_division(branch, children)

  match each(0..4) {
    0 => (children[0].count, children[1].count) = (0, 1)
    1 => children[1].prefix = [0, 2]
    2 => children[1] = forms.branch([1, 0])
    else => children.swap(0, 1)
  }

  expect children.sum(child => forms.forms(child)) == forms.forms(branch)
  expect not forms.is_division(branch, children)
}

test "the check on a division sees an edge that's left with its neighbor" {
  forms = word_graph(grammar.parse("letters a b\nwords aa | ab | ba | bb"))
  branch = forms.branch([])
  var children = forms.divide(branch)
  children[0].strands[0].to += 1
  children[1].strands[0].from += 1
  expect not forms.is_division(branch, children)
}
