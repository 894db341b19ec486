import random
import ./grammar { Grammar }
import ./helpers { kept_words, random_grammar, random_selection, sorted_words }
import ./rewriting
import ./selection { Selection }

fn routes_of(language: Grammar, selected: Selection) -> Routes {
  tagged = Tags.new(language, selected)
  words = rewriting.graph_of_words(language, 1_000_000, tagged) else panic("the graph is small")
  Routes.new(words, tagged)
}

fn Routes.numbers(self, word: [u8]) -> List<Int> {
  var found = List<Int>()
  @each_path(word, number => found.push(number))
  found
}

test "a word's paths have the numbers of the ways that make it, in order" (seed: u16) {
  var rng = random.new(seed)
  language = random_grammar(edit rng)
  all = sorted_words(language)
  for selected in [Selection {}, random_selection(edit rng)] {
    routes = routes_of(language, selected)
    kept = kept_words(language, selected)
    for _ in 0..20 {
      word = all[rng.below(all.size)].last_items([0, 2, 1000, 1000][rng.below(4)])
      expect routes.numbers(word) == kept.filter(way => way.1 == word).map(way => way.0)
    }
  }
}

test "it doesn't go through the ways that aren't kept, or that end differently" {
  language = grammar.parse(
    "letters a b c\n<x> = a #A | a\n<y> = b #B | b #C | c #B #C\nwords" + " <x>".repeat(60) + " <y>"
  )
  word = List.filled(60, u8(0)) + [1]
  expect routes_of(language, Selection {}).numbers(word[each(0, 1)..60]) == []
  expect routes_of(language, Selection { wanted: ["A", "B", "C"] }).numbers(word) == []
  expect routes_of(language, Selection { wanted: ["C"], unwanted: ["A"] }).numbers(word)
    == [language.form_count() - 2]
}
