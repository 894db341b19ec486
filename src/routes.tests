import random
import sim
import ./expander { Expander }
import ./grammar { Grammar, seam }
import ./helpers {
  kept_words, nested_grammar, random_grammar, random_selection, small_graph, sorted_words,
  split_all,
}
import ./rewriting
import ./selection { Selection }

fn routes_of(
  language: Grammar,
  selected: Selection,
  min_saving: Int = rewriting.usual_min_saving,
) -> Routes {
  tagged = Tags.new(language, selected)
  Routes.new(small_graph(language, tagged, min_saving), tagged)
}

fn Routes.numbers(edit self, word: [u8]) -> List<Int> {
  var found = List<Int>()
  @each_path(word, number => found.push(number))
  found
}

fn numbers(language: Grammar, selected: Selection, word: [u8]) -> List<Int> {
  var routes = routes_of(language, selected)
  routes.numbers(word)
}

fn expect_ways_numbers(edit rng: random.Rng, language: Grammar) {
  all = sorted_words(language)
  for selected in [Selection {}, random_selection(edit rng)] {
    var routes = routes_of(language, selected), split = routes_of(language, selected, split_all)
    kept = kept_words(language, selected)
    for _ in 0..20 {
      word = all[rng.below(all.size)].last_items([0, 2, 1000, 1000][rng.below(4)])
      expected = kept.filter(way => way.1 == word).map(way => way.0)
      expect routes.numbers(word) == expected and split.numbers(word) == expected
    }
  }
}

test "a word's paths have the numbers of the ways that make it, in order" (seed: u16) {
  var rng = random.new(seed)
  for language in [random_grammar(edit rng), nested_grammar(edit rng)] {
    expect_ways_numbers(edit rng, language)
  }
}

test "a word's search doesn't go through the ways that aren't kept, or that end differently" {
  language = grammar.parse(
    "letters a b c\n<x> = a #A | a\n<y> = b #B | b #C | c #B #C\nwords" + " <x>".repeat(60) + " <y>"
  )
  word = List.filled(60, u8(0)) + [1]
  expect numbers(language, Selection {}, word[each(0, 1)..60]) == []
  expect numbers(language, Selection { wanted: ["A", "B", "C"] }, word) == []
  expect numbers(language, Selection { wanted: ["C"], unwanted: ["A"] }, word)
    == [language.form_count() - 2]
}

test "a word's search doesn't go through the stems, however they're written" {
  way = each("STEM", "<STEM>", "<x>? STEM", "a <x> STEM <x>?", "STEM <STEM>? <x>")
  stems = List.filled_by(2000, n => "{10_000 + 7 * n}".replace("0", "o"))
  language = grammar.parse(
    "letters a b o 1 2 3 4 5 6 7 8 9\n<x> = a | b\n"
      + stems.map(stem => "<{stem}> = {stem}\n").join("")
      + "words "
      + stems.map(stem => way.replace("STEM", stem)).join(" | ")
  )
  var routes = routes_of(language, Selection {})
  all = sorted_words(language)

  // The first searches split the leaves that they come to, for the later ones too.
  expect sim.bytes_allocated(() => for word in all { _ = routes.numbers(word) }) < 8000 * all.size
  for word in all.first_items(10) {
    expect sim.bytes_allocated(() => _ = routes.numbers(word)) < 8000
  }
}

test "a word's search doesn't go through the roots, whatever each has of its own" (seed: u16) {
  var rng = random.new(seed), source = "letters a b c o 1\n<x> = a | b\n<y> = +c | +ca\n"
  stems = ["ROOT", "ROOT c", "ROOT ab", "b ROOT", "ROOT <x>", "ROOT 1 ROOT"]
  chosen = List.filled_by(1 + rng.below(4), _ => stems[rng.below(stems.size)])
  shape = ["", "<x>?", "c"][rng.below(3)]
    + " <stemROOT> "
    + ["", "<y>?", "<x> <y>?"][rng.below(3)]
    + [" <endingROOT>", " <endingROOT>?"][rng.below(2)]

  roots = List.filled_by(500, n => n.to_radix(2, 9).replace("0", "o"))
  for root in roots {
    source += "<stem{root}> = {chosen.join(" | ").replace("ROOT", root)}\n"
    source += "<ending{root}> = +a | +b | +{root}\n"
  }

  choices = roots.map(root => shape.replace("ROOT", root))
  language = grammar.parse(source + "words " + choices.join(" | "))
  expander = Expander.new(language, _ => false)
  var asked = List<List<u8>>()
  for _ in 0..500 {
    number = rng.below(language.form_count())
    expander.each_way(
      number,
      number + 1,
      (_, way) => asked.push(way.form.filter(symbol => symbol != seam)),
    )
  }

  var routes = routes_of(language, Selection {})
  bytes =
    sim.bytes_allocated(() => for word in asked { expect not routes.numbers(word).is_empty() })
  expect bytes < 16_000 * asked.size
}

test "ways stay in order when a change makes roots with different first letters alike" {
  language =
    grammar.parse("letters a b c\n<x> = ac | bc | c | bc | ac\nwords <x>? <x>\nchange b -> a / c _")
  var routes = routes_of(language, Selection {}, split_all)
  expect routes.numbers([0, 2, 0, 2]) == [5, 6, 8, 9, 25, 26, 28, 29]
}
