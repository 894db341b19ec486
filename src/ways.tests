import random
import ./grammar { Grammar }
import ./helpers { kept_words, random_grammar, random_selection, sorted_words, with_struck }

test "with a graph or without, words get their ways in turn, however few are held" (seed: u16) {
  var rng = random.new(seed)
  plain = random_grammar(edit rng)
  selected = if rng.below(2) == 0 { Selection {} } else { random_selection(edit rng) }
  all = sorted_words(plain)
  var pool: List<List<u8>?> = [none, List<u8>()]
  for _ in 0..4 { pool.push(all[rng.below(all.size)]) }
  asked = List.filled_by(rng.below(10), _ => copy pool[rng.below(pool.size)])

  for language in [copy plain, with_struck(edit rng, plain)] {
    expect_ways(edit rng, language, selected, asked)
  }
}

fn expect_ways(edit rng: random.Rng, language: Grammar, selected: Selection, asked: [List<u8>?]) {
  kept = kept_words(language, selected).filter(way => not language.struck.has(way.1))
  var expected = List<Found>()
  for index, word in asked {
    for (number, made) in kept {
      if word == made { expected.push(:way(index, number)) }
    }

    expected.push(:end(index))
  }

  for graph_work in [0, 1_000_000] {
    var ways = Ways.new(Maker.new(language, graph_work), selected)
    expect ways.makes_every_form() == (graph_work == 0)
    var found = List<Found>()
    ways.find(asked, [0, 3, 10, 1000][rng.below(4)], next => found.push(next))
    expect found == expected
  }
}
