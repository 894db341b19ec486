import random
import ./helpers { kept_words, random_grammar, random_selection }

test "every word comes once, wherever the batches and the rounds end" {
  form_count = each(1, 23, 24, 25, 47, 48, 49, 100)
  choices = List.filled_by(form_count, n => "a".repeat(n) + "+b").join(" | ")
  language = grammar.parse("letters a b c\nwords {choices}\nchange b -> c")
  var found = List<List<u8>>()
  each_word(language, Selection {}, each(1, 2, 7), (_, word) => found.push(copy word))
  expect found == List.filled_by(form_count, n => List.filled(n, u8(0)) + [2])
}

test "a selection leaves just the ways that it keeps, with their numbers" (seed: u16) {
  var rng = random.new(seed), found = List<(Int, List<u8>)>()
  language = random_grammar(edit rng)
  selected = random_selection(edit rng)
  each_word(language, selected, 1 + rng.below(9), (number, word) => found.push((number, copy word)))
  expect found == kept_words(language, selected)
}
