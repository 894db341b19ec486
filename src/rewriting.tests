import random
import ./helpers { random_grammar, sorted_paths, sorted_words }
import ./selection { Selection }

fn expect_same_words(language: Grammar) {
  words = graph_of_words(language, 1_000_000) else panic("the grammar is small")
  expect sorted_paths(words) == sorted_words(language)
}

test "its paths are the words that come from changing each form" (seed: u16) {
  var rng = random.new(seed)
  for _ in 0..3 { expect_same_words(random_grammar(edit rng)) }
}

test "so they are where matches overlap, or touch the word's edges" {
  change = each(
    "aa -> b",
    "aba -> 0",
    "a -> b / a _",
    "a -> b / _ a",
    "aa -> b / a _ a",
    "<x> <x> -> a / _ <x> b",
    "0 -> b / a _",
    "0 -> b / _ aa",
    "0 -> ab / # _",
    "0 -> ab / _ #",
    "a -> 0 / # <x> _ <x> <x> #",
  )
  forms = "letters a b\n<x> = a | b\nwords <x>? <x>? <x> <x> <x> <x> | 0"
  expect_same_words(grammar.parse("{forms}\nchange {change}"))
}

test "letters that meet are read as their spelling is" {
  letters = each("s h sh a", "a ab bc c", "n g ngg gn", "aaa a aa b", "á é e áe", "ab cd bcd a")
  choices = letters.replace(" ", " | ")
  expect_same_words(grammar.parse("letters {letters}\n<x> = {choices}\nwords <x>? <x>+<x> <x> <x>"))
}

test "it gives up on a change that has to hold back whole forms" {
  source = "letters a b c\n<x> = a | b | c\nwords" + " <x>".repeat(12)
  expect graph_of_words(grammar.parse(source + "\nchange <x> -> 0 / _ <x> #"), 5000) is not none

  far = grammar.parse(source + "\nchange <x> -> 0 / _" + " <x>".repeat(11))
  expect graph_of_words(far, 5000) is none
}

test "a grammar has a graph with tags just if it has one without" {
  language = grammar.parse(
    "letters a b\n<x> = a | b\n<y> = a #G | b\n<long> = <x> <x> <x>\nwords <long> <x> | <long> <y>"
  )
  tagged = Tags.new(language, Selection { wanted: ["G"] })
  expect graph_of_words(language, 0) is none and graph_of_words(language, 500) is not none
  for max_work in 0..500 {
    expect (graph_of_words(language, max_work, tagged) is none)
      == (graph_of_words(language, max_work) is none)
  }
}
