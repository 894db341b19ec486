import random
import ./helpers { random_grammar, small_graph, sorted_paths, sorted_words, split_all }
import ./selection { Selection }

fn expect_same_words(language: Grammar) {
  for min_saving in [usual_min_saving, split_all] {
    expect sorted_paths(small_graph(language, min_saving: min_saving)) == sorted_words(language)
  }
}

test "a graph's paths are the words that come from changing each form" (seed: u16) {
  var rng = random.new(seed)
  for _ in 0..3 { expect_same_words(random_grammar(edit rng)) }
}

test "a graph has the right words where matches overlap, or touch the word's edges" {
  change = each(
    "aa -> b",
    "aba -> 0",
    "a -> b / a _",
    "a -> b / _ a",
    "aa -> b / a _ a",
    "<x> <x> -> a / _ <x> b",
    "0 -> b / a _",
    "0 -> b / _ aa",
    "0 -> ab / # _",
    "0 -> ab / _ #",
    "a -> 0 / # <x> _ <x> <x> #",
  )
  forms = "letters a b\n<x> = a | b\nwords <x>? <x>? <x> <x> <x> <x> | 0"
  expect_same_words(grammar.parse("{forms}\nchange {change}"))
}

test "letters that meet are read as their spelling is" {
  letters = each("s h sh a", "a ab bc c", "n g ngg gn", "aaa a aa b", "á é e áe", "ab cd bcd a")
  choices = letters.replace(" ", " | ")
  expect_same_words(grammar.parse("letters {letters}\n<x> = {choices}\nwords <x>? <x>+<x> <x> <x>"))
}

test "a change that has to hold back whole forms leaves no graph" {
  source = "letters a b c\n<x> = a | b | c\nwords" + " <x>".repeat(12)
  expect graph_of_words(grammar.parse(source + "\nchange <x> -> 0 / _ <x> #"), 5000) is not none

  far = grammar.parse(source + "\nchange <x> -> 0 / _" + " <x>".repeat(11))
  expect graph_of_words(far, 5000) is none
}

test "a grammar has a graph with tags just if it has one without" {
  language = grammar.parse(
    "letters a b\n<x> = a | b\n<y> = a #G | b\n<long> = <x> <x> <x>\nwords <long> <x> | <long> <y>"
  )
  tagged = Tags.new(language, Selection { wanted: ["G"] })
  expect graph_of_words(language, 0) is none and graph_of_words(language, 500) is not none
  for max_work in 0..500 {
    expect (graph_of_words(language, max_work, tagged) is none)
      == (graph_of_words(language, max_work) is none)
  }
}

// Files the roots under parts, and returns the choices of the outermost. Each of those parts
// extends the one before it on either side, or only renames it, or gathers several.
fn filed(edit rng: random.Rng, roots: [Text], edit parts: Text) -> Text {
  var open = List<Text>()
  reach = [1, 1, 2, 5][rng.below(4)]
  for n, root in roots {
    earlier = open.split_off(open.size - min(open.size, rng.below(reach) + Int(reach == 1)))
    var choices = earlier + [root]
    if rng.below(2) == 0 { choices.reverse() }
    parts += "<r{n}> = {choices.join(" | ")}\n<s{n}> = <r{n}>\n"
    open.push(["<r{n}>", "<s{n}>", "<r{n}> #old", "#new <s{n}>"][rng.below(4)])
  }

  open.join(" | ")
}

test "however roots are filed under parts, the graph is as small as for one list" (seed: u16) {
  var rng = random.new(seed), parts = ""
  roots = List.filled_by([10, 600][rng.below(2)], n => n.to_radix(2, 10).replace("0", "o"))
  choices = filed(edit rng, roots, edit parts)
  rest = "words <root> + <root>\nchange 1 + -> o"
  listed = grammar.parse("letters o 1\n<root> = {roots.join(" | ")}\n{rest}")
  nested = grammar.parse("letters o 1\n{parts}<root> = {choices}\n{rest}")
  expect small_graph(nested).nodes.size == small_graph(listed).nodes.size
}

// Each change looks along a root as far as a seam, and perhaps one letter past it.
fn change_at_seam(edit rng: random.Rng) -> Text {
  before = ["", "<c>"][rng.below(2)]
  after = ["+", "<c> +", "<c> <v> <c> +"][rng.below(3)] + ["", " <v>", " <c>", " t"][rng.below(4)]
  "change {["<v>", "a"][rng.below(2)]} -> {["0", "e", "ia"][rng.below(3)]} / {before} _ {after}\n"
}

test "the graph grows with the roots, and not with their compounds" (seed: u16) {
  var rng = random.new(seed)
  var source = "letters a e i u p t k m n s\n<v> = a | e | i | u\n<c> = p | t | k | m | n | s\n"
  roots = Set.of(List.filled_by(1000, _ => {
    List
      .filled_by(5, at => {
        from = ["ptkmns", "aeiu"][at % 2]
        "{Char(from[rng.below(from.size)])}"
      })
      .join("")
  })).keys()

  way = ["ROOT", "<ROOT>", "<ROOT> +a", "+ ROOT"][rng.below(4)]
  for root in roots { source += "<{root}> = {root} | {root}et\n" }
  source += "<root> = " + roots.map(root => way.replace("ROOT", root)).join(" | ")
  source += "\n<first> = <root> +\n<case> = +a | +ti\nwords <first>? <root> <case>?\n"
  for _ in 0..=rng.below(3) { source += change_at_seam(edit rng) }

  words = graph_of_words(grammar.parse(source), 10_000_000) else panic("a compound has a graph")
  expect words.nodes.sum(node => node.edges.size) < 40 * roots.size
}
