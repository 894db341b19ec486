// Random grammars, and the plain ways to get their forms and words.
import random
import ./changes { Changes }
import ./expander { Expander }
import ./grammar { Grammar }
import ./graph { Graph }
import ./rewriting
import ./selection { Selection }
import ./tags { Tags }
import ./trie { Trie }
import ./vetting
import ./words

// Reads a grammar as a command does, and so fails for any kind of mistake.
pub fn accepted(source: Str) -> Grammar {
  language = grammar.parse(source)
  _ = vetting.check(language)
  language
}

pub fn refusal(source: Str) -> Text {
  _ = accepted(source) catch e { return "{e.line}: {e.message}" }
  "accepted"
}

// Several of these can be read in more than one way when they meet.
const spellings = ["a", "b", "c", "é", "ab", "bc", "aa", "abc", "cé", "cab"]

fn some_of(edit rng: random.Rng, items: [Text], low: Int, high: Int) -> Text {
  chosen = List.filled_by(low + rng.below(high - low + 1), _ => copy items[rng.below(items.size)])
  if chosen.is_empty() { "0" } else { chosen.join(" ") }
}

// It has at most a few hundred forms. Half of the time, unused letters make the alphabet so large
// that an entry holds only seven.
pub fn random_source(edit rng: random.Rng) -> Text {
  var letters = spellings.map(spelling => "{spelling}")
  rng.shuffle(edit letters)
  letters.truncate(5)
  unused = List.filled_by(130 * rng.below(2), n => " x{n}").join("")
  symbols = letters + ["+"]
  places = symbols + ["<k>"]

  var source = "letters {letters.join(" ")}{unused}\n"
  source += "<k> = " + List.filled_by(3, _ => some_of(edit rng, symbols, 1, 1)).join(" | ")
  source += "\n<x> = <k> | " + List.filled_by(3, _ => some_of(edit rng, symbols, 0, 4)).join(" | ")
  source += "\nwords "
    + List
      .filled_by(3, _ => {
        "<x> {some_of(edit rng, symbols + ["<x>?"], 0, 2)} {some_of(edit rng, symbols, 0, 5)}"
      })
      .join(" | ")

  for _ in 0..rng.below(6) {
    before = ["", "", "# "][rng.below(3)] + some_of(edit rng, places, 0, 2)
    after = some_of(edit rng, places, 0, 2) + ["", "", " #"][rng.below(3)]
    target = some_of(edit rng, places, Int(before == "0" and after == "0"), 2)
    source += "\nchange {target} -> {some_of(edit rng, symbols, 0, 2)} / {before} _ {after}"
  }

  source
}

const gloss_names: List<Text> = ["A", "B", "C", "a"]

// Puts glosses at some of the spaces in the choices of a `random_source`.
pub fn with_glosses(edit rng: random.Rng, source: Str) -> Text {
  var glossed = ""
  for line in source.lines() {
    var is_in_choice = false
    for token in line.words() {
      is_in_choice |= token is "=" | "words"
      glossed += "{token} "
      while is_in_choice and rng.below(5) == 0 {
        glossed += "#{some_of(edit rng, gloss_names, 1, 1)} "
      }
    }

    glossed += "\n"
  }

  glossed
}

pub fn random_grammar(edit rng: random.Rng) -> Grammar {
  plain = random_source(edit rng)
  source = with_glosses(edit rng, plain)
  accepted(source) catch e { panic("{e.message} in {source}") }
}

// Its parts are often whole choices of later ones. Some are named twice, and some by no word.
pub fn nested_grammar(edit rng: random.Rng) -> Grammar {
  var source = "letters a b\n<p0> = a | b\n"
  for part in 1..8 {
    choices = List.filled_by(1 + rng.below(3), at => {
      named = "<p{max(part - 1 - at - rng.below(2), 0)}>"
      if rng.below(at + 1) == 0 { named } else { some_of(edit rng, ["a", "b", "+"], 0, 2) }
    })

    source += "<p{part}> = {choices.join(" | ")}\n"
  }

  glossed = with_glosses(edit rng, source + "words <p{5 + rng.below(3)}> <p0>?\nchange a+ -> b")
  accepted(glossed) catch e { panic("{e.message} in {glossed}") }
}

// A choice with so many parts in a row leaves no small graph. Its grammar needs `seam_part`.
pub const seam_part = "<seam> = +"
pub const too_many_seams: Text = " <seam>".repeat(1100)

test "too many seams leave no graph, whatever work is allowed" {
  language = grammar.parse("letters a\n{seam_part}\nwords a{too_many_seams}")
  expect rewriting.graph_of_words(language, Int.max_value()) is none
}

// The graph of a grammar that's known to have one.
pub fn small_graph(
  language: Grammar,
  tagged: Tags = Tags.blank(),
  min_saving: Int = rewriting.usual_min_saving,
) -> Graph {
  rewriting.graph_of_words(language, 1_000_000, tagged, min_saving)
    else panic("the grammar is small")
}

// With this as its least saving, a graph splits every node that a rule reaches in several states.
pub const split_all = -1_000_000

pub fn sorted_forms(language: Grammar) -> List<List<u8>> {
  var forms = List<List<u8>>()
  expander = Expander.new(language, _ => false)
  expander.each_way(0, language.form_count(), (_, way) => forms.push(way.form))
  forms.sorted()
}

pub fn sorted_words(language: Grammar) -> List<List<u8>> {
  var found = List<List<u8>>()
  words.each_word(language, Selection {}, 1000, (_, word) => found.push(copy word))
  found.sorted()
}

// Strikes a few of its words, or half of them, or all.
pub fn with_struck(edit rng: random.Rng, language: Grammar) -> Grammar {
  one_in = [1, 2, 2, 10, 50][rng.below(5)]
  Grammar { ..language, struck: Set.of(sorted_words(language)).filter(_ => rng.below(one_in) == 0) }
}

pub fn random_selection(edit rng: random.Rng) -> Selection {
  Selection {
    wanted: List.filled_by(rng.below(4), _ => some_of(edit rng, gloss_names, 1, 1)),
    unwanted: List.filled_by(
      [0, 0, 0, 1, 2][rng.below(5)],
      _ => some_of(edit rng, gloss_names, 1, 1),
    ),
  }
}

pub data PlainWay { form: List<u8> = [], glosses: List<Text> = [] }

// A part's ways, in the grammar's order.
pub fn plain_ways(language: Grammar, part: Int) -> List<PlainWay> {
  var all = List<PlainWay>()
  for choice, items in language.parts[part].choices {
    var made: List<PlainWay> = [PlainWay {}]
    for at in 0..=items.size {
      here = language.parts[part].glosses
        .filter(gloss => gloss.choice == choice and gloss.items_before == at)
        .map(gloss => copy gloss.name)
      tails: List<PlainWay> = match items.get(at) {
        some(:symbols(form)) => [PlainWay { form }]
        some(:part(inner)) => plain_ways(language, inner)
        none => [PlainWay {}]
      }

      made = made.flat_map(head => tails.map(tail => {
        PlainWay { form: head.form + tail.form, glosses: head.glosses + here + tail.glosses }
      }))
    }

    all.append(made)
  }

  all
}

// The number and the word of each way that the selection keeps, even if it's struck.
pub fn kept_words(language: Grammar, selected: Selection) -> List<(Int, List<u8>)> {
  changes = Changes.new(language.changes)
  var kept = List<(Int, List<u8>)>(), word = List<u8>(), spare = List<u8>()
  for number, way in plain_ways(language, language.words) {
    if selected.wanted.any(name => not way.glosses.has(name)) { continue }
    if way.glosses.any(name => selected.unwanted.has(name)) { continue }
    changes.apply(way.form, edit word, edit spare)
    language.alphabet.merge_letters(edit word)
    kept.push((number, word))
  }

  kept
}

// Returns what's on each path, sorted.
pub fn sorted_paths(paths: Graph) -> List<List<u8>> {
  var found = List<List<u8>>(), to_follow: List<(u32, List<u8>)> = [(paths.start, [])]
  while to_follow.pop() is some((number, so_far)) {
    if number == graph.end { found.push(so_far) }
    node = paths.nodes[number]
    for edge in node.edges { to_follow.push((edge.target, so_far + node.label(edge))) }
  }

  found.sorted()
}

pub type Tally = List<(List<u8>, Int)>

pub fn listing(trie: Trie, prefix: [u8] = []) -> Tally {
  var listed = Tally()
  for section in trie.sections(prefix) {
    trie.each_run(section, run => {
      run.each(trie.packing, (ending, count) => listed.push((section.stem + ending, count)))
    })
  }

  listed
}

// The plain version.
pub fn sort_and_tally(words: [List<u8>]) -> Tally {
  words.sorted().chunks_by(word => copy word).map(same => (copy same[0], same.size))
}
