import random
import sim
import tasks
import unicode
import ./helpers {
  Tally, accepted, kept_words, random_grammar, random_selection, seam_part, sort_and_tally,
  sorted_words, too_many_seams, with_struck,
}
import ./lookups

// With a `graph_work` of 0, it's a whole trie.
fn lexicon_of(
  language: Grammar,
  limits: Limits,
  graph_work: Int? = none,
  selected: Selection = Selection {},
) -> Lexicon {
  var maker = Maker.new(language, graph_work)
  Lexicon.new(edit maker, limits, selected)
}

fn text_of(language: Grammar, tally: Tally) -> List<u8> {
  var text = List<u8>()
  for (word, count) in tally {
    language.alphabet.spell(word, edit text)
    text.extend("\t{count}\n")
  }

  text
}

fn totals_of(tally: Tally) -> Totals {
  Totals { words: tally.size, forms: tally.sum(entry => entry.1) }
}

test "by branches or from a whole trie, a lexicon is the sorted and tallied forms" (seed: u16) {
  var rng = random.new(seed)
  language = random_grammar(edit rng)
  all = sort_and_tally(sorted_words(language))
  is_whole = rng.below(3) == 0
  limits = Limits { leaf: 1 + rng.below(20), branch: 1 + rng.below(40), job: 1 + rng.below(80) }
  lexicon = lexicon_of(language, limits, if is_whole { 0 } else { none })
  expect (lexicon.source is :whole(_)) == is_whole
  expect lexicon.stats().0 == totals_of(all)

  var counted = Counted.new(), prefixes = List<List<u8>>(), totals = List<Totals>()
  for size in [2, 0, 3, 1, 0, 4, 7, 6, 5] {
    prefix = all[rng.below(all.size)].0.first_items(size) + List.filled(size % 2, u8(rng.below(5)))
    wanted = all.filter(entry => entry.0.starts_with(prefix))
    var written = List<u8>(), in_turns = List<u8>()
    lexicon.write(lexicon.stretches([prefix]), text => written.extend(text))
    lexicon.write_in_turns(lexicon.stretches([prefix]), text => in_turns.extend(text))
    expect written == text_of(language, wanted) and in_turns == written
    expect lexicon.totals([prefix], edit counted) == [totals_of(wanted)]
    prefixes.push(prefix)
    totals.push(totals_of(wanted))
  }

  var fresh = Counted.new()
  expect lexicon.totals(prefixes, edit fresh) == totals
}

fn listed(lexicon: Lexicon) -> Text {
  var written = List<u8>()
  lexicon.write(lexicon.stretches([[]]), text => written.extend(text))
  written.utf8_lossy()
}

// A third of them are whole tries.
fn random_lexicon(
  edit rng: random.Rng,
  language: Grammar,
  selected: Selection,
  branch: Int = 4096,
) -> Lexicon {
  limits = Limits { leaf: 1 + rng.below(20), branch, job: 1 + rng.below(80) }
  lexicon_of(language, limits, 100_000 * rng.below(3), selected)
}

test "a lexicon counts just the ways that its selection keeps" (seed: u16) {
  var rng = random.new(seed), counted = Counted.new()
  language = random_grammar(edit rng)
  selected = random_selection(edit rng)
  lexicon = random_lexicon(edit rng, language, selected)
  kept = sort_and_tally(kept_words(language, selected).map(way => copy way.1))
  expect listed(lexicon).bytes == text_of(language, kept)
  expect lexicon.totals([[], [1]], edit counted)
    == [totals_of(kept), totals_of(kept.filter(entry => entry.0.first() == 1))]
}

test "a lexicon is what it would be without except, less the struck words" (seed: u16) {
  var rng = random.new(seed), counted = Counted.new()
  plain = random_grammar(edit rng)
  language = with_struck(edit rng, plain)
  selected = if rng.below(2) == 0 { Selection {} } else { random_selection(edit rng) }
  branch = 1 + rng.below(80)
  left = sort_and_tally(kept_words(plain, selected).map(way => copy way.1))
    .filter(entry => not language.struck.has(entry.0))

  lexicon = random_lexicon(edit rng, language, selected, branch)
  expect lexicon.stats().0 == totals_of(left)

  all = sorted_words(plain)
  for size in [1000, 2, 0, 1, 4, 1000] {
    prefix = copy all[rng.below(all.size)].first_items(size)
    wanted = left.filter(entry => entry.0.starts_with(prefix))
    var written = List<u8>()
    lexicon.write(lexicon.stretches([prefix]), text => written.extend(text))
    expect written == text_of(language, wanted)
    expect lexicon.totals([prefix], edit counted) == [totals_of(wanted)]
  }
}

test "a selection that keeps nothing leaves an empty graph, and not a whole trie" {
  language =
    grammar.parse("letters a b\n<x> = a #A | b #B | 0\nwords #ALL <x>" + each("", "\nexcept a 0"))
  selected = each(Selection { unwanted: ["ALL"] }, Selection { wanted: ["A", "B"] })
  lexicon = lexicon_of(language, Limits { leaf: 2 }, selected: selected)
  var counted = Counted.new()
  expect lexicon.source is :graph(_, _) and listed(lexicon) == ""
  expect lexicon.totals([[], [0]], edit counted) == [Totals {}, Totals {}]
}

fn counts_in(listing: Str) -> Map<Text, Int> {
  var counts = Map<Text, Int>()
  for line in listing.lines() {
    (word, count) = line.cut('\t')
    counts.get_or_insert(word, 0) += count?.to_int() else panic("a line has a count")
  }

  counts
}

test "a word's counts with a gloss and without it add up to its whole count" (seed: u16) {
  var rng = random.new(seed)
  language = random_grammar(edit rng)
  having = listed(random_lexicon(edit rng, language, Selection { wanted: ["A"] }))
  lacking = listed(random_lexicon(edit rng, language, Selection { unwanted: ["A"] }))
  expect counts_in(having + lacking)
    == counts_in(listed(random_lexicon(edit rng, language, Selection {})))
}

type Use = list | list_in_turns | count | stats

fn go_through(lexicon: Lexicon, use: Use) {
  var counted = Counted.new()
  match use {
    :list => lexicon.write(lexicon.stretches([[]]), _ => {})
    :list_in_turns => lexicon.write_in_turns(lexicon.stretches([[]]), _ => {})
    :count => _ = lexicon.totals([[]], edit counted)
    :stats => _ = lexicon.stats()
  }
}

test "counts that don't add up to the grammar's forms stop the program" {
  sim.allow_panics(1)
  (use, error) = (each(Use.all), each(-1, 0, 1))
  language =
    grammar.parse("letters a b\n<x> = a | b | 0\nwords <x> <x> <x>" + each("", "\nexcept ab"))
  var lexicon = lexicon_of(language, Limits { leaf: 2, job: 3 }, graph_work: each(0, 100_000))
  lexicon.form_count += error
  expect (tasks.isolated(() => go_through(lexicon, use)) succeeds) == (error == 0)
}

test "the counts of many answers may add up to more than an Int holds" {
  language = grammar.parse("letters a\n<x> = 0 | +\nwords a" + " <x>".repeat(62))
  lexicon = lexicon_of(language, Limits { leaf: 1 })
  var written = List<u8>()
  lexicon.write(lexicon.stretches(List<List<u8>>.filled(5, [0])), text => written.extend(text))
  expect written == "a\t{1 << 62}\n".repeat(5).bytes
}

// In each, some letters compose or change places when they meet, and some don't: Latin with tones,
// marks on top of marks, Hangul's parts, Tamil's vowels in two halves, and Arabic's vowel signs.
const alphabets = [
  "m a á ɛ \u{301} \u{301}ɛ",
  "a é ɛ\u{301} \u{301} \u{323} \u{330} \u{310}",
  "\u{1100} \u{1161} \u{11a8} 가 a",
  "க ம \u{bc6} \u{bbe} \u{bcd}",
  "ك ا \u{64e} \u{650} \u{654}",
]

fn has_stacked_marks(word: Str) -> Bool {
  marks = word.char_list().map(char => unicode.category(char).label.starts_with("M"))
  marks.chunks_by(is_mark => is_mark).any(run => run[0] and run.size > 1)
}

test "every word of a grammar that's accepted is composed, and can be found" (seed: u16) {
  var rng = random.new(seed)
  letters = alphabets[rng.below(alphabets.size)]
  all = letters.words().map(letter => "{letter}")
  pieces = List.filled_by(3, _ => {
    List.filled_by(1 + rng.below(2), _ => copy all[rng.below(all.size)])
  })

  // The pieces only meet once a change has removed the x.
  var source = "letters {letters} x\n{seam_part}\nchange x -> 0\n"
  for at, choices in pieces { source += "<p{at}> = {choices.join(" | ")}\n" }
  source += "words <p0> x <p1>? x <p2>" + [" <seam>", too_many_seams][rng.below(2)]
  spellings = pieces[0].flat_map(first => {
    (pieces[1] + [""]).flat_map(second => pieces[2].map(third => first + second + third))
  })

  language = accepted(source) catch e {
    expect e.line == 1 and e.message.starts_with("a word has")
    expect spellings.any(word => unicode.nfc(word) != word or has_stacked_marks(word))
    return
  }

  lexicon = lexicon_of(language, Limits { leaf: 2 })
  for word in spellings {
    expect unicode.nfc(word) == word
    prefix = lookups.letters_of(language.alphabet, word) else panic("a word is made of letters")
    var counted = Counted.new()
    expect lexicon.totals([prefix], edit counted)[0].forms
      >= spellings.count(other => other == word)
  }
}

test "a prefix with a short answer takes little memory, however the stems are written" {
  way = each("STEM", "<STEM>", "<x>? STEM", "a <x> STEM", "<x> <STEM> <x>?")
  stems = List.filled_by(2000, n => "{10_000 + 7 * n}".replace("0", "o"))
  language = grammar.parse(
    "letters a b o 1 2 3 4 5 6 7 8 9\n<x> = a | b\n"
      + stems.map(stem => "<{stem}> = {stem}\n").join("")
      + "words "
      + stems.map(stem => way.replace("STEM", stem)).join(" | ")
  )
  lexicon = lexicon_of(language, Limits { leaf: 4096 }, graph_work: 1_000_000)
  expect lexicon.source is :graph(_, _)

  var prefixes = sorted_words(language), rng = random.new(1), counted = Counted.new()
  rng.shuffle(edit prefixes)
  most = 8000 * prefixes.size
  expect sim.bytes_allocated(() => _ = lexicon.totals(prefixes, edit counted)) < most
  expect sim.bytes_allocated(() => _ = lexicon.stretches(prefixes)) < most
}
