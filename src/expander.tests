import random
import ./helpers { plain_ways, random_grammar }

fn forms(source: Str, from: Int, to: Int) -> List<Text> {
  var found = List<Text>()
  Expander.new(grammar.parse(source), _ => false).each_way(from, to, (_, way) => {
    found.push(
      way.form.map(symbol => if symbol == grammar.seam { "+" } else { "{symbol + 1}" }).join("")
    )
  })

  found
}

test "a form comes once for each way that it's made" {
  source = "letters 1 2 3\n<x> = 1 | 2\n<y> = +3 | <x>\nwords <x>? <y> | 1 | 0"
  expect forms(source, 0, 11) == ["+3", "1", "2", "1+3", "11", "12", "2+3", "21", "22", "1", ""]
}

// Makes up a statement's choices, and works out their forms in the plain way.
fn random_part(edit rng: random.Rng, earlier: [List<Text>]) -> (Text, List<Text>) {
  var choices = List<Text>(), all = List<Text>()
  for _ in 0..=rng.below(3) {
    var choice = "0", made: List<Text> = [""]
    for _ in 0..rng.below(4) {
      letter = "{1 + rng.below(3)}"
      var item = copy letter, tails: List<Text> = [letter]
      part = rng.below(earlier.size + 1)
      if part < earlier.size and made.size * earlier[part].size <= 60 {
        (item, tails) = ("<p{part}>", copy earlier[part])
        if rng.below(3) == 0 { (item, tails) = (item + "?", [""] + tails) }
      }

      choice += " {item}"
      made = made.flat_map(head => tails.map(tail => head + tail))
    }

    choices.push(choice)
    all.append(made)
  }

  (choices.join(" | "), all)
}

test "a run from any number gives the plain expansion's forms" (seed: u16) {
  var rng = random.new(seed), source = "letters 1 2 3\n", parts = List<List<Text>>()
  for part in 0..4 {
    (choices, made) = random_part(edit rng, parts)
    source += "<p{part}> = {choices}\n"
    parts.push(made)
  }

  source += "words <p3>"
  all = parts[3]
  expect grammar.parse(source).form_count() == all.size
  expect forms(source, 0, all.size) == all

  for _ in 0..5 {
    from = rng.below(all.size)
    to = from + 1 + rng.below(all.size - from)
    expect forms(source, from, to) == all[from..to]
  }
}

test "a run can start at the far end of the largest grammar" {
  last = (1 << 62) - 1
  expect forms("letters 1 2\n<x> = 1 | 2\nwords" + " <x>".repeat(62), last - 1, last + 1)
    == ["2".repeat(61) + "1", "2".repeat(62)]
}

test "a way has the glosses that are needed, from left to right" (seed: u16) {
  var rng = random.new(seed)
  language = random_grammar(edit rng)
  all = plain_ways(language, language.words)
  expander = Expander.new(language, name => name != "B")
  expander.each_way(rng.below(all.size), all.size, (number, way) => {
    expect way.form == all[number].form
    expect way.glosses.map(gloss => copy expander.gloss_names[gloss])
      == all[number].glosses.filter(name => name != "B")
  })
}
