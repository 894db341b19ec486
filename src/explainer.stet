// Prints the ways that words are made on standard output.
import io
import ./changes { Changes }
import ./expander { Expander, Way }
import ./grammar { Grammar, seam }
import ./lookups { Lookup, Queries }
import ./maker { Maker }
import ./selection { Selection }
import ./ways { Ways }

// Lines are printed once there are this many bytes of them.
const page_bytes = 65_536

pub type Explainer { search: Ways, describer: Describer }

// Turns a way's number into its lines.
type Describer {
  language: read Grammar,
  selected: read Selection,
  expander: Expander,
  changes: Changes,
  shows_steps: Bool,
}

pub fn Explainer.new(take maker: Maker, selected: Selection, shows_steps: Bool) -> Explainer {
  language = maker.language
  describer = Describer {
    language,
    selected,
    expander: Expander.new(language, _ => true),
    changes: Changes.new(language.changes),
    shows_steps,
  }

  Explainer { search: Ways.new(maker, selected), describer }
}

pub Explainer is Lookup {
  fn answer(edit self, take asked: Queries) {
    describer = @describer
    var page = List<u8>(), last_number: Int? = none
    @search.find(asked.letters, ways.usual_max_held, found => {
      match found {
        :way(index, number) => {
          if last_number is some(last) and last >= number { panic("a way came out of order") }
          last_number = number
          word = asked.letters[index] else panic("only a word has ways")
          describer.add_way(word, number, edit page)
          if page.size >= page_bytes { print(edit page) }
        }
        :end(index) => {
          if last_number.take() is none {
            print(edit page)
            report_no_ways(asked, index)
          }

          if asked.ends_answers { page.push('\n') }
        }
      }
    })

    print(edit page)
  }

  fn makes_every_form(self) -> Bool { @search.makes_every_form() }
}

fn print(edit page: List<u8>) {
  io.with_stdout(add => add(page))
  page.clear()
}

fn report_no_ways(asked: Queries, index: Int) {
  if asked.letters[index] is none { return lookups.report_misspelled(asked.typed[index]) }
  io.print_error("lexicon: \"{asked.typed[index]}\" has no ways")
}

fn Describer.add_way(self, word: [u8], number: Int, edit page: List<u8>) {
  @expander.each_way(number, number + 1, (_, way) => @add_lines(word, way, edit page))
}

fn Describer.add_lines(self, word: [u8], way: Way, edit page: List<u8>) {
  @check_way(word, way)
  @language.alphabet.spell(word, edit page)
  page.push('\t')
  page.append(@spell_form(way.form))
  page.push('\t')
  for at, gloss in way.glosses {
    if at > 0 { page.push(' ') }
    page.extend(@expander.gloss_names[gloss])
  }

  page.push('\n')
  if @shows_steps { @add_steps(way.form, edit page) }
}

fn Describer.add_steps(self, form: [u8], edit page: List<u8>) {
  var before = @spell_form(form), word = List<u8>(), spare = List<u8>()
  @changes.apply_in_steps(form, edit word, edit spare, (change, changed) => {
    after = @spell_form(changed)
    if after != before { page.append(concat(["  line {change.line}: ", after, "\n"])) }
    before = after
  })
}

// Stops the program if the search gave a wrong way, which only a bug can cause. This goes by the
// way's own form and glosses, and so doesn't trust the graph.
fn Describer.check_way(self, word: [u8], way: Way) {
  var made = List<u8>(), spare = List<u8>()
  @changes.apply(way.form, edit made, edit spare)
  @language.alphabet.merge_letters(edit made)
  if made != word { panic("a way doesn't make its word") }
  if not @selected.keeps(name => @expander.has_gloss(way, name)) { panic("a way wasn't selected") }
}

// Spells the letters and the seams, but not the word's edges.
fn Describer.spell_form(self, form: [u8]) -> List<u8> {
  var text = List<u8>()
  for symbol in form {
    if symbol == seam { text.push('+') }
    if symbol < seam { text.extend(@language.alphabet.spellings[symbol]) }
  }

  text
}
