// Prints the ways that words are made on standard output.
import io
import unicode
import ./changes { Changes }
import ./expander { Expander, Way }
import ./grammar { Grammar, seam }
import ./selection { Selection }
import ./ways { Ways }

// Lines are printed once there are this many bytes of them.
const page_bytes = 65_536

pub type Explainer {
  language: read Grammar,
  selected: read Selection,
  expander: Expander,
  changes: Changes,
  shows_steps: Bool,
}

pub fn Explainer.new(language: Grammar, selected: Selection, shows_steps: Bool) -> Explainer {
  Explainer {
    language,
    selected,
    expander: Expander.new(language, _ => true),
    changes: Changes.new(language.changes),
    shows_steps,
  }
}

// Returns how many of the texts aren't made of the language's letters. With `ends_answers`, a blank
// line tells another program that a word's ways are complete.
pub fn Explainer.answer(self, edit search: Ways, texts: [Text], ends_answers: Bool) -> Int {
  asked = texts.map(text => @language.alphabet.read(unicode.nfc(text)))
  unstruck: List<List<u8>?> = asked.map(
    word => if word is some(letters) and @language.strikes(letters) { none } else { copy word }
  )
  var page = List<u8>(), last_number: Int? = none
  search.find(unstruck, ways.usual_max_held, found => {
    match found {
      :way(index, number) => {
        if last_number is some(last) and last >= number { panic("a way came out of order") }
        last_number = number
        word = asked[index] else panic("only a word has ways")
        @expander.each_way(number, number + 1, (_, way) => @add_way(word, way, edit page))
        if page.size >= page_bytes { print(edit page) }
      }
      :end(index) => {
        if last_number.take() is none {
          print(edit page)
          report_no_ways(texts[index], is_word: asked[index] is not none)
        }

        if ends_answers { page.push('\n') }
      }
    }
  })

  print(edit page)
  asked.count(word => word is none)
}

fn print(edit page: List<u8>) {
  io.with_stdout(add => add(page))
  page.clear()
}

fn report_no_ways(text: Str, is_word: Bool) {
  problem = if is_word { "has no ways" } else { "can't be spelled with the letters" }
  io.print_error("lexicon: \"{text}\" {problem}")
}

fn Explainer.add_way(self, word: [u8], way: Way, edit page: List<u8>) {
  @check_way(word, way)
  @language.alphabet.spell(word, edit page)
  page.push('\t')
  page.append(@spell_form(way.form))
  page.push('\t')
  for at, gloss in way.glosses {
    if at > 0 { page.push(' ') }
    page.extend(@expander.gloss_names[gloss])
  }

  page.push('\n')
  if @shows_steps { @add_steps(way.form, edit page) }
}

fn Explainer.add_steps(self, form: [u8], edit page: List<u8>) {
  var before = @spell_form(form), word = List<u8>(), spare = List<u8>()
  @changes.apply_in_steps(form, edit word, edit spare, (change, changed) => {
    after = @spell_form(changed)
    if after != before { page.append(concat(["  line {change.line}: ", after, "\n"])) }
    before = after
  })
}

// Stops the program if the search gave a wrong way, which only a bug can cause. This goes by the
// way's own form and glosses, and so doesn't trust the graph.
fn Explainer.check_way(self, word: [u8], way: Way) {
  var made = List<u8>(), spare = List<u8>()
  @changes.apply(way.form, edit made, edit spare)
  @language.alphabet.merge_letters(edit made)
  if made != word { panic("a way doesn't make its word") }
  if not @selected.keeps(name => @expander.has_gloss(way, name)) { panic("a way wasn't selected") }
}

// Spells the letters and the seams, but not the word's edges.
fn Explainer.spell_form(self, form: [u8]) -> List<u8> {
  var text = List<u8>()
  for symbol in form {
    if symbol == seam { text.push('+') }
    if symbol < seam { text.extend(@language.alphabet.spellings[symbol]) }
  }

  text
}
