// Counts a grammar's words in a trie, and writes them out.
import parallel
import unicode
import ./alphabet { Alphabet }
import ./grammar { Grammar }
import ./leaf { Totals }
import ./speller { Page, Speller }
import ./trie { LeafLimit, Memory, Section, Trie }
import ./words

const forms_in_batch = 4096
const sections_at_once = 128

pub type Lexicon { alphabet: Alphabet, speller: Speller, trie: Trie }

pub fn Lexicon.build(grammar: Grammar, leaf_limit: LeafLimit) -> Lexicon {
  var trie = Trie.new(grammar.alphabet.size(), leaf_limit)
  words.each_word(grammar, forms_in_batch, word => trie.add(word))
  Lexicon { alphabet: grammar.alphabet, speller: Speller.new(grammar.alphabet), trie }
}

// Returns none if the text isn't made of the language's letters.
pub fn Lexicon.letters_of(self, text: Str) -> List<u8>? { @alphabet.read(unicode.nfc(text)) }

pub fn Lexicon.totals(self, prefix: [u8]) -> Totals { @trie.totals(prefix) }

pub program_only fn Lexicon.memory(self) -> Memory { @trie.memory() }

// Writes a line for each word that begins with `prefix`, in order: its spelling, a tab and its
// count.
pub fn Lexicon.write<E>(self, prefix: [u8], add: fn([u8]) fails E) {
  for sections in @trie.sections(prefix).chunks(sections_at_once) {
    for text in parallel.map(sections, section => @lines(section)) { add(text) }
  }
}

fn Lexicon.lines(self, section: Section) -> List<u8> {
  var stem = List<u8>(), page = Page.new()
  @alphabet.spell(section.stem, edit stem)
  @trie.each_run(section, run => @speller.add_lines(stem, run, edit page))
  page.into_bytes()
}
