// Finds letters that Unicode would compose, or put in another order, where they meet in a word.
// That word would look just like one that's spelled differently, and no prefix could find it.
//
// It goes by the words and not by the alphabet, since many scripts have such letters, which just
// never meet.
import unicode
import ./alphabet { Alphabet }
import ./graph { Graph }
import ./maker { Maker }
import ./selection { Selection }

// Two such letters, with nothing but combining marks between them.
pub data Clash { earlier: u8, later: u8 }

// What a letter does to those around it.
type Neighbor { clashes_after: Set<u8>, is_only_marks: Bool }

type Search { neighbors: List<Neighbor>, found: Clash? = none }

pub fn find_clash(edit maker: Maker) -> Clash? {
  alphabet = maker.language.alphabet
  var search = Search { neighbors: alphabet.spellings.map(each => Neighbor.new(each, alphabet)) }
  if search.neighbors.all(each => each.clashes_after.is_empty()) { return none }

  if maker.graph() is some(paths) {
    search.read_graph(paths)
  } else {
    maker.each_word(Selection {}, (_, word) => _ = search.read_back(word, Set()))
  }

  search.found
}

fn Neighbor.new(spelling: Str, alphabet: Alphabet) -> Neighbor {
  var clashes_after = Set<u8>()
  if not spelling.is_ascii() {
    for letter, earlier in alphabet.spellings {
      both = earlier + spelling
      if unicode.nfc(both) != both { clashes_after.add(u8(letter)) }
    }
  }

  Neighbor { clashes_after, is_only_marks: spelling.chars.all(is_mark) }
}

fn is_mark(char: Char) -> Bool {
  unicode.category(char) is :nonspacing_mark | :spacing_mark | :enclosing_mark
}

fn Search.read_graph(edit self, paths: Graph) {
  var exposed_at = List<Set<u8>>()
  for node in paths.nodes {
    var exposed = Set<u8>()
    for edge in node.edges {
      exposed.add_all(@read_back(node.label(edge), exposed_at[edge.target]))
    }

    exposed_at.push(exposed)
  }
}

// `exposed` has the letters after these that could still clash. Returns those that a letter before
// these could clash with.
fn Search.read_back(edit self, letters: [u8], take exposed: Set<u8>) -> Set<u8> {
  for earlier in reverse letters {
    for later in exposed {
      if @neighbors[later].clashes_after.has(earlier) { @found = Clash { earlier, later } }
    }

    if not @neighbors[earlier].is_only_marks { exposed.clear() }
    if not @neighbors[earlier].clashes_after.is_empty() { exposed.add(earlier) }
  }

  exposed
}
