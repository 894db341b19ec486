// The one way to a grammar's finished words. They come as the paths of a graph if the grammar has a
// small one, and otherwise one by one.
import ./grammar { Grammar }
import ./graph { Graph }
import ./rewriting
import ./selection { Selection }
import ./tags { Tags }
import ./words

// A graph may always take this much work, however few forms it has.
const min_work = 100_000

// The graph without tags is only tried when something needs it, and then it's kept for the next.
pub type Maker {
  pub readonly language: read Grammar,
  graph_work: Int,
  has_tried: Bool = false,
  untagged: Graph? = none,
}

// `graph_work` is the most that a small graph may take. Only tests set it.
pub fn Maker.new(language: Grammar, graph_work: Int? = none) -> Maker {
  Maker { graph_work: graph_work else usual_work(language), language }
}

// The work that a graph is worth, which is far less than building a whole trie would take.
fn usual_work(language: Grammar) -> Int { max(language.form_count() / 2, min_work) }

// Returns the graph of every way, even those of struck words, or none if there's no small one.
pub fn Maker.graph(edit self) -> edit Graph? {
  if not @has_tried { @untagged = rewriting.graph_of_words(@language, @graph_work) }
  @has_tried = true
  @untagged
}

// Does the same with tags on the edges. It's for the graph's last use, so the maker keeps none.
pub fn Maker.take_graph(edit self, tagged: Tags) -> Graph? {
  if replace(edit @has_tried, false) and tagged.are_blank() { return @untagged.take() }

  @untagged = none
  rewriting.graph_of_words(@language, @graph_work, tagged)
}

// For a grammar that has no small graph, visits each way that's kept, as `words.each_word` does.
pub inline fn Maker.each_word<E>(
  self,
  selected: Selection,
  visit: fn(Int, [u8]) fails E,
  quiet_forms: Int = 0,
) {
  words.each_word(@language, selected, words.forms_in_batch, visit, quiet_forms)
}
