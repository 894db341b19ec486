// A grammar's forms as a graph without cycles. Each path from its start to its end is one way to
// make a form, which is the labels on that path, joined. Forms that go on alike share their nodes,
// so a few thousand edges can hold a hundred million of them.
import ./grammar { Grammar, word_end, word_start }
import ./sublists { Sublists }
import ./tags { Tags }

// The graph would cost more than it saves, or has a path that's too long to follow by recursion.
pub data TooLarge {}

const max_path_edges = 1000

// Splitting nodes makes paths longer, so a later graph may have this many.
const max_split_path_edges = 2 * max_path_edges

// The work of a node, and the symbols that are as much work, compared with that of an edge.
const node_work = 8
const symbols_in_work = 8

// The node where every path ends.
pub const end: u32 = 0

// Its label is `from..to` of its node's symbols. It has the tag of the choice that it stands for.
//
// In a graph of all the ways, the `number_share`s along a path add up to the number that the
// expander gives that way. A sieved graph is only for counting, so there they're all 0, as the tags
// are.
pub data Edge { from: u32, to: u32, target: u32, tag: u32, number_share: Int = 0 }

pub data Node { symbols: List<u8> = [], edges: List<Edge> = [] }

pub inline fn Node.label(self, edge: Edge) -> [u8] { @symbols[Int(edge.from)..Int(edge.to)] }

pub fn Node.add_edge(edit self, label: [u8], target: u32, tag: u32 = 0) {
  from = u32(@symbols.size)
  @symbols.extend(label)
  @edges.push(Edge { from, to: u32(@symbols.size), target, tag })
}

// Adds an edge that stands for the same choice as another.
pub fn Node.add_like(edit self, edge: Edge, label: [u8], target: u32) {
  from = u32(@symbols.size)
  @symbols.extend(label)
  @edges.push(Edge { ..edge, from, to: u32(@symbols.size), target })
}

// An edge always leads to an earlier node. `work` is what it cost to build.
pub type Graph { pub readonly nodes: List<Node>, pub readonly start: u32, pub readonly work: Int }

pub fn Graph.into_nodes(take self) -> List<Node> { take @nodes }

// Its start has no edges, so it has no paths.
pub fn Graph.empty() -> Graph { Graph { nodes: [Node {}, Node {}], start: 1, work: 0 } }

pub fn Graph.path_count(self) -> Int { @path_counts()[@start] }

// Returns how many paths there are from each node.
fn Graph.path_counts(self) -> List<Int> {
  var counts: List<Int> = [1]
  for node in @nodes[1..] { counts.push(node.edges.sum(edge => counts[edge.target])) }
  counts
}

// Makes a graph from its end back to its start.
pub type Builder {
  max_work: Int,
  work: Int = 0,
  nodes: List<Node> = [Node {}],
  heights: List<Int> = [0],  // For each node, the edges on the longest path from it.
  known: Map<Node, u32> = Map(),
}

pub fn Builder.new(max_work: Int) -> Builder { Builder { max_work } }

// Counts the work of making an edge, or some such thing, that has this many symbols.
pub inline fn Builder.spend(edit self, symbol_count: Int) {
  @work += 1 + symbol_count / symbols_in_work
  if @work > @max_work { fail TooLarge {} }
}

pub fn Builder.spend_on_node(edit self) { @spend(node_work * symbols_in_work) }

// Returns the number of a node that has the same paths as this one.
pub fn Builder.add(edit self, take node: Node) -> u32 {
  require not node.edges.is_empty()

  if node.edges is [Edge { from: 0, to: 0, tag: 0, number_share: 0, target }] { return target }

  number = @known.get_or_insert(node, u32(@nodes.size))
  if number < @nodes.size { return number }

  var height = 0
  for edge in node.edges { height = max(height, @heights[edge.target] + 1) }
  if height > max_split_path_edges { fail TooLarge {} }
  @heights.push(height)
  @nodes.push(node)
  number
}

fn Builder.add_before(edit self, label: [u8], target: u32) -> u32 {
  @spend(label.size)
  @spend_on_node()
  var node = Node {}
  node.add_edge(label, target)
  @add(node)
}

pub fn Builder.finish(take self, start: u32) -> Graph {
  Graph { nodes: take @nodes, start, work: @work }
}

// The graph of the forms before any spelling change, each between `word_start` and `word_end`.
pub fn Graph.of_forms(language: Grammar, max_work: Int, tagged: Tags = Tags.blank()) -> Graph {
  var builder = Builder.new(max_work)
  var parts = Parts { language, tagged, sublists: Sublists.new(language) }
  last = builder.add_before([word_end], end)
  words = parts.add(language.words, last, edit builder) catch TooDeep(_) { fail TooLarge {} }
  start = builder.add_before([word_start], words)
  if builder.heights[start] > max_path_edges { fail TooLarge {} }

  var forms = builder.finish(start)
  forms.number_paths()
  forms
}

// A node's edges have to be in the order of their choices.
fn Graph.number_paths(edit self) {
  counts = @path_counts()
  for edit node in @nodes {
    var paths = 0
    for edit edge in node.edges {
      edge.number_share = paths
      paths += counts[edge.target]
    }
  }
}

type Parts {
  language: read Grammar,
  tagged: read Tags,
  sublists: Sublists,
  made: Map<(Int, u32), u32> = Map(),  // the node, by its part and what follows that
}

// Returns a node whose paths are the part's forms, each followed by those of `next`. The choices of
// its sublists are edges of the same node, so that those may nest to any depth.
fn Parts.add(edit self, part: Int, next: u32, edit builder: Builder) -> u32 {
  max_depth max_path_edges

  if @made.get((part, next)) is some(number) { return number }

  language = @language
  var node = Node {}, to_do: List<(Int, Int)> = [(part, 0)]
  while to_do.pop() is some((owner, index)) {
    choice = language.parts[owner].choices.get(index) else continue
    to_do.push((owner, index + 1))
    if @sublists.named_by(owner, choice) is some(inner) {
      builder.spend(0)
      to_do.push((inner, 0))
      continue
    }

    var label: [u8] = [], target = next
    for at, item in reverse choice {
      match item {
        :symbols(symbols) if at == 0 => label = symbols
        :symbols(symbols) => target = builder.add_before(symbols, target)
        :part(inner) => target = @add(inner, target, edit builder)
      }
    }

    builder.spend(label.size + choice.size)
    node.add_edge(label, target, @tagged.of_choice(owner, index))
  }

  builder.spend_on_node()
  number = builder.add(node)
  @made[(part, next)] = number
  number
}
