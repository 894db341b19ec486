// Splits a graph's wide nodes by their next symbol.
//
// A rule copies a node for each state that it gets there in, and in a compound each root may leave
// it in a different one. But a symbol or two later those states have run together. So once a list
// of roots is split, only its first symbols are copied, and the rest is shared.
import ./graph { Builder, Edge, Node }

// A copy of a split node still has up to an edge for each symbol, and the pieces that those lead to
// may be copied too. So it's reckoned at this many edges for each symbol.
const split_edges_per_symbol = 2

// What's left of a node's paths that begin with the symbol. Its edges keep their tags and shares.
type Piece { symbol: u8, node: u32 }

// A graph's nodes, followed by the pieces that have been made of them.
pub type Pieces {
  symbol_count: Size,
  pub readonly nodes: List<Node> = [],
  widths: List<Int> = [],   // For each node, the edges that a rule would copy to read one symbol.
  origins: List<u32> = [],  // For each, the node of the graph that it is, or is a piece of.
  known: Map<u32, List<Piece>> = Map(),
}

pub fn Pieces.new(take nodes: List<Node>, symbol_count: Size) -> Pieces {
  var made = Pieces { symbol_count }
  for number, node in take nodes { _ = made.add(node, u32(number)) }
  made
}

fn Pieces.add(edit self, take node: Node, origin: u32) -> u32 {
  // A wide node is split before it's copied much, and then has an edge for each symbol at most.
  width = node.edges.sum(edge => {
    if edge.from < edge.to { return 1 }
    if @excess(edge.target) >= 0 { Int(@symbol_count) } else { max(@widths[edge.target], 1) }
  })

  @widths.push(width)
  @origins.push(origin)
  @nodes.push(node)
  u32(@nodes.size - 1)
}

// About how many edges each copy of the node would save if it were split. It's wide unless that's
// negative.
pub fn Pieces.excess(self, number: u32) -> Int {
  @widths[number] - split_edges_per_symbol * @symbol_count
}

// An order in which every edge leads to a later node, even once nodes are split.
pub inline fn Pieces.comes_before(self, a: u32, b: u32) -> Bool {
  if @origins[a] == @origins[b] { a < b } else { @origins[a] > @origins[b] }
}

// Returns a node with the same paths, and an edge for each symbol that they begin with. They must
// all have one.
pub fn Pieces.split(edit self, number: u32, edit builder: Builder) -> Node {
  var node = Node {}
  for piece in @of(number, edit builder) { node.add_edge([piece.symbol], piece.node) }
  node
}

fn Pieces.of(edit self, number: u32, edit builder: Builder) -> List<Piece> {
  if @known.get(number) is some(pieces) { return pieces }
  if number == graph.end { panic("a path that's split has a symbol") }

  var by_symbol = Map<u8, Node>()
  for at in 0..@nodes[number].edges.size {
    edge = @nodes[number].edges[at]
    if edge.from < edge.to {
      label = @nodes[number].label(edge)
      builder.spend(label.size)
      by_symbol.get_or_insert(label[0], Node {}).add_like(edge, label[1..], edge.target)
    } else {
      for piece in @of(edge.target, edit builder) {
        builder.spend(0)
        by_symbol.get_or_insert(piece.symbol, Node {}).add_like(edge, [], piece.node)
      }
    }
  }

  var pieces = List<Piece>()
  for symbol, node in take by_symbol {
    pieces.push(Piece { symbol, node: @add(node, @origins[number]) })
  }

  @known[number] = pieces
  pieces
}
