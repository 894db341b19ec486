// Why the entries that a graph gives a trie are each a packed ending and a small count. Nothing
// here says that they're the right ones.
part of branches

spec fn Edge.has_key(self, packing: Packing, letters: [u8]) -> Bool {
  label = letters.slice(Int(@letters_at), Int(@letters_at) + @size) else return false
  @key == packing.key_for(label.first_items(packing.capacity))
}

spec fn are_within(edges: [Edge], nodes: [Node], longest: Int) -> Bool {
  every edge in edges {
    edge.target < nodes.size and edge.size + nodes[edge.target].longest <= longest
  }
}

spec fn paths_along(edges: [Edge], nodes: [Node]) -> Int {
  edges.sum(edge => nodes.get(edge.target)?.paths else 0)
}

// Whether the node's `longest` and `paths` are right for its edges. The end has one path, and no
// edge.
spec fn Node.sums_up(self, edges: [Edge], nodes: [Node]) -> Bool {
  own = edges.slice(Int(@from), Int(@to)) else return false
  @longest >= 0
    and are_within(own, nodes, @longest)
    and (@tails_at is not none or @paths == paths_along(own, nodes))
}

spec fn is_like(packing: Packing, entry: u64, count: Int, most_letters: Int) -> Bool {
  packing.is_entry(entry)
    and count_of(entry) == count
    and packing.ending_of(entry).size <= most_letters
}

spec fn Node.has_tails(self, packing: Packing, tails: [u64]) -> Bool {
  at = @tails_at else return true
  at + @paths <= tails.size
    and every i in Int(at)..at + @paths { is_like(packing, tails[i], 0, @longest) }
}

spec fn keep_measures(before: [Node], nodes: [Node]) -> Bool {
  before.size <= nodes.size and every i in 0..before.size {
    nodes[i].paths == before[i].paths and nodes[i].longest == before[i].longest
  }
}

proof fn keeps_sums(edges: [Edge], before: [Node], nodes: [Node]) {
  require keep_measures(before, nodes), every node in before { node.sums_up(edges, before) }
  claim every node in before { node.sums_up(edges, nodes) }
}

proof fn adds_node(before: WordGraph, added: [Edge], node: Node) {
  spec edges = before.edges + added
  spec nodes = before.nodes + [node]

  require node.from == before.edges.size, node.to == edges.size, node.longest >= 0
  require are_within(added, before.nodes, node.longest),
    node.paths == paths_along(added, before.nodes)

  claim every each in nodes { each.sums_up(edges, nodes) }

  keeps_sums(edges, before.nodes, nodes)
}
