// Makes a selection on a graph, and so on all of its ways at once. A node is copied for each set of
// glosses that a path can still need when it gets there.
import bitset { BitSet }
import ./graph { Builder, Graph, Node }
import ./tags { Tags, Supply }

type Sieve {
  builder: Builder,
  supplies: List<Supply>,
  copies: Map<(u32, List<u64>), u32?> = Map(),  // the new node, by the old one and what's needed
}

// Returns a graph of the paths that are kept, which may be empty.
pub fn kept_paths(all: Graph, tagged: Tags) -> Graph {
  var supplies = List<Supply>()
  for node in all.nodes {
    var supply = Supply.new()
    for edge in node.edges { supply.add(tagged, edge.tag, supplies[edge.target]) }
    supplies.push(supply)
  }

  needed = tagged.needed_at_start else return Graph.empty()
  var sieve = Sieve { builder: Builder.new(Int.max_value()), supplies }
  copied = sieve.copy_node(all, tagged, all.start, needed) catch _ {
    panic("the work has no limit, and no path gets longer")
  }

  start = copied else return Graph.empty()
  (take sieve.builder).finish(start)
}

fn Sieve.copy_node(edit self, all: Graph, tagged: Tags, number: u32, needed: BitSet) -> u32? {
  if not @supplies[number].may_meet(needed) { return none }
  if number == graph.end { return graph.end }

  key = (number, copy needed.key())
  if @copies.get(key) is some(copied) { return copied }

  old_node = all.nodes[number]
  var node = Node {}
  for edge in old_node.edges {
    rest = tagged.after(edge.tag, needed) else continue
    target = @copy_node(all, tagged, edge.target, rest) else continue
    node.add_edge(old_node.label(edge), target)
  }

  copied: u32? = if node.edges.is_empty() { none } else { @builder.add(node) }
  @copies[key] = copied
  copied
}
