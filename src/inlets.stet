// Finds the edges into a node that may spell the end of some letters.
//
// Labels aren't enough to go by, since thousands of roots may each have their own edge for one
// suffix. So each node has a burst trie of the letters that lead to it, read backward. A crowded
// leaf splits by the letter before, and follows earlier edges to find that. It only does so when a
// search comes to it, so a run pays for just the leaves that its words need.
import ./graph { Graph }

// A leaf with more leads than this is split.
const max_leads_in_leaf = 8

// The most ways back that are followed from one edge, which bounds the memory.
const max_leads_of_inlet = 256

// An edge, as its target sees it. Its label is `from..to` of `Inlets.letters`.
pub data Inlet { source: u32, from: u32, to: u32, tag: u32, number_share: Int }

// One way back from an inlet, which has still to pass the letters `from..to` to get to `node`. It
// may divide into at most `room` leads.
type Lead { inlet: u32, from: u32, to: u32, node: u32, room: u32 }

// Once it's split, it only keeps the leads that can't be followed any further.
type Cell { leads: List<Lead> = [], is_split: Bool = false }

pub type Inlets {
  letters: List<u8> = [],
  all: List<Inlet> = [],
  by_target: List<List<u32>>,
  cells: List<Cell>,  // The first ones are the roots of the nodes' tries.
  cell_before: Map<(u32, u8), u32> = Map(),
}

pub fn Inlets.new(words: Graph) -> Inlets {
  var made = Inlets {
    by_target: List.filled(words.nodes.size, List<u32>()),
    cells: List.filled(words.nodes.size, Cell {}),
  }

  for source, node in words.nodes {
    first = u32(made.letters.size)
    made.letters.extend(node.symbols)
    for edge in node.edges {
      (inlet, from, to) = (u32(made.all.size), first + edge.from, first + edge.to)
      made.all.push(Inlet {
        source: u32(source),
        from,
        to,
        tag: edge.tag,
        number_share: edge.number_share,
      })

      made.by_target[edge.target].push(inlet)
      made.cells[edge.target].leads.push(Lead {
        inlet,
        from,
        to,
        node: u32(source),
        room: max_leads_of_inlet,
      })
    }
  }

  made
}

// Visits edges into the node whose labels are how the letters end. It may pass over one if no path
// to it spells the rest of them.
pub inline fn Inlets.each_match(edit self, node: u32, letters: [u8], visit: fn(Inlet)) {
  var found = List<u32>(), cell = node, rest = letters
  loop {
    if not @cells[cell].is_split and @cells[cell].leads.size > max_leads_in_leaf { @split(cell) }
    for lead in @cells[cell].leads {
      if rest.ends_with(@letters[Int(lead.from)..Int(lead.to)]) { found.push(lead.inlet) }
    }

    letter = rest.last() else break
    cell = @cell_before.get((cell, letter)) else break
    rest = rest[..rest.size - 1]
  }

  found.sort()
  found.dedup()
  for inlet in found { visit(@all[inlet]) }
}

fn Inlets.split(edit self, cell: u32) {
  var to_file = replace(edit @cells[cell], Cell { is_split: true }).leads
  while to_file.pop() is some(lead) {
    earlier = @by_target[lead.node].size
    if lead.from < lead.to {
      to = lead.to - 1
      next = @cell_before.get_or_insert((cell, @letters[to]), u32(@cells.size))
      if next == @cells.size { @cells.push(Cell {}) }
      @cells[next].leads.push(Lead { ..lead, to })
    } else if 1 <= earlier <= lead.room {
      room = lead.room / u32(earlier)
      for inlet in @by_target[lead.node] {
        Inlet { source, from, to, .. } = @all[inlet]
        to_file.push(Lead { inlet: lead.inlet, from, to, node: source, room })
      }
    } else {
      @cells[cell].leads.push(lead)
    }
  }
}
