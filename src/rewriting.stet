// Makes the spelling changes on a graph, and so on all of its forms at once.
//
// Each rule makes a new graph. A node is copied for each state that the rule can reach it in, and
// an edge's new label is what the rule puts out as it reads the old one. A wide node is split
// first, if it would have many copies.
import ./grammar { Grammar }
import ./graph { Builder, Graph, Node, TooLarge }
import ./pieces { Pieces }
import ./tags { Tags }
import ./rules { Rule, State }

// A graph without tags is never allowed more work than this, which bounds its memory.
const max_work_each = 8_000_000

// A node is split if that would save more edges than this.
pub const usual_min_saving = 1000

// Working out a move copies a state and looks up the next one, however few symbols it handles. That
// counts as the work of this many symbols.
const symbols_per_move = 16

// A new state takes a slot in `Pass.moves` for each symbol, used or not. Each counts as the work of
// this many symbols, so that the limit on work also bounds that table's memory.
const symbols_per_slot = 4

// The most work that may go into all of a grammar's graphs, and into any one of them.
type Budget { in_all: Int, each: Int }

// Returns a graph whose paths are the finished words, or none if that's over `max_work` in all.
pub fn graph_of_words(
  language: Grammar,
  max_work: Int,
  tagged: Tags = Tags.blank(),
  min_saving: Int = usual_min_saving,
) -> Graph? {
  usual = Budget { in_all: max_work, each: max_work_each }
  words = attempt(language, tagged, min_saving, usual)
  if words is not none or tagged.are_blank() { return words }

  // Tags can keep nodes from being shared. That work isn't held against a grammar, or a selection
  // could make it go through every form. So if it fits without them, it may take what they need.
  if attempt(language, Tags.blank(), min_saving, usual) is none { return none }
  attempt(language, tagged, min_saving, Budget { in_all: Int.max_value(), each: Int.max_value() })
}

fn attempt(language: Grammar, tagged: Tags, min_saving: Int, budget: Budget) -> Graph? {
  rewrite_all(language, tagged, min_saving, budget) catch TooLarge(_) { none }
}

fn rewrite_all(language: Grammar, tagged: Tags, min_saving: Int, budget: Budget) -> Graph {
  var all = language.changes.map(change => Rule.change(change))
  all.push(:finish(language.alphabet))

  var forms = Graph.of_forms(language, min(budget.in_all, budget.each), tagged)
  var work_left = budget.in_all
  for rule in all {
    work_left -= forms.work
    var pass = Pass.new(language.alphabet.size(), min(work_left, budget.each))
    drafts = pass.copy_graph(rule, forms, min_saving)
    forms = build(take pass.builder, drafts)
  }

  forms
}

// What a rule does with one symbol in one state. It puts out `from..to` of `Pass.outputs`.
type Move { next_state: u32, from: u32, to: u32 }

type Pass {
  builder: Builder,
  states: List<State> = [],
  state_numbers: Map<State, u32> = Map(),
  symbol_count: Size,
  moves: List<Move?> = [],  // For each state and symbol. Each is worked out when it's first needed.
  outputs: List<u8> = [],
}

// The marks are the last values of a byte, so adding this wraps them round to just below the
// letters.
const mark_count = u8(256 - Int(grammar.seam))

fn Pass.new(letter_count: Size, max_work: Int) -> Pass {
  Pass { builder: Builder.new(max_work), symbol_count: letter_count + mark_count }
}

// A new node, whose edges still lead to the numbers of other drafts. The start's number is 1.
type Draft { number: u32, node: Node }

// Returns drafts whose edges lead to later ones. It goes from the start, so that it knows all of a
// node's states before it copies that node.
fn Pass.copy_graph(edit self, rule: Rule, take before: Graph, min_saving: Int) -> List<Draft> {
  start = before.start
  var source = Pieces.new(before.into_nodes(), @symbol_count)
  var wanted = Wanted {}, drafts = List<Draft>()
  _ = wanted.add(source, start, @state_number(State {}))
  while wanted.nodes.pop((a, b) => source.comes_before(a, b)) is some(next) {
    copies = replace(edit wanted.copies[next], [])
    is_worth_splitting = copies.size > 1 and (copies.size - 1) * source.excess(next) > min_saving
    split: Node? = if is_worth_splitting { source.split(next, edit @builder) } else { none }
    old_node = split else source.nodes[next]
    for (state, number) in copies {
      node = @copy_node(rule, old_node, state, (to, reached) => wanted.add(source, to, reached))
      drafts.push(Draft { number, node })
    }
  }

  drafts
}

fn build(take builder: Builder, take drafts: List<Draft>) -> Graph {
  var built = List.filled(drafts.size + 1, graph.end)
  while drafts.pop() is some(draft) {
    var node = take draft.node
    for edit edge in node.edges { edge.target = built[edge.target] }
    built[draft.number] = builder.add(node)
  }

  builder.finish(built[1])
}

// The copies that a pass has found it needs.
type Wanted {
  numbers: Map<(u32, u32), u32> = Map(),  // the draft, by the old node and the state
  copies: List<List<(u32, u32)>> = [],    // For each old node, its states and their drafts.
  nodes: Heap<u32> = Heap(),              // the old nodes that are still to be copied
}

// Returns the number of the node's draft for that state.
inline fn Wanted.add(edit self, source: Pieces, node: u32, state: u32) -> u32 {
  if node == graph.end { return graph.end }

  count = @numbers.size
  number = @numbers.get_or_insert((node, state), u32(count + 1))
  if number > count {
    @copies.grow_to(source.nodes.size, [])
    if @copies[node].is_empty() { @nodes.push(node, (a, b) => source.comes_before(a, b)) }
    @copies[node].push((state, number))
  }

  number
}

// `copy_of` gives the new target for an old one and a state.
inline fn Pass.copy_node(
  edit self,
  rule: Rule,
  old_node: Node,
  state: u32,
  copy_of: fn(u32, u32) -> u32,
) -> Node {
  @builder.spend_on_node()
  var node = Node {}
  node.edges.reserve(old_node.edges.size)
  for edge in old_node.edges {
    from = node.symbols.size
    var reached = state
    for symbol in old_node.label(edge) {
      move = @move(rule, reached, symbol)
      for at in move.from..move.to { node.symbols.push(@outputs[at]) }
      reached = move.next_state
    }

    @builder.spend(Int(edge.to - edge.from) + node.symbols.size - from)
    target = copy_of(edge.target, reached)
    node.edges.push(graph.Edge { ..edge, from: u32(from), to: u32(node.symbols.size), target })
  }

  node
}

inline fn Pass.move(edit self, rule: Rule, state: u32, symbol: u8) -> Move {
  place = Int(state) * @symbol_count + (symbol +% mark_count)
  if @moves[place] is some(known) { return known }

  found = @work_out(rule, state, symbol)
  @moves[place] = found
  found
}

fn Pass.work_out(edit self, rule: Rule, state: u32, symbol: u8) -> Move {
  var next = copy @states[state]
  from = @outputs.size
  rule.step(edit next, symbol, edit @outputs)
  @builder.spend(symbols_per_move + next.held.size + next.matched.size + @outputs.size - from)
  Move { next_state: @state_number(next), from: u32(from), to: u32(@outputs.size) }
}

fn Pass.state_number(edit self, state: State) -> u32 {
  number = @state_numbers.get_or_insert(state, u32(@states.size))
  if number == @states.size {
    @builder.spend(symbols_per_slot * @symbol_count)
    @states.push(state)
    @moves.grow_by(@symbol_count, none)
  }

  number
}
