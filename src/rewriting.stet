// Makes the spelling changes on a graph, and so on all of its forms at once.
//
// Each rule makes a new graph. A node is copied for each state that the rule can reach it in, and
// an edge's new label is what the rule puts out as it reads the old one.
import ./grammar { Grammar }
import ./graph { Builder, Graph, Node, TooLarge }
import ./tags { Tags }
import ./rules { Rule, State }

// A graph without tags is never allowed more work than this, which bounds its memory.
const max_work_each = 8_000_000

// A graph may always take this much work, however few forms it has.
const min_work = 100_000

// The work that a graph is worth, which is far less than building a whole trie would take.
pub fn usual_work(language: Grammar) -> Int { max(language.form_count() / 2, min_work) }

// Returns a graph whose paths are the finished words, or none if that's over `max_work` in all.
//
// Tags can keep nodes from being shared. That work isn't held against a grammar, or a selection
// could make it go through every form.
pub fn graph_of_words(language: Grammar, max_work: Int, tagged: Tags = Tags.blank()) -> Graph? {
  rewrite_all(language, tagged, max_work, max_work_each) catch TooLarge(_) {
    if tagged.are_blank() or graph_of_words(language, max_work) is none { return none }
    rewrite_all(language, tagged, Int.max_value(), Int.max_value()) catch TooLarge(_) {
      return none
    }
  }
}

fn rewrite_all(language: Grammar, tagged: Tags, max_work: Int, max_each: Int) -> Graph {
  var all = language.changes.map(change => Rule.change(change))
  all.push(:finish(language.alphabet))

  var forms = Graph.of_forms(language, min(max_work, max_each), tagged), work_left = max_work
  for rule in all {
    work_left -= forms.work
    var pass = Pass.new(language.alphabet.size(), min(work_left, max_each))
    start = pass.copy_node(rule, forms, forms.start, pass.state_number(State {}))
    forms = (take pass.builder).finish(start)
  }

  forms
}

// What a rule does with one symbol in one state. It puts out `from..to` of `Pass.outputs`.
type Move { next_state: u32, from: u32, to: u32 }

type Pass {
  builder: Builder,
  copies: Map<(u32, u32), u32> = Map(),  // the new node, by the old one and the state
  states: List<State> = [],
  state_numbers: Map<State, u32> = Map(),
  symbol_count: Size,
  moves: List<Move?> = [],  // For each state and symbol. Each is worked out when it's first needed.
  outputs: List<u8> = [],
}

// The marks are the last values of a byte, so adding this wraps them round to just below the
// letters.
const mark_count = u8(256 - Int(grammar.seam))

fn Pass.new(letter_count: Size, max_work: Int) -> Pass {
  Pass { builder: Builder.new(max_work), symbol_count: letter_count + mark_count }
}

fn Pass.copy_node(edit self, rule: Rule, before: Graph, number: u32, state: u32) -> u32 {
  if number == graph.end { return graph.end }
  if @copies.get((number, state)) is some(copied) { return copied }

  old_node = before.nodes[number]
  var node = Node {}
  node.edges.reserve(old_node.edges.size)
  for edge in old_node.edges {
    from = node.symbols.size
    var reached = state
    for symbol in old_node.label(edge) {
      move = @move(rule, reached, symbol)
      for at in move.from..move.to { node.symbols.push(@outputs[at]) }
      reached = move.next_state
    }

    @builder.spend(Int(edge.to - edge.from) + node.symbols.size - from)
    target = @copy_node(rule, before, edge.target, reached)
    node.edges.push(graph.Edge { ..edge, from: u32(from), to: u32(node.symbols.size), target })
  }

  copied = @builder.add(node)
  @copies[(number, state)] = copied
  copied
}

inline fn Pass.move(edit self, rule: Rule, state: u32, symbol: u8) -> Move {
  place = Int(state) * @symbol_count + (symbol +% mark_count)
  if @moves[place] is some(known) { return known }

  found = @work_out(rule, state, symbol)
  @moves[place] = found
  found
}

fn Pass.work_out(edit self, rule: Rule, state: u32, symbol: u8) -> Move {
  var next = copy @states[state]
  from = @outputs.size
  rule.step(edit next, symbol, edit @outputs)
  @builder.spend(16 + next.held.size + next.matched.size + @outputs.size - from)
  Move { next_state: @state_number(next), from: u32(from), to: u32(@outputs.size) }
}

fn Pass.state_number(edit self, state: State) -> u32 {
  number = @state_numbers.get_or_insert(state, u32(@states.size))
  if number == @states.size {
    @builder.spend(4 * @symbol_count)
    @states.push(state)
    @moves.grow_by(@symbol_count, none)
  }

  number
}
