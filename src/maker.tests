import sim

const source = "letters a b\n<x> = a #A | b\nwords <x> <x> <x> <x>\nchange ab -> b"

test "a graph that a check has needed isn't built again, for another or for the command" {
  language = grammar.parse(source)
  var maker = Maker.new(language), found = 0
  expect sim.bytes_allocated(() => found += Int(maker.graph() is not none)) > 0
  expect sim.bytes_allocated(() => found += Int(maker.graph() is not none)) == 0

  blank = Tags.blank()
  expect sim.bytes_allocated(() => found += Int(maker.take_graph(blank) is not none)) == 0
  expect found == 3
}

test "a command gets the same graph, or none, whether or not a check came first" {
  language = grammar.parse(source)
  tagged = Tags.new(language, each(Selection {}, Selection { wanted: ["A"] }))
  graph_work = each(0, 1_000_000)
  var fresh = Maker.new(language, graph_work), checked = Maker.new(language, graph_work)
  expect (checked.graph() is none) == (graph_work == 0)
  expect checked.take_graph(tagged) == fresh.take_graph(tagged)
}
