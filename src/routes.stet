// Finds the paths of a graph that spell one word. A node's edges are in the order of their choices,
// so a path's place among all the paths is the number that the expander gives its way.
//
// The search goes from the word's end back to its start. It's the ends of forms that share nodes,
// so few edges match at each step, however the stems are written. It also leaves no dead ends for
// the walk forward, which then gives the paths one at a time, in order.
import bitset { BitSet }
import ./graph { Graph }
import ./inlets { Inlets }
import ./tags { Supply, Tags }

pub type Routes { start: u32, tagged: Tags, inlets: Inlets }

// How many of the word's letters are left, and at which node. Every edge leads to a lower one.
type Position = (Int, u32)

// A position from which the rest of the word can be spelled, and the edges that do it, in order.
type Place { exits: List<Exit>, supply: Supply }
type Exit { paths_before: Int, tag: u32, place: Int }

// The first place is the word's end. `fruitless` has each place from which no path had the glosses
// that were needed, with those glosses.
type Walk { places: List<Place>, fruitless: Set<(Int, List<u64>)> = Set() }

pub fn Routes.new(words: Graph, take tagged: Tags) -> Routes {
  Routes { start: words.start, tagged, inlets: Inlets.new(words) }
}

// Visits the number of each path that spells the word and is kept, in rising order.
pub fn Routes.each_path<E>(edit self, word: [u8], visit: fn(Int) fails E) {
  needed = @tagged.needed_at_start else return
  var walk = Walk { places: [Place { exits: [], supply: Supply.new() }] }
  start = @search_back(word, edit walk.places) else return
  _ = walk.follow(@tagged, start, needed, 0, visit)
}

// Adds the word's places, and returns the one for its start, if any path spells it.
fn Routes.search_back(edit self, word: [u8], edit places: List<Place>) -> Int? {
  var place_at = Map<Position, Int>(), waiting = Heap<(Position, Int)>()
  place_at[(0, graph.end)] = 0
  waiting.push(((0, graph.end), 0), is_lower)

  // The lowest position comes first, so a place has all of its exits before it's searched from.
  while waiting.pop(is_lower) is some(((left, node), place)) {
    places[place].exits.sort_by(exit => exit.paths_before)
    onward = copy places[place].supply
    @inlets.each_match(node, word[..word.size - left], inlet => {
      position = (left + Int(inlet.to - inlet.from), inlet.source)
      earlier = place_at.get_or_insert(position, places.size)
      if earlier == places.size {
        places.push(Place { exits: [], supply: Supply.new() })
        waiting.push((position, earlier), is_lower)
      }

      tag = inlet.tag
      places[earlier].exits.push(Exit { paths_before: inlet.paths_before, tag, place })
      places[earlier].supply.add(@tagged, tag, onward)
    })
  }

  place_at.get((word.size, @start))
}

inline fn is_lower(a: (Position, Int), b: (Position, Int)) -> Bool { a.0 < b.0 }

// Visits the paths from a place that have the needed glosses, and returns whether there were any.
// `number` counts the paths that come before all of those that go this way.
fn Walk.follow<E>(
  edit self,
  tagged: Tags,
  place: Int,
  needed: BitSet,
  number: Int,
  visit: fn(Int) fails E,
) -> Bool {
  if not @places[place].supply.may_meet(needed) { return false }
  if place == 0 {
    visit(number)
    return true
  }

  key = (place, copy needed.key())
  if @fruitless.has(key) { return false }

  var has_path = false
  for at in 0..@places[place].exits.size {
    exit = @places[place].exits[at]
    rest = tagged.after(exit.tag, needed) else continue
    if @follow(tagged, exit.place, rest, number + exit.paths_before, visit) { has_path = true }
  }

  if not has_path { @fruitless.put(key) }
  has_path
}
