// Finds the paths of a graph that spell one word, by the numbers that the expander gives their
// ways.
//
// The search goes from the word's end back to its start. It's the ends of forms that share nodes,
// so few edges match at each step, however the stems are written. It also leaves no dead ends for
// the walk forward, which then gives the paths one at a time, in order.
import bitset { BitSet }
import ./graph { Graph }
import ./inlets { Inlets }
import ./tags { Supply, Tags }

pub type Routes { start: u32, tagged: Tags, inlets: Inlets }

// How many of the word's letters are left, and at which node. Every edge leads to a lower one.
type Position = (Int, u32)

// A position from which the rest of the word can be spelled, and the edges that do it.
type Place { exits: List<Exit>, supply: Supply }
type Exit { number_share: Int, tag: u32, place: Int }

// The first place is the word's end. `known` says whether a path from a place has some glosses.
type Walk { places: List<Place>, known: Map<(Int, List<u64>), Bool> = Map() }

// A path that has got as far as `place`. However it goes on, its number is at least this one.
type Beginning { number: Int, place: Int, needed: BitSet }

pub fn Routes.new(words: Graph, take tagged: Tags) -> Routes {
  Routes { start: words.start, tagged, inlets: Inlets.new(words) }
}

// Visits the number of each path that spells the word and is kept, in rising order.
pub fn Routes.each_path<E>(edit self, word: [u8], visit: fn(Int) fails E) {
  needed = @tagged.needed_at_start else return
  var walk = Walk { places: [Place { exits: [], supply: Supply.new() }] }
  start = @search_back(word, edit walk.places) else return
  if not walk.has_path(@tagged, start, needed) { return }

  // Where a node was split, the paths by one edge may lie between those by another.
  var waiting = Heap<Beginning>()
  waiting.push(Beginning { number: 0, place: start, needed }, is_earlier)
  while waiting.pop(is_earlier) is some(path) {
    if path.place == 0 { visit(path.number) }
    for at in 0..walk.places[path.place].exits.size {
      Exit { number_share, tag, place } = walk.places[path.place].exits[at]
      rest = @tagged.after(tag, path.needed) else continue
      if not walk.has_path(@tagged, place, rest) { continue }
      waiting.push(
        Beginning { number: path.number + number_share, place, needed: rest },
        is_earlier,
      )
    }
  }
}

inline fn is_earlier(a: Beginning, b: Beginning) -> Bool { a.number < b.number }

// Adds the word's places, and returns the one for its start, if any path spells it.
fn Routes.search_back(edit self, word: [u8], edit places: List<Place>) -> Int? {
  var place_at = Map<Position, Int>(), waiting = Heap<(Position, Int)>()
  place_at[(0, graph.end)] = 0
  waiting.push(((0, graph.end), 0), is_lower)

  // The lowest position comes first, so a place has all of its exits before it's searched from.
  while waiting.pop(is_lower) is some(((left, node), place)) {
    onward = copy places[place].supply
    @inlets.each_match(node, word[..word.size - left], inlet => {
      position = (left + Int(inlet.to - inlet.from), inlet.source)
      earlier = place_at.get_or_insert(position, places.size)
      if earlier == places.size {
        places.push(Place { exits: [], supply: Supply.new() })
        waiting.push((position, earlier), is_lower)
      }

      tag = inlet.tag
      places[earlier].exits.push(Exit { number_share: inlet.number_share, tag, place })
      places[earlier].supply.add(@tagged, tag, onward)
    })
  }

  place_at.get((word.size, @start))
}

inline fn is_lower(a: (Position, Int), b: (Position, Int)) -> Bool { a.0 < b.0 }

// Whether some path from the place has the needed glosses, and no unwanted one.
fn Walk.has_path(edit self, tagged: Tags, place: Int, needed: BitSet) -> Bool {
  if not @places[place].supply.may_meet(needed) { return false }
  if place == 0 or tagged.are_blank() { return true }

  key = (place, copy needed.key())
  if @known.get(key) is some(answer) { return answer }

  var found = false
  for at in 0..@places[place].exits.size {
    exit = @places[place].exits[at]
    found = tagged.after(exit.tag, needed) is some(rest) and @has_path(tagged, exit.place, rest)
    if found { break }
  }

  @known[key] = found
  found
}
