// A burst trie, which counts words. A word is a run of letters, and a letter is its number in the
// alphabet. A word's first letters lead through the nodes, and the rest is its ending in a leaf.
import bytes
import ./endings { Count }
import ./leaf { Leaf, Run, Split, Totals }
import ./packing { Packing }

pub type LeafLimit = Int where it >= 1, "has to be at least 1"

// Each holds an index: of `ending_at_node`, or of `leaves`.
type Link = empty | node(u32) | leaf(u32)

const root = 0

pub type Trie {
  pub readonly packing: Packing,
  leaf_limit: LeafLimit,           // A leaf with more endings than this is split.
  links: List<Link> = [:empty],    // The root, and then each node's links, one for each letter.
  ending_at_node: List<Int> = [],  // The count of the word that ends at each node, or 0.
  leaves: List<Leaf> = [],
}

pub fn Trie.new(letter_count: Size, leaf_limit: LeafLimit) -> Trie {
  Trie { packing: Packing.new(letter_count), leaf_limit }
}

// Adds to the word's count.
pub fn Trie.add(edit self, word: [u8], count: Count = 1) {
  (place, depth) = @follow(word)
  if @links[place] is :node(node) {
    @ending_at_node[node] += count
  } else {
    index = @leaf_at(place)
    @leaves[index].add(@packing, word[depth..], count)
    @split_crowded(place)
  }
}

// Adds words that have been packed with their counts, none of which may be large.
pub fn Trie.add_packed(edit self, entries: [u64]) { @add_below(root, entries) }

fn Trie.add_below(edit self, place: Int, entries: [u64]) {
  var rest = entries
  while not rest.is_empty() {
    if @links[place] is :node(node) { return @pass_down(node, rest) }

    // The leaf takes as many as it can with at most one word too many.
    index = @leaf_at(place)
    taken = min(rest.size - 1, @leaf_limit - @leaves[index].size()) + 1
    @leaves[index].add_packed(proof_only(@packing), rest[..taken])
    @split_crowded(place)
    rest = rest[taken..]
  }
}

fn Trie.pass_down(edit self, node: u32, entries: [u64]) {
  groups = @packing.group(entries)
  @ending_at_node[node] += groups.count_without_letters()
  for letter in 0..@packing.letter_count {
    @add_below(@place_of(node, letter), groups.after(letter))
  }
}

// Returns the index of the leaf at a place that has no node, and makes one if it's empty.
inline fn Trie.leaf_at(edit self, place: Int) -> u32 {
  if @links[place] is :leaf(index) { return index }
  new_index = u32(@leaves.size)
  @links[place] = :leaf(new_index)
  @leaves.push(Leaf.new())
  new_index
}

// Goes down through the nodes until they or the word end. Returns the place of the last link in
// `links`, and how many letters led there.
inline fn Trie.follow(self, word: [u8]) -> (Int, Int) {
  var place = root, depth = 0
  while depth < word.size and @links[place] is :node(node) {
    place = @place_of(node, word[depth])
    depth += 1
  }

  (place, depth)
}

inline fn Trie.place_of(self, node: u32, letter: Int) -> Int {
  require 0 <= letter < @packing.letter_count

  1 + Int(node) * @packing.letter_count + letter
}

// Splits the leaf at this place if it has one ending too many. If all of them begin with one
// letter, the new leaf is just as crowded.
inline fn Trie.split_crowded(edit self, first: Int) {
  var place = first
  while @crowded_leaf(place) is some(index) {
    below = @links.size
    @split(place, index)
    letter = @links[below..].find_where(link => link is :leaf(_)) else return
    place = below + letter
  }
}

inline fn Trie.crowded_leaf(self, place: Int) -> u32? {
  if @links[place] is :leaf(index) and @leaves[index].size() > @leaf_limit { index } else { none }
}

// Replaces a leaf with a node, and a leaf below that for each letter that an ending began with.
fn Trie.split(edit self, place: Int, index: u32) {
  Split { empty_count, by_letter } = @leaves[index].split(@packing)
  kept = by_letter.sum(part => part.size()) + Int(empty_count > 0)
  if kept != @leaves[index].size() { panic("splitting a leaf changed the number of words") }

  @links[place] = :node(u32(@ending_at_node.size))
  @ending_at_node.push(empty_count)

  // The first part takes the old leaf's index, so that `leaves` has no holes.
  var free_index: u32? = index
  for part in take by_letter {
    if part.size() == 0 {
      @links.push(:empty)
    } else if free_index.take() is some(free) {
      @links.push(:leaf(free))
      @leaves[free] = part
    } else {
      @links.push(:leaf(u32(@leaves.size)))
      @leaves.push(part)
    }
  }
}

// A stretch of the listing that can be sorted and written without looking at the others. Its words
// all begin with `stem`.
pub type Section { pub readonly stem: List<u8>, content: Content }

type Content = word(Count) | endings(leaf: u32, prefix: List<u8>)

// Returns the sections that hold the words that begin with `prefix`, in order.
pub fn Trie.sections(self, prefix: [u8]) -> List<Section> {
  (top, depth) = @follow(prefix)
  var found = List<Section>(), to_visit: List<(Link, List<u8>)> = []
  to_visit.push((@links[top], copy prefix[..depth]))
  while to_visit.pop() is some((link, stem)) {
    match link {
      :empty => {}
      :leaf(index) => found.push(Section { stem, content: :endings(index, copy prefix[depth..]) })
      :node(node) => {
        if Count.of(@ending_at_node[node]) is some(count) {
          found.push(Section { stem, content: :word(count) })
        }

        for letter in reverse 0..@packing.letter_count {
          child = @links[@place_of(node, letter)]
          if child is not :empty { to_visit.push((child, stem + [u8(letter)])) }
        }
      }
    }
  }

  found
}

// Returns how many words have to be looked at to list the section.
pub fn Trie.size_of(self, section: Section) -> Int {
  if section.content is :endings(index, _) { @leaves[index].size() } else { 1 }
}

// Visits what follows the stem in each of the section's words, in order.
pub inline fn Trie.each_run(self, section: Section, visit: fn(Run)) {
  match section.content {
    :word(count) => visit(:single([], count))
    :endings(index, prefix) => @leaves[index].each_in_order(@packing, prefix, visit)
  }
}

// Counts the words that begin with `prefix`, which needs no sorting.
pub fn Trie.totals(self, prefix: [u8]) -> Totals {
  var totals = Totals {}
  for section in @sections(prefix) {
    totals.add(match section.content {
      :word(count) => Totals { words: 1, forms: count }
      :endings(index, rest) => @leaves[index].totals(@packing, rest)
    })
  }

  totals
}

// The bytes that aren't entries or spare are the nodes, and each leaf's header and bucket table.
pub data Memory {
  nodes: Int = 0,
  leaves: Int = 0,
  entry_bytes: Int = 0,
  spare_bytes: Int = 0,
  total_bytes: Int = 0,
}

pub fn Memory.add(edit self, more: Memory) {
  @nodes += more.nodes
  @leaves += more.leaves
  @entry_bytes += more.entry_bytes
  @spare_bytes += more.spare_bytes
  @total_bytes += more.total_bytes
}

pub program_only fn Trie.memory(self) -> Memory {
  entry_bytes = @leaves.sum(leaf => leaf.entry_bytes())
  Memory {
    nodes: @ending_at_node.size,
    leaves: @leaves.size,
    entry_bytes,
    spare_bytes: @leaves.sum(leaf => leaf.room_bytes()) - entry_bytes,
    total_bytes: bytes.memory_size(self) else panic("a trie is only lists of numbers"),
  }
}
