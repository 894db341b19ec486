// A burst trie, which counts words. A word is a run of letters, and a letter is its number in the
// alphabet. A word's first letters lead through the nodes, and the rest is its ending in a leaf.
part proofs/trie, proofs/trie_order

import bytes
import ./endings { Count }
import ./leaf { Leaf, Run, Sorted, Split, Totals }
import ./packing { Packing, groups_keep_counts }
import ./tally { Line, is_in_order, total }

pub type LeafLimit = Int where it >= 1, "has to be at least 1"

// Each holds an index: of `ending_at_node`, or of `leaves`.
type Link = empty | node(u32) | leaf(u32)

const root = 0

pub type Trie {
  pub readonly packing: Packing,
  leaf_limit: LeafLimit,           // A leaf with more endings than this is split.
  links: List<Link> = [:empty],    // The root, and then each node's links, one for each letter.
  ending_at_node: List<Int> = [],  // The count of the word that ends at each node, or 0.
  leaves: List<Leaf> = [],
  places: ProofOnly<List<Place>> = proof_only([Place { stem: [], parent: root }]),
}
  claim is_tree(@links, @places, @packing.letter_count)
  claim have_targets(@links, @ending_at_node.size, @leaves.size)
  claim @links.size == 1 + @ending_at_node.size * @packing.letter_count
  claim every count in @ending_at_node { count >= 0 }
  claim every leaf in @leaves { leaf.suits(@packing) }

// The count that the trie has for a word, or 0.
pub spec fn Trie.count_for(self, word: [u8]) -> Int { @count_from(@links[root], word) }

spec fn Trie.count_from(self, link: Link, rest: [u8]) -> Int {
  decreases rest.size

  match link {
    :empty => 0
    :leaf(index) => if @leaves.get(index) is some(leaf) {
      leaf.count_for(@packing, rest)
    } else {
      0
    }
    :node(node) => {
      letter = rest.first() else return @ending_at_node.get(node) else 0
      if letter >= @packing.letter_count { return 0 }
      @count_from(@links.get(child_of(node, letter, @packing.letter_count)) else :empty, rest[1..])
    }
  }
}

pub fn Trie.new(letter_count: Size, leaf_limit: LeafLimit) -> Trie {
  claim every word: List<u8> { result.count_for(word) == 0 }

  Trie { packing: Packing.new(letter_count), leaf_limit }
}

// Adds to the word's count.
pub fn Trie.add(edit self, word: [u8], count: Count = 1) {
  claim every other: List<u8> {
    @count_for(other) == (old self).count_for(other) + if other == word { count } else { 0 }
  }

  if not @packing.can_spell(word) { panic("a word has a letter that isn't the language's") }
  (place, depth) = @follow(word)
  if @links[place] is :node(node) {
    @add_at_node(proof_only(place), node, count)
  } else {
    index = @leaf_at(place)
    spec before = self
    @leaves[index].add(@packing, word[depth..], count)
    proof changes_at(before, self, place)
    @split_crowded(place)
  }
}

// Adds words that have been packed with their counts, none of which may be large.
pub fn Trie.add_packed(edit self, entries: [u64]) {
  proved require @packing.are_ready(entries)
  claim every word: List<u8> {
    @count_for(word) == (old self).count_for(word) + @packing.tallied(entries, word)
  }

  @add_below(root, entries)
}

inline fn Trie.add_at_node(edit self, place: ProofOnly<Int>, node: u32, count: Int) {
  proved require @links.get(place) == :node(node), count >= 0
  claim @places == old @places, @links == old @links
  claim every word: List<u8> {
    @count_for(word)
      == (old self).count_for(word) + if word == @places[place].stem { count } else { 0 }
  }

  @ending_at_node[node] += count
  proof changes_at(old self, self, place)
}

fn Trie.add_below(edit self, place: Int, entries: [u64]) {
  proved require @packing.are_ready(entries), 0 <= place < @places.size
  spec stem = (old @places)[place].stem
  claim @packing == old @packing, (old @places).is_prefix_of(@places)
  claim every word: List<u8> {
    @count_for(word) == (old self).count_for(word) + gain(@packing, stem, entries, word)
  }

  var rest = entries
  while not rest.is_empty() {
    invariant @packing == old @packing,
      (old @places).is_prefix_of(@places),
      @packing.are_ready(rest)
    invariant every word: List<u8> {
      @count_for(word) + gain(@packing, stem, rest, word)
        == (old self).count_for(word) + gain(@packing, stem, entries, word)
    }

    if @links[place] is :node(node) { return @pass_down(proof_only(place), node, rest) }

    // The leaf takes as many as it can with at most one word too many.
    index = @leaf_at(place)
    taken = min(rest.size - 1, @leaf_limit - @leaves[index].size()) + 1
    spec before = self
    @leaves[index].add_packed(proof_only(@packing), rest[..taken])
    proof changes_at(before, self, place)
    prove every word: List<u8> {
      @count_for(word) == before.count_for(word) + gain(@packing, stem, rest[..taken], word)
    }

    @split_crowded(place)
    rest = rest[taken..]
  }
}

fn Trie.pass_down(edit self, place: ProofOnly<Int>, node: u32, entries: [u64]) {
  proved require @packing.are_ready(entries), @links.get(place) == :node(node)
  spec stem = (old @places)[place].stem
  claim @packing == old @packing, (old @places).is_prefix_of(@places)
  claim every word: List<u8> {
    @count_for(word) == (old self).count_for(word) + gain(@packing, stem, entries, word)
  }

  proof groups_keep_counts(@packing, entries)
  groups = @packing.group(entries)
  @add_at_node(place, node, groups.count_without_letters())
  for letter in 0..@packing.letter_count {
    invariant @packing == old @packing, (old @places).is_prefix_of(@places)
    invariant every word: List<u8> {
      @count_for(word)
        == (old self).count_for(word)
          + if word.size <= stem.size or word[stem.size] < letter {
            gain(@packing, stem, entries, word)
          } else {
            0
          }
    }

    proof has_child(old self, place, node, letter)
    proof gains_below(@packing, stem, entries, u8(letter))
    @add_below(@place_of(node, letter), groups.after(letter))
  }
}

// Returns the index of the leaf at a place that has no node, and makes one if it's empty.
inline fn Trie.leaf_at(edit self, place: Int) -> u32 {
  proved require 0 <= place < @links.size, @links[place] is not :node(_)
  claim @places == old @places, @links[place] == :leaf(result)
  claim every word: List<u8> { @count_for(word) == (old self).count_for(word) }

  if @links[place] is :leaf(index) { return index }
  new_index = u32(@leaves.size)
  @links[place] = :leaf(new_index)
  @leaves.push(Leaf.new())
  proof changes_at(old self, self, place)
  new_index
}

// Goes down through the nodes until they or the word end. Returns the place of the last link in
// `links`, and how many letters led there.
inline fn Trie.follow(self, word: [u8]) -> (Int, Int) {
  claim 0 <= result.0 < @links.size, 0 <= result.1 <= word.size
  claim @places[result.0].stem == word[..result.1]
  claim result.1 == word.size or @links[result.0] is not :node(_)

  var place = root, depth = 0
  while depth < word.size and @links[place] is :node(node) {
    place = @place_of(node, word[depth])
    depth += 1
  }

  (place, depth)
}

inline fn Trie.place_of(self, node: u32, letter: Int) -> Int {
  require 0 <= letter < @packing.letter_count
  claim result == child_of(node, letter, @packing.letter_count)

  1 + Int(node) * @packing.letter_count + letter
}

// Splits the leaf at this place if it has one ending too many. If all of them begin with one
// letter, the new leaf is just as crowded.
inline fn Trie.split_crowded(edit self, first: Int) {
  claim (old @places).is_prefix_of(@places)
  claim every word: List<u8> { @count_for(word) == (old self).count_for(word) }

  var place = first
  while @crowded_leaf(place) is some(index) {
    below = @links.size
    @split(place, index)
    letter = @links[below..].find_where(link => link is :leaf(_)) else return
    place = below + letter
  }
}

inline fn Trie.crowded_leaf(self, place: Int) -> u32? {
  if @links[place] is :leaf(index) and @leaves[index].size() > @leaf_limit { index } else { none }
}

// Replaces a leaf with a node, and a leaf below that for each letter that an ending began with.
fn Trie.split(edit self, place: Int, index: u32) {
  proved require @links.get(place) == :leaf(index)
  claim (old @places).is_prefix_of(@places)

  // No word is lost or changes its count, even one that ends exactly here.
  claim every word: List<u8> { @count_for(word) == (old self).count_for(word) }

  Split { empty_count, by_letter } = @leaves[index].split(@packing)
  spec split = Split { empty_count, by_letter }
  kept = by_letter.sum(part => part.size()) + Int(empty_count > 0)
  if kept != @leaves[index].size() { panic("splitting a leaf changed the number of words") }

  @links[place] = :node(u32(@ending_at_node.size))
  @ending_at_node.push(empty_count)

  // The first part takes the old leaf's index, so that `leaves` has no holes.
  var free_index: u32? = index
  spec (links, leaves) = (@links, @leaves)
  for letter, part in take by_letter {
    invariant @links.size == links.size + letter, @links[..links.size] == links
    invariant have_targets(@links, @ending_at_node.size, @leaves.size),
      every leaf in @leaves { leaf.suits(@packing) }
    invariant free_index is none or (free_index == index and not @links.has(:leaf(index)))
    invariant @leaves.size >= leaves.size,
      every i in 0..leaves.size { i == index or identical(@leaves[i], leaves[i]) }
    invariant every i in 0..letter {
      leads_to(@links[links.size + i], @leaves, split.by_letter[i])
    }

    if part.size() == 0 {
      @links.push(:empty)
    } else if free_index.take() is some(free) {
      @links.push(:leaf(free))
      @leaves[free] = part
    } else {
      @links.push(:leaf(u32(@leaves.size)))
      @leaves.push(part)
    }
  }

  @places = proof_only(@places + children(@places, place, @packing.letter_count))
  proof grows(old self, place, @links, @places)
  prove every rest: List<u8> {
    @count_from(@links[place], rest) == split.count_for(@packing, rest)
  } by {
    if rest.size > 0 and rest[0] < @packing.letter_count {
      unfold child_of(u32((old @ending_at_node).size), rest[0], @packing.letter_count)
      prove leads_to(@links[links.size + rest[0]], @leaves, split.by_letter[rest[0]])
    }
  }

  proof changes_at(old self, self, place)
}

// A stretch of the listing that can be sorted and written without looking at the others. Its words
// all begin with `stem`.
pub type Section { pub readonly stem: List<u8>, content: Content }

type Content = word(Count) | endings(leaf: u32, prefix: List<u8>)

// Returns the sections that hold the words that begin with `prefix`, in order.
pub fn Trie.sections(self, prefix: [u8]) -> List<Section> {
  claim are_in_order(result)
  claim every word: List<u8> {
    @count_in_all(result, word) == if word.starts_with(prefix) { @count_for(word) } else { 0 }
  }

  (top, depth) = @follow(prefix)
  spec rest = prefix[depth..]
  var found = List<Section>()
  var to_visit: List<Visit> = [Visit { link: @links[top], stem: prefix[..depth] }]
  proof begins_at(self, top, prefix, depth)
  loop {
    invariant are_in_order(found),
      are_stacked(to_visit),
      every visit in to_visit { all_precede(found, visit.stem) }
    invariant rest.is_empty() or every visit in to_visit { visit.link is not :node(_) }
    invariant every word: List<u8> {
      @count_in_all(found, word) + @count_to_visit(to_visit, rest, word)
        == if word.starts_with(prefix) { @count_for(word) } else { 0 }
    }

    spec stack = to_visit
    Visit { link, stem } = to_visit.pop() else break
    prove stack == to_visit + [Visit { link, stem }],
      all_follow(stem, to_visit),
      all_precede(found, stem)
    prove every visit in to_visit { stem < visit.stem } by { stay_apart(stem, visit.stem, []) }
    match link {
      :empty => {}
      :leaf(index) => found.push(Section { stem, content: :endings(index, copy prefix[depth..]) })
      :node(node) => {
        if Count.of(@ending_at_node[node]) is some(count) {
          found.push(Section { stem, content: :word(count) })
        }

        @push_children(node, stem, edit to_visit, proof_only(found))
      }
    }
  }

  found
}

type Visit { link: Link, stem: List<u8> }

// Pushes the node's links, with the first letter's on top.
inline fn Trie.push_children(
  self,
  node: u32,
  stem: [u8],
  edit to_visit: List<Visit>,
  found: ProofOnly<List<Section>>,
) {
  proved require are_stacked(to_visit),
    all_follow(stem, to_visit),
    every visit in to_visit { all_precede(found, visit.stem) }
  proved require every section in found {
    section.precedes(stem) or (section.stem == stem and section.content is :word(_))
  }

  claim are_stacked(to_visit), every visit in to_visit { all_precede(found, visit.stem) }
  claim every word: List<u8> {
    @count_to_visit(to_visit, [], word)
      == @count_to_visit(old to_visit, [], word) + @count_below(node, stem, 0, word)
  }

  prove every letter in 0..@packing.letter_count {
    all_follow(stem + [u8(letter)], to_visit) and all_precede(found, stem + [u8(letter)])
  } by {
    goes_between(found, stem, u8(letter), to_visit)
  }

  for letter in reverse 0..@packing.letter_count {
    invariant are_stacked(to_visit), every visit in to_visit { all_precede(found, visit.stem) }
    invariant every next in 0..letter { all_follow(stem + [u8(next)], to_visit) }
    invariant every word: List<u8> {
      @count_to_visit(to_visit, [], word)
        == @count_to_visit(old to_visit, [], word) + @count_below(node, stem, letter, word)
    }

    child = @links[@place_of(node, letter)]
    if child is not :empty {
      to_visit.push(Visit { link: child, stem: stem + [u8(letter)] })
    }
  }
}

// Returns how many words have to be looked at to list the section.
pub fn Trie.size_of(self, section: Section) -> Int {
  if section.content is :endings(index, _) { @leaves[index].size() } else { 1 }
}

// Visits what follows the stem in each of the section's words, in order.
pub inline fn Trie.each_run(self, section: Section, visit: fn(Run)) {
  @sorted(section).each_run(@packing, visit)
}

fn Trie.sorted(self, section: Section) -> Sorted {
  spec lines = result.lines(@packing)
  claim is_in_order(lines),
    section.content is :endings(_, _) or every line in lines { line.word.is_empty() }
  claim every rest: List<u8> { total(lines, rest) == @count_in(section.content, rest) }

  match section.content {
    :word(count) => Sorted.of_empty(count)
    :endings(index, prefix) => {
      if not @packing.can_spell(prefix) { panic("a prefix has a letter that isn't the language's") }
      @leaves[index].sorted(@packing, prefix)
    }
  }
}

// The lines that come from listing each of the prefix's sections in turn, as a lexicon does. This
// is only here for its claims.
pub fn Trie.listing(self, prefix: [u8]) -> ProofOnly<List<Line>> {
  // The words are in the language's order, and none is there twice.
  claim is_in_order(result)

  // Each word with the prefix has its count in the trie, and no other word is listed.
  claim every word: List<u8> {
    total(result, word) == if word.starts_with(prefix) { @count_for(word) } else { 0 }
  }

  sections = @sections(prefix)
  spec var listed: [Line] = []
  for at, section in sections {
    invariant is_in_order(listed),
      every word: List<u8> { total(listed, word) == @count_in_all(sections[..at], word) }
    invariant every later in at..sections.size {
      every line in listed { line.word < sections[later].stem }
    }

    _sorted = @sorted(section)
    spec lines = _sorted.lines(@packing)
    proof lists_section(listed, section, lines)
    prove every later in at + 1..sections.size {
      every line in after_stem(section.stem, lines) { line.word < sections[later].stem }
    } by {
      comes_before(section, lines, sections[later].stem)
    }

    spec listed = listed + after_stem(section.stem, lines)
  }

  proof_only(listed)
}

// The spec's rule, for a trie that's given these forms and splits at any limit. It's never run.
pub fn list_forms(
  forms: [List<u8>],
  letter_count: Size,
  limit: LeafLimit,
) -> ProofOnly<List<Line>> {
  // The listing is what sorting and tallying the forms would give.
  claim is_in_order(result),
    every word: List<u8> { total(result, word) == forms.count(form => form == word) }

  var trie = Trie.new(letter_count, limit)
  for at, form in forms {
    invariant every word: List<u8> {
      trie.count_for(word) == forms[..at].count(each => each == word)
    }

    trie.add(form)
  }

  trie.listing([])
}

// Counts the words that begin with `prefix`, which needs no sorting.
pub fn Trie.totals(self, prefix: [u8]) -> Totals {
  var totals = Totals {}
  for section in @sections(prefix) {
    totals.add(match section.content {
      :word(count) => Totals { words: 1, forms: count }
      :endings(index, rest) => @leaves[index].totals(@packing, rest)
    })
  }

  totals
}

// The bytes that aren't entries or spare are the nodes, and each leaf's header and bucket table.
pub data Memory {
  nodes: Int = 0,
  leaves: Int = 0,
  entry_bytes: Int = 0,
  spare_bytes: Int = 0,
  total_bytes: Int = 0,
}

pub fn Memory.add(edit self, more: Memory) {
  @nodes += more.nodes
  @leaves += more.leaves
  @entry_bytes += more.entry_bytes
  @spare_bytes += more.spare_bytes
  @total_bytes += more.total_bytes
}

pub program_only fn Trie.memory(self) -> Memory {
  entry_bytes = @leaves.sum(leaf => leaf.entry_bytes())
  Memory {
    nodes: @ending_at_node.size,
    leaves: @leaves.size,
    entry_bytes,
    spare_bytes: @leaves.sum(leaf => leaf.room_bytes()) - entry_bytes,
    total_bytes: bytes.memory_size(self) else panic("a trie is only lists of numbers"),
  }
}
