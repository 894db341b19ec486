// Finds a language's forms by how their words begin, so that the trie can be built a branch at a
// time. A small branch fits in a core's cache, and no other branch has any of its words.
part proofs/branches

import ./fingerprint { Fingerprint, empty_form }
import ./graph { Graph }
import ./packing { Packing, count_of, joins_entries, large_count, reads_back }
import ./trie { Trie }

// A node with at most this many paths keeps them all packed, until the table for that is full.
const max_tails_each = 256
const max_tails = 1 << 20

// The most edges that a node takes in from the nodes that it skips to.
const max_merged_edges = 64

// A branch with more forms than this is divided until its endings are short enough to pack.
const max_unpacked_paths = 256

// The prefixes that one core searches for at a time.
const prefixes_on_trail = 256

// Its label is `size` letters from `letters_at`. `key` has as many of them as fit. `paths_before`
// counts the paths by its node's earlier edges.
type Edge { letters_at: u32, size: u32, target: u32, key: u64, paths_before: Int = 0 }

// Its edges are `from..to`, in the order of their labels. `longest` is the most letters on a path
// from it, and `tails_at` is where the keys of its paths begin.
type Node { from: u32, to: u32, paths: Int, longest: Int, tails_at: u32? }

// A graph of finished words, laid out for searching.
pub type WordGraph {
  packing: Packing,
  letters: List<u8> = [],
  edges: List<Edge> = [],
  nodes: List<Node> = [Node { from: 0, to: 0, paths: 1, longest: 0, tails_at: 0 }],
  tails: List<u64> = [0],
  // Item n covers every path that begins with one of the first n edges. Only a check reads them.
  fingerprints: List<Fingerprint> = [Fingerprint {}],
  start: u32,
}
  claim @packing.is_word(@letters), every edge in @edges { edge.has_key(@packing, @letters) }
  claim every node in @nodes {
    node.sums_up(@edges, @nodes) and node.has_tails(@packing, @tails)
  }

pub fn WordGraph.new(words: Graph, letter_count: Size) -> WordGraph {
  var made = WordGraph { packing: Packing.new(letter_count), start: words.start }
  for node in words.nodes[1..] { made.add_node(node) }
  made
}

fn WordGraph.add_node(edit self, node: graph.Node) {
  if not @packing.can_spell(node.symbols) { panic("a finished word has only letters") }
  merges = @should_merge(node)
  var edges = List<Edge>()
  for edge in node.edges {
    invariant @packing == old @packing, every each in edges { each.has_key(@packing, @letters) }

    label = node.label(edge)
    if merges and is_skip(edge) {
      edges.extend(@edges_from(edge.target))
    } else {
      edges.push(Edge {
        letters_at: u32(@letters.size),
        size: u32(label.size),
        target: edge.target,
        key: @packing.pack(label.first_items(@packing.capacity)),
      })

      @letters.extend(label)
    }
  }

  edges.sort_by(edge => @label(edge))
  var paths = 0, longest = 0
  for at, edit edge in edges {
    invariant longest >= 0,
      are_within(edges[..at], @nodes, longest),
      paths == paths_along(edges[..at], @nodes)

    edge.paths_before = paths
    paths += @nodes[edge.target].paths
    longest = max(longest, edge.size + @nodes[edge.target].longest)
    @add_fingerprint(edge)
  }

  from = @edges.size
  spec (before, added) = (self, edges)
  @edges.append(edges)
  @nodes.push(Node { from: u32(from), to: u32(@edges.size), paths, longest, tails_at: none })
  proof adds_node(before, added, @nodes[@nodes.size - 1])
  if paths <= max_tails_each and longest <= @packing.capacity and @tails.size < max_tails {
    @keep_tails(u32(@nodes.size - 1))
  }
}

fn WordGraph.keep_tails(edit self, number: u32) {
  proved require number < @nodes.size, @nodes[number].longest <= @packing.capacity

  var keys = List<u64>()
  @add_entries(number, 0, 0, edit keys)
  @nodes[number].tails_at = u32(@tails.size)
  @tails.extend(keys)
}

fn WordGraph.add_fingerprint(edit self, edge: Edge) {
  target = @nodes[edge.target]
  onward = if edge.target == graph.end {
    empty_form
  } else {
    @fingerprint_by(target.from, target.to)
  }

  @fingerprints.push(@fingerprints[@fingerprints.size - 1].plus(onward.after(@label(edge))))
}

// That of the paths that begin with edges `from..to`.
fn WordGraph.fingerprint_by(self, from: u32, to: u32) -> Fingerprint {
  @fingerprints[to].minus(@fingerprints[from])
}

// An optional part has such an edge.
fn is_skip(edge: graph.Edge) -> Bool { edge.from == edge.to and edge.target != graph.end }

// Whether to replace the node's skips with the edges that follow them, so that a search has fewer
// nodes to look in. Two skips to one node are left, since a branch takes those as one strand.
fn WordGraph.should_merge(self, node: graph.Node) -> Bool {
  var targets = List<u32>(), following = 0
  for edge in node.edges {
    if not is_skip(edge) { continue }
    following += @edges_from(edge.target).size
    if following > max_merged_edges or targets.has(edge.target) { return false }
    targets.push(edge.target)
  }

  true
}

inline fn WordGraph.edges_from(self, number: u32) -> [Edge] {
  @edges[Int(@nodes[number].from)..Int(@nodes[number].to)]
}

inline fn WordGraph.label(self, edge: Edge) -> [u8] {
  @letters[Int(edge.letters_at)..Int(edge.letters_at) + edge.size]
}

// Edges `from..to` of one node. A branch's prefix leads `offset` letters into each of them, in
// `ways` different ways, and each has letters left after that.
type Strand { from: u32, to: u32, offset: u32, ways: Int }

// The forms whose words begin with `prefix`. `count` of them are just that, and the rest go on by
// its strands.
pub type Branch { pub readonly prefix: List<u8>, count: Int = 0, strands: List<Strand> = [] }

// Whether it has no word but its prefix, and so can't be divided any further.
pub fn Branch.is_only_prefix(self) -> Bool { @strands.is_empty() }

// Whether the word falls in the branch's range of the listing.
pub fn Branch.covers(self, word: [u8]) -> Bool {
  if @is_only_prefix() { word == @prefix } else { word.starts_with(@prefix) }
}

// Nodes that a branch's prefix leads exactly to, each with the number of ways that it does.
type Arrivals = Heap<(u32, Int)>

// The way to the last prefix that was searched for. Item n of `steps` has the count and the strands
// after n of its letters.
type Trail { letters: List<u8> = [], steps: List<Branch> }

// Returns the branch for a prefix, which has no forms if no word begins with that.
pub fn WordGraph.branch(self, prefix: [u8]) -> Branch {
  var trail = @new_trail()
  @search(edit trail, prefix)
}

// Does the same for many, on all cores. The first letters may have a strand for every stem, so the
// prefixes are taken in sorted order, where each can go on from the one before.
pub fn WordGraph.branches(self, prefixes: [List<u8>]) -> List<Branch> {
  order = prefixes.sorted_indexes((a, b) => a < b)
  var sorted = List.filled(prefixes.size, Branch { prefix: [] }), found = copy sorted
  sorted.parallel_chunks(prefixes_on_trail, (first, edit chunk) => {
    var trail = @new_trail()
    for at, edit branch in chunk { branch = @search(edit trail, prefixes[order[first + at]]) }
  })

  for at, branch in take sorted { found[order[at]] = branch }
  found
}

// Returns how many ways make each whole word. It's quickest if they're sorted.
pub fn WordGraph.counts(self, words: [List<u8>]) -> List<Int> {
  var counts = List.filled(words.size, 0)
  counts.parallel_chunks(prefixes_on_trail, (first, edit chunk) => {
    var trail = @new_trail()
    for at, edit count in chunk { count = @search(edit trail, words[first + at]).count }
  })

  counts
}

fn WordGraph.new_trail(self) -> Trail {
  var root = Branch { prefix: [] }, arrivals = Arrivals()
  arrive(edit arrivals, @start, 1)
  @go_on(edit arrivals, edit root)
  Trail { steps: [root] }
}

fn WordGraph.search(self, edit trail: Trail, prefix: [u8]) -> Branch {
  shared = trail.letters.common_prefix(prefix).size
  trail.letters.truncate(shared)
  trail.steps.truncate(shared + 1)
  for at in shared..prefix.size {
    if trail.steps[at].strands.is_empty() { return Branch { prefix } }
    trail.steps.push(@step(trail.steps[at].strands, prefix[at]))
    trail.letters.push(prefix[at])
  }

  Branch { ..trail.steps[prefix.size], prefix }
}

// Returns the count and the strands after one more letter.
fn WordGraph.step(self, strands: [Strand], letter: u8) -> Branch {
  var next = Branch { prefix: [] }, arrivals = Arrivals()
  for strand in strands {
    from = @end_of_letters(strand, Int(letter))
    rest = Strand { ..strand, from }
    if from == strand.to or @next_letter(rest) != letter { continue }
    to = @end_of_letters(rest, Int(letter) + 1)
    @add_strand(Strand { ..strand, from, to, offset: strand.offset + 1 }, edit arrivals, edit next)
  }

  @go_on(edit arrivals, edit next)
  next
}

// Splits a branch by its next letter, and returns its children in order. If its prefix is a word,
// the first child has only that.
pub fn WordGraph.divide(self, branch: Branch) -> List<Branch> {
  var children = List<Branch>(), arrivals = Arrivals(), rest = copy branch.strands
  if branch.count > 0 {
    children.push(Branch { prefix: branch.prefix, count: branch.count })
  }

  while not rest.is_empty() {
    var letter = u8.max_value()
    for strand in rest { letter = min(letter, @next_letter(strand)) }

    var child = Branch { prefix: concat([branch.prefix, [letter]]) }
    for edit strand in rest {
      if @next_letter(strand) != letter { continue }
      to = @end_of_letters(strand, Int(letter) + 1)
      @add_strand(Strand { ..strand, to, offset: strand.offset + 1 }, edit arrivals, edit child)
      strand.from = to
    }

    rest.retain(strand => strand.from < strand.to)
    @go_on(edit arrivals, edit child)
    children.push(child)
  }

  if not @is_division(branch, children) { panic("dividing a branch changed its forms") }
  children
}

// Whether the children are in order, and together have each of the branch's words as often as it
// does. It goes by the edges' own labels, and so doesn't trust the search that made the strands.
fn WordGraph.is_division(self, branch: Branch, children: [Branch]) -> Bool {
  var together = Fingerprint {}
  for at, child in children {
    if at > 0 and children[at - 1].prefix >= child.prefix { return false }
    if not child.strands.all(strand => @follows_prefix(child, strand)) { return false }
    together = together.plus(@fingerprint(child))
  }

  together == @fingerprint(branch)
}

// The labels are sorted, so if the first and the last begin with the prefix's end, they all do.
fn WordGraph.follows_prefix(self, branch: Branch, strand: Strand) -> Bool {
  passed = branch.prefix.last_items(Int(strand.offset))
  [strand.from, strand.to - 1].all(edge => @label(@edges[edge]).starts_with(passed))
}

fn WordGraph.fingerprint(self, branch: Branch) -> Fingerprint {
  var all = empty_form.times(branch.count).after(branch.prefix)
  for strand in branch.strands {
    before = branch.prefix[..branch.prefix.size - strand.offset]
    all = all.plus(@fingerprint_by(strand.from, strand.to).times(strand.ways).after(before))
  }

  all
}

pub type Verdict = done | divide

// Visits the branch, and then in order the children of each one that the visit asks to divide.
// Returns how many were divided.
pub inline fn WordGraph.descend(self, branch: Branch, visit: fn(Branch) -> Verdict) -> Int {
  var to_do: List<Branch> = [branch], divided = 0
  while to_do.pop() is some(next) {
    if visit(next) is :divide {
      var children = @divide(next)
      children.reverse()
      to_do.append(children)
      divided += 1
    }
  }

  divided
}

inline fn WordGraph.next_letter(self, strand: Strand) -> u8 {
  @letters[@edges[strand.from].letters_at + strand.offset]
}

// Returns the end of the strand's edges whose next letters are below `limit`.
inline fn WordGraph.end_of_letters(self, strand: Strand, limit: Int) -> u32 {
  edges = @edges_of(strand)
  below = if strand.offset < @packing.capacity {
    // The edges agree in their earlier letters, so their keys say it without reading the labels.
    bound = @packing.bound(edges[0].key, Int(strand.offset), limit)
    edges.partition_point(edge => edge.key <= bound)
  } else {
    edges.partition_point(edge => @letters[edge.letters_at + strand.offset] < limit)
  }

  strand.from + u32(below)
}

inline fn WordGraph.edges_of(self, strand: Strand) -> [Edge] {
  @edges[Int(strand.from)..Int(strand.to)]
}

// Adds a strand, but for any edges that have no letters left. Those sort first.
fn WordGraph.add_strand(self, take strand: Strand, edit arrivals: Arrivals, edit branch: Branch) {
  while strand.from < strand.to and @edges[strand.from].size == strand.offset {
    arrive(edit arrivals, @edges[strand.from].target, strand.ways)
    strand.from += 1
  }

  if strand.from < strand.to { branch.strands.push(strand) }
}

// Edges lead to lower numbers. So taking the highest first finds every way to a node before going
// on from it, and however many ways there are, it makes one strand.
inline fn is_higher(a: (u32, Int), b: (u32, Int)) -> Bool { a.0 > b.0 }

fn arrive(edit arrivals: Arrivals, node: u32, ways: Int) { arrivals.push((node, ways), is_higher) }

fn WordGraph.go_on(self, edit arrivals: Arrivals, edit branch: Branch) {
  var ways = 0
  while arrivals.pop(is_higher) is some((number, more)) {
    ways += more
    if arrivals.peek() is some(next) and next.0 == number { continue }

    node = @nodes[number]
    if number == graph.end { branch.count = ways }
    @add_strand(
      Strand { from: node.from, to: node.to, offset: 0, ways },
      edit arrivals,
      edit branch,
    )
    ways = 0
  }
}

pub fn WordGraph.path_count(self) -> Int { @nodes[@start].paths }

// Returns how many additions it takes to fill a trie with the branch. That's at most its forms, and
// at least its words.
pub fn WordGraph.paths(self, branch: Branch) -> Int {
  Int(branch.count > 0) + branch.strands.sum(strand => @paths_by(strand))
}

pub fn WordGraph.forms(self, branch: Branch) -> Int {
  branch.count + branch.strands.sum(strand => strand.ways * @paths_by(strand))
}

inline fn WordGraph.paths_by(self, strand: Strand) -> Int {
  last = @edges[strand.to - 1]
  last.paths_before - @edges[strand.from].paths_before + @nodes[last.target].paths
}

// Whether each form is sure to fit in an entry.
fn WordGraph.can_pack(self, branch: Branch) -> Bool {
  branch.strands.all(strand => {
    1 <= strand.ways < large_count and @edges_of(strand).all(edge => {
      Int(edge.size - strand.offset) + @nodes[edge.target].longest <= @packing.capacity
    })
  })
}

// Whether the branch should go into one trie, and not be divided.
pub fn WordGraph.is_small(self, branch: Branch, max_paths: Int) -> Bool {
  paths = @paths(branch)
  paths <= max_paths and (paths <= max_unpacked_paths or @can_pack(branch))
}

// Adds to a trie what follows the prefix in each of the branch's forms.
pub fn WordGraph.stream(self, branch: Branch, edit words: Trie) {
  require words.packing == @packing

  if @can_pack(branch) {
    var entries = List<u64>()
    entries.reserve(@paths(branch))
    @each_edge(branch, (letters, target, ways) => {
      head = @packing.pack(letters) | u64(ways)
      proof reads_back(@packing, letters, head)
      prove count_of(head) == ways
      @add_entries(target, head, letters.size, edit entries)
    })

    words.add_packed(entries)
  } else {
    var word = List<u8>()
    @each_edge(branch, (letters, target, ways) => {
      @add_words(letters, target, ways, edit word, edit words)
    })
  }

  if branch.count > 0 { words.add([], branch.count) }
}

// Visits the letters that are left on each edge, its target, and the number of ways to it.
inline fn WordGraph.each_edge(self, branch: Branch, visit: fn([u8], u32, Int)) {
  for strand in branch.strands {
    for edge in @edges_of(strand) {
      visit(@label(edge)[Int(strand.offset)..], edge.target, strand.ways)
    }
  }
}

// Appends an entry for each path from the node: `head`, which has `size` letters, and then the
// path.
simd fn WordGraph.add_entries(self, number: u32, head: u64, size: Int, edit entries: List<u64>) {
  proved require @packing.is_entry(head), @packing.ending_of(head).size == size
  proved require number >= @nodes.size or size + @nodes[number].longest <= @packing.capacity
  spec first = (old entries).size
  spec most = size + @nodes[number].longest
  claim number < @nodes.size,
    entries.size == first + @nodes[number].paths,
    entries[..first] == old entries
  claim every i in first..entries.size { is_like(@packing, entries[i], count_of(head), most) }

  node = @nodes[number]
  shift = size * @packing.letter_bits
  if node.tails_at is some(at) {
    for tail in @tails[Int(at)..at + node.paths] {
      proof joins_entries(@packing, head, tail)
      entries.push(head | (tail >> shift))
    }
  } else {
    spec edges = @edges_from(number)
    for done, edge in @edges_from(number) {
      invariant entries.size == first + paths_along(edges[..done], @nodes),
        first <= entries.size,
        entries[..first] == old entries

      prove edge.has_key(@packing, @letters),
        edge.size + @nodes[edge.target].longest <= node.longest
      prove @nodes[edge.target].sums_up(@edges, @nodes)
      proof reads_back(@packing, @label(edge), edge.key)
      proof joins_entries(@packing, head, edge.key)
      @add_entries(edge.target, head | (edge.key >> shift), size + edge.size, edit entries)
    }
  }
}

// Adds `word`, then `letters`, then each path from the node. It leaves `word` as it was.
fn WordGraph.add_words(
  self,
  letters: [u8],
  number: u32,
  count: Int,
  edit word: List<u8>,
  edit words: Trie,
) {
  word.extend(letters)
  if number == graph.end { words.add(word, count) }
  for edge in @edges_from(number) {
    @add_words(@label(edge), edge.target, count, edit word, edit words)
  }

  word.truncate(word.size - letters.size)
}
