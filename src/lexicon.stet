// Counts a grammar's words in a trie, and writes them out.
//
// The whole trie is seldom needed at once. Each small branch of it is built when its turn comes,
// listed or counted, and dropped. Only a grammar that has no small graph gets a whole trie.
import parallel
import unicode
import ./alphabet { Alphabet }
import ./branches { Branch, WordGraph }
import ./grammar { Grammar }
import ./leaf { Totals }
import ./rewriting
import ./speller { Page, Speller }
import ./trie { LeafLimit, Memory, Section, Trie }
import ./words

const forms_in_batch = 4096
const jobs_in_round = 32

// A graph may always take this much work, however few forms it has.
const min_graph_work = 100_000

// These only change how the work is done. Tests make them small.
pub data Limits {
  leaf: LeafLimit,
  branch: Int = 4096,       // the paths that go into one trie
  job: Int = 16_384,        // the paths that a core takes at a time
  graph_work: Int? = none,  // By default, it's far less than building a whole trie would take.
}

type Source = graph(WordGraph) | whole(Trie)

pub type Lexicon { alphabet: Alphabet, speller: Speller, limits: Limits, source: Source }

pub fn Lexicon.new(grammar: Grammar, limits: Limits) -> Lexicon {
  letter_count = grammar.alphabet.size()
  max_work = limits.graph_work else max(grammar.form_count() / 2, min_graph_work)
  source: Source = if rewriting.graph_of_words(grammar, max_work) is some(graph) {
    :graph(WordGraph.new(graph, letter_count))
  } else {
    var whole = Trie.new(letter_count, limits.leaf)
    words.each_word(grammar, forms_in_batch, word => whole.add(word))
    :whole(whole)
  }

  Lexicon { alphabet: grammar.alphabet, speller: Speller.new(grammar.alphabet), limits, source }
}

// Returns none if the text isn't made of the language's letters.
pub fn Lexicon.letters_of(self, text: Str) -> List<u8>? { @alphabet.read(unicode.nfc(text)) }

// A stretch of the listing that can be made without looking at the others.
pub type Piece = branch(Branch) | section(Section)

// Returns the pieces that have the words that begin with `prefix`, in order.
pub fn Lexicon.pieces(self, prefix: [u8]) -> List<Piece> {
  match @source {
    :graph(forms) => [:branch(forms.branch(prefix))]
    :whole(whole) => whole.sections(prefix).map(section => Piece.section(section))
  }
}

fn Lexicon.graph(self) -> read WordGraph {
  :graph(forms) = @source else panic("a branch comes from a graph")
  forms
}

fn Lexicon.whole(self) -> read Trie {
  :whole(whole) = @source else panic("a section comes from a whole trie")
  whole
}

fn Lexicon.size_of(self, piece: Piece) -> Int {
  match piece {
    :branch(branch) => @graph().paths(branch)
    :section(section) => @whole().size_of(section)
  }
}

// Pieces that are still to be done, with the next one last.
type Queue { pieces: List<Piece> }

fn Queue.new(take pieces: List<Piece>) -> Queue {
  pieces.reverse()
  Queue { pieces }
}

// Takes enough of the queue to keep a core busy for a moment, or returns none if it's empty.
fn Lexicon.next_job(self, edit queue: Queue) -> List<Piece>? {
  var job = List<Piece>(), total = 0
  while total < @limits.job and queue.pieces.pop() is some(piece) {
    size = @size_of(piece)
    if size > @limits.job and piece is :branch(branch) {
      var parts = @graph().divide(branch)
      while parts.pop() is some(part) { queue.pieces.push(:branch(part)) }
    } else {
      job.push(piece)
      total += size
    }
  }

  if job.is_empty() { none } else { job }
}

// Builds each small branch of this one in turn, and visits its prefix and the trie of what follows.
// Returns how many branches it had to divide.
inline fn Lexicon.each_trie(self, branch: Branch, visit: fn([u8], Trie)) -> ignorable Int {
  forms = @graph()
  var to_do: List<Branch> = [branch], divided = 0
  while to_do.pop() is some(next) {
    if forms.is_small(next, @limits.branch) {
      var endings = Trie.new(@alphabet.size(), @limits.leaf)
      forms.stream(next, edit endings)
      visit(next.prefix, endings)
    } else {
      var parts = forms.divide(next)
      parts.reverse()
      to_do.append(parts)
      divided += 1
    }
  }

  divided
}

// Sets the page to a line for each of the pieces' words: its spelling, a tab and its count.
fn Lexicon.fill(self, pieces: [Piece], edit page: Page) {
  page.clear()
  for piece in pieces {
    match piece {
      :branch(branch) => @each_trie(branch, (prefix, endings) => {
        for section in endings.sections([]) { @add_lines(prefix, endings, section, edit page) }
      })
      :section(section) => @add_lines([], @whole(), section, edit page)
    }
  }
}

fn Lexicon.add_lines(self, prefix: [u8], endings: Trie, section: Section, edit page: Page) {
  var stem = List<u8>()
  @alphabet.spell(prefix, edit stem)
  @alphabet.spell(section.stem, edit stem)
  endings.each_run(section, run => @speller.add_lines(stem, run, edit page))
}

// Writes the lines of the pieces' words. Other cores fill the next round of pages meanwhile.
pub inline fn Lexicon.write<E>(self, take pieces: List<Piece>, add: nonblocking fn([u8]) fails E) {
  var queue = Queue.new(pieces), ready = Round {}, next = Round {}
  @fill_round(edit queue, edit ready)
  while not queue.pieces.is_empty() {
    _ = parallel.both_complete(() => ready.each(add), () => @fill_round(edit queue, edit next))
    swap(edit ready, edit next)
  }

  ready.each(add)
}

// Does the same for an `add` that can't be called while other cores work.
pub fn Lexicon.write_in_turns<E>(self, take pieces: List<Piece>, add: fn([u8]) fails E) {
  var queue = Queue.new(pieces), round = Round {}
  while not queue.pieces.is_empty() {
    @fill_round(edit queue, edit round)
    round.each(add)
  }
}

// The first `size` pages have been filled. They're all kept, so that their memory is used again.
type Round { pages: List<Page> = [], size: Size = 0 }

inline fn Round.each<E>(self, add: fn([u8]) fails E) {
  for page in @pages[..@size] { add(page.text()) }
}

fn Lexicon.fill_round(self, edit queue: Queue, edit round: Round) {
  jobs = @next_jobs(edit queue)
  round.size = jobs.size
  round.pages.grow_to(jobs.size, Page.new())
  round.pages[..jobs.size].parallel_each((index, edit page) => {
    // Pages that are side by side share a cache line, so each is filled in a local.
    var local = replace(edit page, Page.new())
    @fill(jobs[index], edit local)
    page = local
  })
}

fn Lexicon.next_jobs(self, edit queue: Queue) -> List<List<Piece>> {
  var jobs = List<List<Piece>>()
  while jobs.size < jobs_in_round and @next_job(edit queue) is some(job) { jobs.push(job) }
  jobs
}

// Visits the jobs that the pieces make, enough at a time for all the cores.
fn Lexicon.each_round(self, take pieces: List<Piece>, visit: fn([List<Piece>])) {
  var queue = Queue.new(pieces)
  while not queue.pieces.is_empty() { visit(@next_jobs(edit queue)) }
}

// Counts the words that begin with `prefix`.
pub fn Lexicon.totals(self, prefix: [u8]) -> Totals {
  if @source is :whole(whole) { return whole.totals(prefix) }

  var totals = Totals {}
  @each_round(@pieces(prefix), jobs => {
    for more in parallel.map(jobs, job => @survey(job).0) { totals.add(more) }
  })

  totals
}

// Returns the words, and what the trie takes if its branches are added together.
pub program_only fn Lexicon.stats(self) -> (Totals, Memory) {
  if @source is :whole(whole) { return (whole.totals([]), whole.memory()) }

  var totals = Totals {}, memory = Memory {}
  @each_round(@pieces([]), jobs => {
    for (words, bytes) in parallel.map(jobs, job => @survey(job)) {
      totals.add(words)
      memory.add(bytes)
    }
  })

  (totals, memory)
}

program_only fn Lexicon.survey(self, pieces: [Piece]) -> (Totals, Memory) {
  var totals = Totals {}, memory = Memory {}
  for piece in pieces {
    :branch(branch) = piece else continue
    divided = @each_trie(branch, (_, endings) => {
      totals.add(endings.totals([]))
      memory.add(endings.memory())
    })

    memory.nodes += divided
  }

  (totals, memory)
}
