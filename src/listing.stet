// Makes a lexicon's lines on all cores, and passes them on in order.
part of lexicon

const jobs_in_round = 16

// A stretch of the listing that can be made without looking at the others. A whole trie's words for
// a prefix only become sections when their turn comes, since there may be very many.
pub type Stretch = branch(Branch) | prefix(List<u8>) | section(Section) | blank_line

// Returns a stretch for each prefix, which has the words that begin with it.
pub fn Lexicon.stretches(self, prefixes: [List<u8>]) -> List<Stretch> {
  :graph(forms, _) = @source else return prefixes.map(Stretch.prefix)
  var stretches = List<Stretch>()
  for branch in take forms.branches(prefixes) { stretches.push(:branch(branch)) }
  stretches
}

// Stretches that are still to be done, with the next one last. By the time that there are none, the
// counts that were listed have to add up to the forms that were asked for.
type Queue { stretches: List<Stretch>, forms_asked: i128, forms_listed: i128 = 0 }

fn Lexicon.queue(self, take stretches: List<Stretch>) -> Queue {
  var forms_asked: i128 = 0
  for stretch in stretches {
    forms_asked += match stretch {
      :branch(branch) => @forms_in(branch)
      :prefix([]) => @form_count
      :prefix(prefix) => @whole().totals(prefix).forms
      :section(_) => panic("only a queue makes sections")
      :blank_line => 0
    }
  }

  stretches.reverse()
  Queue { stretches, forms_asked }
}

fn Queue.put_first(edit self, take stretches: List<Stretch>) {
  stretches.reverse()
  @stretches.append(stretches)
}

// Takes enough of the queue to keep a core busy for a moment, or returns none if it's empty.
fn Lexicon.next_job(self, edit queue: Queue) -> List<Stretch>? {
  var job = List<Stretch>(), total = 0
  while total < @limits.job and queue.stretches.pop() is some(stretch) {
    size = match stretch {
      :branch(branch) => @graph().paths(branch)
      :section(section) => @whole().size_of(section)
      :prefix(_) | :blank_line => 1
    }

    match stretch {
      :branch(branch) if size > @limits.job =>
        queue.put_first(@graph().divide(branch).map(Stretch.branch))
      :prefix(prefix) => queue.put_first(@whole().sections(prefix).map(Stretch.section))
      else => {
        job.push(stretch)
        total += size
      }
    }
  }

  if job.is_empty() { none } else { job }
}

// Sets the page to a line for each of the stretches' words: its spelling, a tab and its count.
fn Lexicon.fill(self, stretches: [Stretch], edit page: Page) {
  page.clear()
  for stretch in stretches {
    match stretch {
      :branch(branch) => @each_trie(branch, (prefix, endings) => {
        for section in endings.sections([]) { @add_lines(prefix, endings, section, edit page) }
      })
      :section(section) => @add_lines([], @whole(), section, edit page)
      :prefix(_) => panic("a job has the prefix's sections instead")
      :blank_line => page.add("\n")
    }
  }
}

fn Lexicon.add_lines(self, prefix: [u8], endings: Trie, section: Section, edit page: Page) {
  var stem = List<u8>()
  @alphabet.spell(prefix, edit stem)
  @alphabet.spell(section.stem, edit stem)
  endings.each_run(section, run => @speller.add_lines(stem, run, edit page))
}

// Writes the lines of the stretches' words. Other cores fill the next round of pages meanwhile.
pub inline fn Lexicon.write<E>(
  self,
  take stretches: List<Stretch>,
  add: nonblocking fn([u8]) fails E,
) {
  var queue = @queue(stretches), ready = Round {}, next = Round {}
  @fill_round(edit queue, edit ready)
  while not queue.stretches.is_empty() {
    _ = parallel.both_complete(() => ready.each(add), () => @fill_round(edit queue, edit next))
    swap(edit ready, edit next)
  }

  ready.each(add)
}

// Does the same for an `add` that can't be called while other cores work.
pub fn Lexicon.write_in_turns<E>(self, take stretches: List<Stretch>, add: fn([u8]) fails E) {
  var queue = @queue(stretches), round = Round {}
  while not queue.stretches.is_empty() {
    @fill_round(edit queue, edit round)
    round.each(add)
  }
}

// The first `size` pages have been filled. They're all kept, so that their memory is used again.
type Round { pages: List<Page> = [], size: Size = 0 }

inline fn Round.each<E>(self, add: fn([u8]) fails E) {
  for page in @pages[..@size] { add(page.text()) }
}

fn Lexicon.fill_round(self, edit queue: Queue, edit round: Round) {
  jobs = @next_jobs(edit queue)
  round.size = jobs.size
  round.pages.grow_to(jobs.size, Page.new())
  round.pages[..jobs.size].parallel_each((index, edit page) => {
    // Pages that are side by side share a cache line, so each is filled in a local.
    var local = replace(edit page, Page.new())
    @fill(jobs[index], edit local)
    page = local
  })

  // This comes before the last round is written, so a wrong lexicon never replaces an earlier one.
  for page in round.pages[..round.size] { queue.forms_listed += page.forms }
  if queue.stretches.is_empty() { check_forms(queue.forms_listed, queue.forms_asked) }
}

fn Lexicon.next_jobs(self, edit queue: Queue) -> List<List<Stretch>> {
  var jobs = List<List<Stretch>>()
  while jobs.size < jobs_in_round and @next_job(edit queue) is some(job) { jobs.push(job) }
  jobs
}
