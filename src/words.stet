// Streams a grammar's finished words. Other cores make the next round of them while the caller
// takes this one, so only two rounds are ever held.
import parallel
import ./changes { Changes }
import ./expander { Expander }
import ./grammar { Grammar }
import ./selection { Selection }

pub const forms_in_batch = 4096
const batches_in_round = 24

// Whatever needs a grammar's forms one by one gets them here, so this hears of every such pass.
pub port Progress {
  making_every_form(form_count: Int)
}

type Quiet {}

Quiet is Progress {
  fn making_every_form(self, _form_count: Int) {}
}

default Progress = Quiet {}

// Words back to back. Each ends at its item of `ends`, and is made by that of `numbers`.
type Batch { letters: List<u8> = [], ends: List<Int> = [], numbers: List<Int> = [] }

// Visits each way that's kept, in the expander's order, with its number and its finished word. A
// caller that may stop early can put off telling `Progress` until `quiet_forms` have been made.
pub inline fn each_word<E>(
  language: Grammar,
  selected: Selection,
  batch_size: Int,
  visit: fn(Int, [u8]) fails E,
  quiet_forms: Int = 0,
) {
  require batch_size >= 1

  expander = Expander.new(language, name => selected.mentions(name))
  changes = Changes.new(language.changes)
  var ready = List.filled(batches_in_round, Batch {})
  var next = List.filled(batches_in_round, Batch {})
  var made = 0
  loop {
    if made >= quiet_forms { Progress.making_every_form(language.form_count()) }
    count = min(language.form_count() - made, batches_in_round * batch_size)
    _ = parallel.both_complete(
      () => for batch in ready { batch.each(visit) },
      () => next.parallel_each((index, edit batch) => {
        from = made + min(index * batch_size, count)
        to = made + min((index + 1) * batch_size, count)
        batch.refill(language, selected, expander, changes, from, to)
      }),
    )

    if count == 0 { return }
    made += count
    swap(edit ready, edit next)
  }
}

fn Batch.refill(
  edit self,
  language: Grammar,
  selected: Selection,
  expander: Expander,
  changes: Changes,
  from: Int,
  to: Int,
) {
  @letters.clear()
  @ends.clear()
  @numbers.clear()
  if from == to { return }

  // Batches that are side by side share a cache line, so the lists grow in locals.
  var letters = @letters.take(), ends = @ends.take(), numbers = @numbers.take()
  var word = List<u8>(), spare = List<u8>()
  expander.each_way(from, to, (number, way) => {
    if not selected.keeps(name => expander.has_gloss(way, name)) { return }
    changes.apply(way.form, edit word, edit spare)
    language.alphabet.merge_letters(edit word)
    letters.extend(word)
    ends.push(letters.size)
    numbers.push(number)
  })

  self = Batch { letters, ends, numbers }
}

inline fn Batch.each<E>(self, visit: fn(Int, [u8]) fails E) {
  var start = 0
  for at, end in @ends {
    visit(@numbers[at], @letters[start..end])
    start = end
  }
}
