// Streams a grammar's finished words. Other cores make the next round of them while the caller
// takes this one, so only two rounds are ever held.
import parallel
import ./changes { Changes }
import ./expander { Expander }
import ./grammar { Grammar }

pub const forms_in_batch = 4096
const batches_in_round = 24

// Words back to back. Each ends at its item of `ends`.
type Batch { letters: List<u8> = [], ends: List<Int> = [] }

// Visits each form, in the expander's order, after its spelling changes.
pub inline fn each_word(language: Grammar, batch_size: Int, visit: fn([u8])) {
  require batch_size >= 1

  expander = Expander.new(language)
  changes = Changes.new(language.changes)
  var ready = List.filled(batches_in_round, Batch {})
  var next = List.filled(batches_in_round, Batch {})
  var made = 0
  loop {
    count = min(language.form_count() - made, batches_in_round * batch_size)
    _ = parallel.both_complete(
      () => for batch in ready { batch.each(visit) },
      () => next.parallel_each((index, edit batch) => {
        from = made + min(index * batch_size, count)
        to = made + min((index + 1) * batch_size, count)
        batch.refill(language, expander, changes, from, to)
      }),
    )

    if count == 0 { return }
    made += count
    swap(edit ready, edit next)
  }
}

fn Batch.refill(
  edit self,
  language: Grammar,
  expander: Expander,
  changes: Changes,
  from: Int,
  to: Int,
) {
  @letters.clear()
  @ends.clear()
  if from == to { return }

  // Batches that are side by side share a cache line, so the lists grow in locals.
  var letters = @letters.take(), ends = @ends.take(), word = List<u8>(), spare = List<u8>()
  expander.each_form(from, to, form => {
    changes.apply(form, edit word, edit spare)
    language.alphabet.merge_letters(edit word)
    letters.extend(word)
    ends.push(letters.size)
  })

  self = Batch { letters, ends }
}

inline fn Batch.each(self, visit: fn([u8])) {
  var start = 0
  for end in @ends {
    visit(@letters[start..end])
    start = end
  }
}
