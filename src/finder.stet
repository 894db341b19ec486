// Answers prefix queries on standard output. It takes many at a time, so that all cores can help.
import io
import printf
import ./leaf { Totals }
import ./lexicon { Counted, Lexicon, Stretch }
import ./lookups { Lookup, Queries }
import ./output

pub type Finder {
  words: read Lexicon,
  counts: Bool,  // whether to count the words, and not list them
  counted: Counted = Counted.new(),
}

pub fn Finder.new(words: Lexicon, counts: Bool) -> Finder { Finder { words, counts } }

pub Finder is Lookup {
  // The prefixes between two misspelled ones are answered together.
  fn answer(edit self, take asked: Queries) {
    var letters = take asked.letters, done = 0
    while done < letters.size {
      var readable = List<List<u8>>()
      for edit next in letters[done..] { readable.push(next.take() else break) }
      end = done + readable.size
      if @counts {
        @count(asked.typed[done..end], readable)
      } else {
        @list(readable, asked.ends_answers)
      }

      if end < letters.size { @refuse(asked.typed[end], asked.ends_answers) }
      done = end + 1
    }
  }

  // Even a whole trie is only built once.
  fn makes_every_form(self) -> Bool { false }
}

fn Finder.list(self, prefixes: [List<u8>], ends_answers: Bool) {
  var stretches = List<Stretch>()
  for found in take @words.stretches(prefixes) {
    stretches.push(found)
    if ends_answers { stretches.push(:blank_line) }
  }

  output.print(@words, stretches)
}

fn Finder.count(edit self, prefixes: [Text], letters: [List<u8>]) {
  answers = @words.totals(letters, edit @counted)
  io.with_stdout(add => for at, prefix in prefixes { add(count_line(prefix, answers[at])) })
}

fn Finder.refuse(self, prefix: Str, ends_answers: Bool) {
  lookups.report_misspelled(prefix)
  if @counts {
    // A tab or a line break in the prefix would pass for the answer's own.
    io.with_stdout(add => add(count_line(printf.replace_control_chars(prefix), Totals {})))
  } else if ends_answers {
    io.with_stdout(add => add("\n"))
  }
}

fn count_line(prefix: Str, totals: Totals) -> Text { "{prefix}\t{totals.words}\t{totals.forms}\n" }
