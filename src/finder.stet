// Answers prefix queries on standard output. It takes many at a time, so that all cores can help.
import io
import parallel
import printf
import ./leaf { Totals }
import ./lexicon { Counted, Lexicon, Piece }
import ./output

pub type Finder {
  words: read Lexicon,
  counts: Bool,        // whether to count the words, and not list them
  ends_answers: Bool,  // whether a blank line tells another program that a list is complete
  counted: Counted = Counted.new(),
  pub readonly misspelled: Int = 0,
}

pub fn Finder.new(words: Lexicon, counts: Bool, ends_answers: Bool) -> Finder {
  Finder { words, counts, ends_answers }
}

// A prefix that isn't made of the language's letters is reported in its turn. No word begins with
// it.
pub fn Finder.answer(edit self, prefixes: [Text]) {
  words = @words
  var letters = parallel.map(prefixes, prefix => words.letters_of(prefix))
  var done = 0
  while done < prefixes.size {
    var readable = List<List<u8>>()
    for edit next in letters[done..] { readable.push(next.take() else break) }
    end = done + readable.size
    if @counts { @count(prefixes[done..end], readable) } else { @list(readable) }
    if end < prefixes.size { @refuse(prefixes[end]) }
    done = end + 1
  }
}

fn Finder.list(self, prefixes: [List<u8>]) {
  var pieces = List<Piece>()
  for found in take @words.pieces(prefixes) {
    pieces.push(found)
    if @ends_answers { pieces.push(:blank_line) }
  }

  output.print(@words, pieces)
}

fn Finder.count(edit self, prefixes: [Text], letters: [List<u8>]) {
  answers = @words.totals(letters, edit @counted)
  io.with_stdout(add => for at, prefix in prefixes { add(count_line(prefix, answers[at])) })
}

fn Finder.refuse(edit self, prefix: Str) {
  @misspelled += 1
  io.print_error("lexicon: \"{prefix}\" can't be spelled with the letters")
  if @counts {
    // A tab or a line break in the prefix would pass for the answer's own.
    io.with_stdout(add => add(count_line(printf.replace_control_chars(prefix), Totals {})))
  } else if @ends_answers {
    io.with_stdout(add => add("\n"))
  }
}

fn count_line(prefix: Str, totals: Totals) -> Text { "{prefix}\t{totals.words}\t{totals.forms}\n" }
