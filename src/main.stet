// lexicon COMMAND GRAMMAR
//
// The command line, the files and the exit codes.
import cli
import file_changes
import io
import system
import unix { Process }
import ./grammar { Grammar }
import ./leaf { Totals }
import ./lexicon { Lexicon, Limits }
import ./output
import ./report
import ./trie { LeafLimit }

// Generates every word of an invented language, and counts the ways that each is made.
data Options {
  split: LeafLimit = 2048,  // split a leaf that has more than N words
  command: Command,
}

type Command =
  | list(grammar: cli.File, ListOptions)  // write every word and its count, in order
  | find(grammar: cli.File, prefix: List<Text>, FindOptions)  // write the words with each prefix
  | stats(grammar: cli.File)  // report how many words there are, and the memory that they take

data ListOptions {
  out: cli.File?,  // save the lexicon in this file
}

data FindOptions {
  count: Bool,  // only print how many words and forms have the prefix
}

Options is cli.Cli { command as "COMMAND" }
ListOptions is cli.Cli { out as "-o --out" }
FindOptions is cli.Cli { count as "-c --count" }

// Each holds the message for the user.
type Failure = bad_grammar(Text) | bad_input(Text) | write_failed(Text)

fn main() -> u8 {
  options = cli.read<Options>("lexicon") catch e { return cli.report(e) }
  run(options) catch failure {
    return match failure {
      :bad_grammar(message) => report_error(1, message)
      :bad_input(message) => report_error(2, message)
      :write_failed(message) => report_error(3, message)
    }
  }

  0
}

fn report_error(exit_code: u8, message: Str) -> u8 {
  io.report(exit_code, "lexicon: {system.unquoted_line(message)}")
}

fn run(options: Options) {
  limits = Limits { leaf: options.split }
  match options.command {
    :list(file, listing) => list(file.path(), listing.out?.path(), limits)
    :find(file, prefixes, finding) =>
      find(Lexicon.new(read_grammar(file.path()), limits), prefixes, finding)
    :stats(file) => stats(Lexicon.new(read_grammar(file.path()), limits))
  }
}

fn list(path: Path, out: Path?, limits: Limits) {
  // Nothing is written for a grammar that was refused, or over the grammar itself.
  claim before output.save(_, _, _) { read_grammar returned _ }
  claim before file_changes.save_by_writer(target, _, _) {
    read_grammar returned _ and io.is_same_file(path, target) returned false
  }

  claim before io.save_or_print(_, _) { read_grammar returned _ }
  claim before io.save_or_print(saved, _) {
    if saved is some(target) { io.is_same_file(path, target) returned false }
  }

  language = read_grammar(path)
  if out is some(target) {
    is_grammar = io.is_same_file(path, target) catch e { fail write_failure(e) }
    if is_grammar { fail Failure.bad_input("--out would replace the grammar") }
  }

  output.save(language, limits, out) catch e { fail write_failure(e) }
}

// With no prefixes it answers each line of standard input, so that one build serves many queries.
fn find(words: Lexicon, prefixes: [Text], options: FindOptions) {
  var misspelled = 0
  for prefix in prefixes { misspelled += Int(not answer(words, prefix, options)) }
  if prefixes.is_empty() {
    var input = io.stdin()
    while (input.read_line() catch e { fail Failure.bad_input("{e}") }) is some(line) {
      misspelled += Int(not answer(words, line.utf8_lossy(), options))

      // The blank line tells another program that the answer is complete.
      if not options.count { print("\n") }
    }
  }

  if misspelled > 0 {
    fail Failure.bad_input("{misspelled.with_noun("prefix", "prefixes")} couldn't be read")
  }
}

// Returns false if the prefix isn't made of the language's letters. No word begins with it then.
fn answer(words: Lexicon, prefix: Str, options: FindOptions) -> Bool {
  letters = words.letters_of(prefix)
  if letters is none {
    io.print_error("lexicon: \"{prefix}\" can't be spelled with the letters")
  }

  if options.count {
    totals = if letters is some(start) { words.totals(start) } else { Totals {} }
    print("{prefix}\t{totals.words}\t{totals.forms}\n")
  } else if letters is some(start) {
    output.print(words, words.pieces(start)) catch e { fail write_failure(e) }
  }

  letters is not none
}

fn stats(words: Lexicon) {
  (totals, memory) = words.stats()
  peak_bytes: Int? = if Process.resource_usage() is :ok(_, _, peak) { peak } else { none }
  print(report.describe(totals, memory, peak_bytes))
}

fn print(text: Str) {
  io.with_stdout(add => add(text)) catch e { fail write_failure(e) }
}

fn read_grammar(path: Path) -> Grammar {
  source = io.read_text(path) catch e { fail Failure.bad_input("{e}") }
  grammar.parse(source) catch e { fail Failure.bad_grammar("line {e.line}: {e.message}") }
}

fn write_failure(error: io.Error) -> Failure { :write_failed("can't write the output: {error}") }
