// lexicon COMMAND GRAMMAR
//
// The command line, the files and the exit codes.
import cli
import file_changes
import io
import system
import ./explainer { Explainer }
import ./finder { Finder }
import ./grammar { Grammar }
import ./lexicon { Lexicon, Limits }
import ./lookups { InputError, Lookup }
import ./maker { Maker }
import ./notice { Notice }
import ./output
import ./peak
import ./report
import ./selection { Selection }
import ./tokens { Mistake }
import ./trie { LeafLimit }
import ./vetting
import ./words { Progress }

// Generates every word of an invented language, and counts the ways that each is made.
data Options {
  split: LeafLimit = 4096,  // split a leaf that has more than N words
  command: Command,
}

type Command =
  | list(grammar: cli.File, ListOptions)  // write every word and its count, in order
  | find(grammar: cli.File, prefix: List<Text>, FindOptions)  // write the words with each prefix
  | explain(grammar: cli.File, word: List<Text>, ExplainOptions)  // show how each word is made
  | stats(grammar: cli.File)  // report how many words there are, and the memory that they take

data ListOptions {
  out: cli.File?,        // save the lexicon in this file
  wanted: List<Text>,    // keep only the ways that have this gloss
  unwanted: List<Text>,  // leave out the ways that have this gloss
}

data FindOptions {
  count: Bool,           // only print how many words and forms have the prefix
  wanted: List<Text>,    // keep only the ways that have this gloss
  unwanted: List<Text>,  // leave out the ways that have this gloss
}

data ExplainOptions {
  steps: Bool,           // show the form after each change that alters it
  wanted: List<Text>,    // keep only the ways that have this gloss
  unwanted: List<Text>,  // leave out the ways that have this gloss
}

Options is cli.Cli { command as "COMMAND" }

ListOptions is cli.Cli {
  out as "-o --out", wanted as "--with GLOSS", unwanted as "--without GLOSS"
}

FindOptions is cli.Cli {
  count as "-c --count", wanted as "--with GLOSS", unwanted as "--without GLOSS"
}

ExplainOptions is cli.Cli { wanted as "--with GLOSS", unwanted as "--without GLOSS" }

// Each holds the message for the user.
type Failure = bad_grammar(Text) | bad_input(Text) | write_failed(Text)

fn main() -> u8 {
  options = cli.read<Options>("lexicon") catch e { return cli.report(e) }
  run(options) catch failure {
    return match failure {
      :bad_grammar(message) => report_error(1, message)
      :bad_input(message) => report_error(2, message)
      :write_failed(message) => report_error(3, message)
    }
  }

  0
}

fn report_error(exit_code: u8, message: Str) -> u8 {
  io.report(exit_code, "lexicon: {system.unquoted_line(message)}")
}

fn run(options: Options) {
  claim never uses files except [files.read, list]

  limits = Limits { leaf: options.split }
  match options.command {
    :list(file, listing) => list(file.path(), listing.out?.path(), listing, limits)
    :find(file, prefixes, finding) => with Progress = Notice.new() {
      find(file.path(), prefixes, finding, limits)
    }
    :explain(file, words, explaining) => with Progress = Notice.new() {
      explain(file.path(), words, explaining)
    }
    :stats(file) => stats(file.path(), limits)
  }
}

fn list(path: Path, out: Path?, options: ListOptions, limits: Limits) {
  // Nothing is written for a grammar or a gloss that was refused, or over the grammar itself.
  claim before output.save(_, _, _, _) {
    read_grammar returned _ and vet returned _ and select returned _
  }

  claim before file_changes.save_by_writer(target, _, _) {
    read_grammar returned _
      and vet returned _
      and select returned _
      and io.is_same_file(path, target) returned false
  }

  claim before io.save_or_print(_, _) {
    read_grammar returned _ and vet returned _ and select returned _
  }

  claim before io.save_or_print(saved, _) {
    if saved is some(target) { io.is_same_file(path, target) returned false }
  }

  // Those two saves are its only ways to change a file.
  claim never uses files except [
    files.read,
    file_changes.save_by_writer,
    file_changes.Writer.add,
    io.save_or_print,
  ]

  language = read_grammar(path)
  var maker = vet(language)
  selected = select(language, options.wanted, options.unwanted)
  if out is some(target) {
    is_grammar = io.is_same_file(path, target) catch e { fail write_failure(e) }
    if is_grammar { fail Failure.bad_input("--out would replace the grammar") }
  }

  output.save(edit maker, limits, selected, out) catch e { fail write_failure(e) }
}

fn find(path: Path, prefixes: [Text], options: FindOptions, limits: Limits) {
  language = read_grammar(path)
  var maker = vet(language)
  selected = select(language, options.wanted, options.unwanted)
  words = Lexicon.new(edit maker, limits, selected)
  var finder = Finder.new(words, counts: options.count)
  look_up(edit finder, language, prefixes, "prefix", "prefixes")
}

fn explain(path: Path, words: [Text], options: ExplainOptions) {
  language = read_grammar(path)
  maker = vet(language)
  selected = select(language, options.wanted, options.unwanted)
  var explainer = Explainer.new(maker, selected, shows_steps: options.steps)
  look_up(edit explainer, language, words, "word", "words")
}

// `noun` and `nouns` are what the command calls one query, and several.
fn look_up<L: Lookup>(edit lookup: L, language: Grammar, given: [Text], noun: Str, nouns: Str) {
  misspelled = lookups.answer_all(edit lookup, language.alphabet, given) catch e {
    match e {
      InputError(unread) => fail Failure.bad_input("{unread.cause}")
      io.Error(unwritten) => fail write_failure(unwritten)
    }
  }

  if misspelled > 0 {
    fail Failure.bad_input("{misspelled.with_noun(noun, nouns)} couldn't be read")
  }
}

fn stats(path: Path, limits: Limits) {
  language = read_grammar(path)
  var maker = vet(language)
  words = Lexicon.new(edit maker, limits)
  (totals, memory) = words.stats()
  text = report.describe(totals, memory, peak.bytes())
  io.with_stdout(add => add(text)) catch e { fail write_failure(e) }
}

fn read_grammar(path: Path) -> Grammar {
  claim if succeeds { grammar.parse returned _ }

  source = io.read_text(path) catch e { fail Failure.bad_input("{e}") }
  grammar.parse(source) catch e { fail refusal(e) }
}

fn vet(language: Grammar) -> Maker {
  claim if succeeds { vetting.check returned _ }

  vetting.check(language) catch e { fail refusal(e) }
}

fn select(language: Grammar, wanted: [Text], unwanted: [Text]) -> Selection {
  claim if succeeds { Selection.new returned _ }

  Selection.new(language, wanted, unwanted) catch e {
    fail Failure.bad_input("the grammar has no gloss \"{e.name}\"")
  }
}

fn refusal(mistake: Mistake) -> Failure { :bad_grammar("line {mistake.line}: {mistake.message}") }

fn write_failure(error: io.Error) -> Failure { :write_failed("can't write the output: {error}") }
