// lexicon COMMAND GRAMMAR
//
// The command line, the files and the exit codes.
import cli
import file_changes
import io
import system
import tasks
import unix { Process }
import ./explainer { Explainer }
import ./finder { Finder }
import ./grammar { Grammar }
import ./lexicon { Lexicon, Limits }
import ./maker { Maker }
import ./notice { Notice }
import ./output
import ./report
import ./selection { Selection }
import ./tokens { Mistake }
import ./trie { LeafLimit }
import ./vetting
import ./ways { Ways }
import ./words { Progress }

// How long `explain` may wait for more input to answer in the same pass, and how much it takes.
const gather_time = 20ms
const gather_bytes = 1 << 24

// Generates every word of an invented language, and counts the ways that each is made.
data Options {
  split: LeafLimit = 4096,  // split a leaf that has more than N words
  command: Command,
}

type Command =
  | list(grammar: cli.File, ListOptions)  // write every word and its count, in order
  | find(grammar: cli.File, prefix: List<Text>, FindOptions)  // write the words with each prefix
  | explain(grammar: cli.File, word: List<Text>, ExplainOptions)  // show how each word is made
  | stats(grammar: cli.File)  // report how many words there are, and the memory that they take

data ListOptions {
  out: cli.File?,        // save the lexicon in this file
  wanted: List<Text>,    // keep only the ways that have this gloss
  unwanted: List<Text>,  // leave out the ways that have this gloss
}

data FindOptions {
  count: Bool,           // only print how many words and forms have the prefix
  wanted: List<Text>,    // keep only the ways that have this gloss
  unwanted: List<Text>,  // leave out the ways that have this gloss
}

data ExplainOptions {
  steps: Bool,           // show the form after each change that alters it
  wanted: List<Text>,    // keep only the ways that have this gloss
  unwanted: List<Text>,  // leave out the ways that have this gloss
}

Options is cli.Cli { command as "COMMAND" }

ListOptions is cli.Cli {
  out as "-o --out", wanted as "--with GLOSS", unwanted as "--without GLOSS"
}

FindOptions is cli.Cli {
  count as "-c --count", wanted as "--with GLOSS", unwanted as "--without GLOSS"
}

ExplainOptions is cli.Cli { wanted as "--with GLOSS", unwanted as "--without GLOSS" }

// Each holds the message for the user.
type Failure = bad_grammar(Text) | bad_input(Text) | write_failed(Text)

fn main() -> u8 {
  options = cli.read<Options>("lexicon") catch e { return cli.report(e) }
  run(options) catch failure {
    return match failure {
      :bad_grammar(message) => report_error(1, message)
      :bad_input(message) => report_error(2, message)
      :write_failed(message) => report_error(3, message)
    }
  }

  0
}

fn report_error(exit_code: u8, message: Str) -> u8 {
  io.report(exit_code, "lexicon: {system.unquoted_line(message)}")
}

fn run(options: Options) {
  claim never uses files except [files.read, list]

  limits = Limits { leaf: options.split }
  match options.command {
    :list(file, listing) => list(file.path(), listing.out?.path(), listing, limits)
    :find(file, prefixes, finding) => with Progress = Notice.new() {
      language = read_grammar(file.path())
      var maker = vet(language)
      selected = select(language, finding.wanted, finding.unwanted)
      find(Lexicon.new(edit maker, limits, selected), prefixes, finding)
    }
    :explain(file, words, explaining) => with Progress = Notice.new() {
      explain(read_grammar(file.path()), words, explaining)
    }
    :stats(file) => {
      language = read_grammar(file.path())
      var maker = vet(language)
      stats(Lexicon.new(edit maker, limits))
    }
  }
}

fn list(path: Path, out: Path?, options: ListOptions, limits: Limits) {
  // Nothing is written for a grammar or a gloss that was refused, or over the grammar itself.
  claim before output.save(_, _, _, _) {
    read_grammar returned _ and vet returned _ and select returned _
  }

  claim before file_changes.save_by_writer(target, _, _) {
    read_grammar returned _
      and vet returned _
      and select returned _
      and io.is_same_file(path, target) returned false
  }

  claim before io.save_or_print(_, _) {
    read_grammar returned _ and vet returned _ and select returned _
  }

  claim before io.save_or_print(saved, _) {
    if saved is some(target) { io.is_same_file(path, target) returned false }
  }

  // Those two saves are its only ways to change a file.
  claim never uses files except [
    files.read,
    file_changes.save_by_writer,
    file_changes.Writer.add,
    io.save_or_print,
  ]

  language = read_grammar(path)
  var maker = vet(language)
  selected = select(language, options.wanted, options.unwanted)
  if out is some(target) {
    is_grammar = io.is_same_file(path, target) catch e { fail write_failure(e) }
    if is_grammar { fail Failure.bad_input("--out would replace the grammar") }
  }

  output.save(edit maker, limits, selected, out) catch e { fail write_failure(e) }
}

// With no prefixes it answers each line of standard input, so that one run serves many queries.
fn find(words: Lexicon, prefixes: [Text], options: FindOptions) {
  var finder = Finder.new(words, counts: options.count, ends_answers: prefixes.is_empty())
  finder.answer(prefixes) catch e { fail write_failure(e) }
  if prefixes.is_empty() {
    var input = io.stdin()
    while (lines_at_hand(edit input) catch e { fail Failure.bad_input("{e}") }) is some(lines) {
      finder.answer(lines) catch e { fail write_failure(e) }
    }
  }

  if finder.misspelled > 0 {
    fail Failure.bad_input("{finder.misspelled.with_noun("prefix", "prefixes")} couldn't be read")
  }
}

// With no words it answers each line of standard input, as `find` does.
fn explain(language: Grammar, words: [Text], options: ExplainOptions) {
  maker = vet(language)
  selected = select(language, options.wanted, options.unwanted)
  explainer = Explainer.new(language, selected, shows_steps: options.steps)
  var search = Ways.new(maker, selected)
  var misspelled = explainer.answer(edit search, words, ends_answers: false) catch e {
    fail write_failure(e)
  }

  if words.is_empty() {
    var input = io.stdin()
    loop {
      at_hand = {
        if search.makes_every_form() { gather(edit input) }
        lines_at_hand(edit input)
      } catch e {
        fail Failure.bad_input("{e}")
      }

      lines = at_hand else break
      more = explainer.answer(edit search, lines, ends_answers: true) catch e {
        fail write_failure(e)
      }

      misspelled += more
    }
  }

  if misspelled > 0 {
    fail Failure.bad_input("{misspelled.with_noun("word", "words")} couldn't be read")
  }
}

// Waits for input, and then a moment for what follows it. Words that are sent together arrive in
// small pieces, and each piece would otherwise cost a pass over every form.
fn gather(edit input: io.Reader) {
  _ = input.fill(1)
  _ = tasks.limit_waits(gather_time, () => input.fill(gather_bytes)) catch e {
    if e.reason is not :busy | :canceled { fail e }
  }
}

// Waits for one line, and returns it with any others that have already come. Another program may
// want their answers before it sends more.
fn lines_at_hand(edit input: io.Reader) -> List<Text>? {
  var lines = List<Text>()
  while lines.is_empty() or input.buffered().has('\n') {
    line = try input.read_line()
    lines.push(line.utf8_lossy())
  }

  lines
}

fn stats(words: Lexicon) {
  (totals, memory) = words.stats()
  print(report.describe(totals, memory, peak_bytes()))
}

// The most memory that this run has used, or none if the system won't say.
fn peak_bytes() -> Int? {
  if Process.system() is not :linux {
    return if Process.resource_usage() is :ok(_, _, peak) { peak } else { none }
  }

  // On Linux, that figure is never below the memory of the program that started this one.
  status = io.read_text("/proc/self/status") catch _ { return none }
  line = try status.lines().first_where(each => each.starts_with("VmHWM:"))
  kilobytes = try line.words().get(1)?.to_int()
  kilobytes * 1024
}

fn print(text: Str) {
  io.with_stdout(add => add(text)) catch e { fail write_failure(e) }
}

fn read_grammar(path: Path) -> Grammar {
  claim if succeeds { grammar.parse returned _ }

  source = io.read_text(path) catch e { fail Failure.bad_input("{e}") }
  grammar.parse(source) catch e { fail refusal(e) }
}

fn vet(language: Grammar) -> Maker {
  claim if succeeds { vetting.check returned _ }

  vetting.check(language) catch e { fail refusal(e) }
}

fn select(language: Grammar, wanted: [Text], unwanted: [Text]) -> Selection {
  claim if succeeds { Selection.new returned _ }

  Selection.new(language, wanted, unwanted) catch e {
    fail Failure.bad_input("the grammar has no gloss \"{e.name}\"")
  }
}

fn refusal(mistake: Mistake) -> Failure { :bad_grammar("line {mistake.line}: {mistake.message}") }

fn write_failure(error: io.Error) -> Failure { :write_failed("can't write the output: {error}") }
