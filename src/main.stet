// lexicon COMMAND GRAMMAR
//
// The command line, the files and the exit codes.
import cli
import io
import system
import ./grammar { Grammar }
import ./lexicon { Lexicon }
import ./trie { LeafLimit }

// Generates every word of an invented language, and counts the ways that each is made.
data Options {
  split: LeafLimit = 8192,  // split a leaf that has more than N words
  command: Command,
}

type Command =
  | list(grammar: cli.File, ListOptions)  // write every word and its count, in order

data ListOptions {
  out: cli.File?,  // save the lexicon in this file
}

Options is cli.Cli { command as "COMMAND" }
ListOptions is cli.Cli { out as "-o --out" }

// Each holds the message for the user.
type Failure = bad_grammar(Text) | bad_input(Text) | write_failed(Text)

fn main() -> u8 {
  options = cli.read<Options>("lexicon") catch e { return cli.report(e) }
  run(options) catch failure {
    return match failure {
      :bad_grammar(message) => report_error(1, message)
      :bad_input(message) => report_error(2, message)
      :write_failed(message) => report_error(3, message)
    }
  }

  0
}

fn report_error(exit_code: u8, message: Str) -> u8 {
  io.report(exit_code, "lexicon: {system.unquoted_line(message)}")
}

fn run(options: Options) {
  match options.command {
    :list(file, listing) => list(file.path(), listing.out?.path(), options.split)
  }
}

fn list(path: Path, out: Path?, leaf_limit: LeafLimit) {
  language = read_grammar(path)
  if out is some(target) {
    is_grammar = io.is_same_file(path, target) catch e { fail write_failure(e) }
    if is_grammar { fail Failure.bad_input("--out would replace the grammar") }
  }

  // Building inside the save reports a bad --out before the long part, and not after it.
  io.save_or_print(out, add => Lexicon.build(language, leaf_limit).write(add)) catch e {
    fail write_failure(e)
  }
}

fn read_grammar(path: Path) -> Grammar {
  source = io.read_text(path) catch e { fail Failure.bad_input("{e}") }
  grammar.parse(source) catch e { fail Failure.bad_grammar("line {e.line}: {e.message}") }
}

fn write_failure(error: io.Error) -> Failure { :write_failed("can't write the output: {error}") }
