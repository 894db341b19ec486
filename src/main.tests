// What the tests in commands/ share. They run the real main on a simulated machine.
import server/scenarios { CommandResult }

// Runs a test's commands on a machine that has the grammar in the file g.
pub fn with_grammar(source: Str, scene: fn()) {
  scenarios.run(main, autostart: false, files: [("g", source), ("old", "earlier\n")], scene)
}

pub fn refused(exit_code: u8, message: Str) -> CommandResult {
  CommandResult { exit_code, stderr: "lexicon: {message}\n" }
}

// "t" comes before "a" here, and "sh" is one letter, which comes last.
pub const odd_order = """
  letters t s h a ŋ sh
  <stem> = ta | tas | tash | ŋa | sha | sa
  <case> = +ha | +s | +a
  words <stem> <case>?
  """

pub const odd_order_listing = """
  ta\t1\ntas\t2\ntass\t1\ntasa\t1\ntaha\t1\ntaa\t1\ntash\t1\ntashs\t1\ntashha\t1\ntasha\t2
  sa\t1\nsas\t1\nsaha\t1\nsaa\t1
  ŋa\t1\nŋas\t1\nŋaha\t1\nŋaa\t1
  sha\t1\nshas\t1\nshaha\t1\nshaa\t1\n
  """

pub const overlapping = """
  letters t s h a sh
  <stem> = ta | tas | 0
  <case> = +ha | +s
  words <stem> <case>? | tasha | sha
  """

// It's README.md's first example, and has nine lines.
const houses_file: [u8] = embed "../samples/small.grammar"
pub const houses: Text = houses_file.utf8_lossy().trim()

pub const compounds = """
  letters t k g a m
  <stem> = tak #house | tag #roof
  <first> = <stem> + #COMPOUND | ma+ #NEG
  <case> = +a #OBJ
  words <first>? <stem> <case>?
  change k -> g / a _ + a
  """

pub const all_struck = "letters a b\n<p> = a\nwords <p>? <p>? | b\nexcept b aa a 0\n"
