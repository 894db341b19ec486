// These tests run the real main on a simulated machine.
import server/scenarios {
  CommandResult, check_all_or_nothing, read_file, run_command, start_command, write_file,
}
import ./helpers { seam_part, too_many_seams }

// "t" comes before "a" here, and "sh" is one letter, which comes last.
const small = """
  letters t s h a ŋ sh
  <stem> = ta | tas | tash | ŋa | sha | sa
  <case> = +ha | +s | +a
  words <stem> <case>?
  """

const small_listing = """
  ta\t1\ntas\t2\ntass\t1\ntasa\t1\ntaha\t1\ntaa\t1\ntash\t1\ntashs\t1\ntashha\t1\ntasha\t2
  sa\t1\nsas\t1\nsaha\t1\nsaa\t1
  ŋa\t1\nŋas\t1\nŋaha\t1\nŋaa\t1
  sha\t1\nshas\t1\nshaha\t1\nshaa\t1\n
  """

// Runs a test's commands on a machine that has the grammar in the file g.
fn with_grammar(source: Str, scene: fn()) {
  scenarios.run(main, autostart: false, files: [("g", source), ("old", "earlier\n")], scene)
}

fn refused(exit_code: u8, message: Str) -> CommandResult {
  CommandResult { exit_code, stderr: "lexicon: {message}\n" }
}

test "list writes the words in the language's order, wherever leaves split" with scenarios {
  with_grammar(small, () => {
    expect run_command("list g" + each("", " --split 1", " --split 3"))
      == CommandResult { stdout: small_listing }
  })
}

test "forms that a change makes alike are one word" with scenarios {
  with_grammar(
    "letters a e k g\nwords ak+a | aga | aka | ake+a\nchange k -> g / _ +\nchange e -> 0",
    () => {
      expect run_command("list g") == CommandResult { stdout: "aka\t2\naga\t2\n" }
    },
  )
}

test "a form with no letters is the first word" with scenarios {
  with_grammar("letters a\nwords a | 0 | +", () => {
    expect run_command("list g") == CommandResult { stdout: "\t2\na\t1\n" }
  })
}

test "--out replaces a file, but not with a bad grammar, and never the grammar" with scenarios {
  with_grammar(small, () => {
    write_file("bad", "letters a\nwords b")
    expect run_command("list bad --out old")
      == refused(1, `line 2: "b" can't be spelled with the letters`)
    expect read_file("old") == "earlier\n"

    expect run_command("list g --out ./g") == refused(2, "--out would replace the grammar")
    expect read_file("g") == small

    expect run_command("list g -o old") == CommandResult {}
    expect read_file("old") == small_listing
  })
}

test "whatever fails, --out has the old lexicon or the new one" with scenarios {
  with_grammar(small, () => check_all_or_nothing("list g --out old"))
}

test "a missing file or a bad option is reported" with scenarios {
  with_grammar(small, () => {
    expect run_command("list x") == refused(2, `"x": no such file or folder`)
    expect run_command("list g --out x/y")
      == refused(3, `can't write the output: "x/y": no such file or folder`)
    expect run_command("list g --split 0").exit_code == 2
    expect run_command("--help").stdout.contains("usage")
  })
}

test "a reader that goes away ends the tool with 141" with scenarios {
  with_grammar(small, () => {
    process = start_command("list g")
    process.close_output()
    expect process.wait_for_exit(1m) == 141
  })
}

test "find gives the words that begin with each prefix's letters" with scenarios {
  split = each("", " --split 1", " --split 3")
  with_grammar(small, () => {
    expect run_command("find g tas ŋah tt" + split)
      == CommandResult { stdout: "tas\t2\ntass\t1\ntasa\t1\nŋaha\t1\n" }
    expect run_command("find g --count t s sh shashasha" + split)
      == CommandResult { stdout: "t\t10\t12\ns\t4\t4\nsh\t4\t4\nshashasha\t0\t0\n" }
  })
}

test "with no prefix, find answers each line of its input" with scenarios {
  with_grammar(small, () => {
    expect run_command("find g", input: "saa\ntt\r\n\n")
      == CommandResult { stdout: "saa\t1\n\n\n{small_listing}\n" }
  })
}

test "a prefix's accents may be typed either way" with scenarios {
  with_grammar("letters a á\nwords a | á", () => {
    expect run_command("find g a\u{301}") == CommandResult { stdout: "á\t1\n" }
  })
}

test "a grammar that joins an accent to a vowel that it composes with is refused" with scenarios {
  with_grammar("letters m a á\n  \u{301}\nwords má | ma+\u{301}", () => {
    expect run_command(each("list g", "find g má", "stats g")) == refused(
      1,
      "line 2: a word has \"\u{301}\" after \"a\", which Unicode writes as \"á\"; use one letter for both",
    )
  })
}

test "a misspelled prefix is reported, and the others are still answered" with scenarios {
  with_grammar(small, () => {
    expect run_command("find g -c", input: "tax\nŋ\n") == CommandResult {
      exit_code: 2,
      stdout: "tax\t0\t0\nŋ\t4\t4\n",
      stderr: "lexicon: \"tax\" can't be spelled with the letters\nlexicon: 1 prefix couldn't be read\n",
    }
  })
}

test "a misspelled prefix can't add a column or a line to the counts" with scenarios {
  with_grammar(small, () => {
    control = each("\t", "\n", "\r", "\u{1b}")
    expect run_command("find g -c 'ta{control}7' ŋ").stdout == "ta\u{fffd}7\t0\t0\nŋ\t4\t4\n"
  })
}

test "misspelled prefixes keep their places among the others" with scenarios {
  with_grammar(small, () => {
    answered = run_command("find g", input: "x\nsaa\nx\ny\ntaa\nŋaa\nz")
    expect answered.exit_code == 2 and answered.stderr.lines().size == 5
    expect answered.stdout == "\nsaa\t1\n\n\n\ntaa\t1\n\nŋaa\t1\n\n\n"
  })
}

// The root splits into leaves for t, s, ŋ and sh. Each of their 22 endings is packed, with its
// count, in eight bytes.
test "stats counts the words, the nodes and the packed bytes" with scenarios {
  with_grammar(small, () => {
    lines =
      run_command("stats g --split 10").stdout.lines().map(line => line.words().list().join(" "))
    expect lines[..4] == ["forms 24", "words 22", "nodes 1", "leaves 4"]
    expect lines[5] == "endings and counts 176 bytes 8.0 a word"
  })
}

const velani: [u8] = embed "../samples/velani.grammar"

test "the sample language makes the words in its comments" with scenarios {
  examples = "en+por+a | sen+ko | tep+a | gat+ul | rik+os | dras+shi | isha+a | lumi+os | tamu+ek"
  source = velani.utf8_lossy()
    .replace("words <inflected> <question>?", "words {examples} | varn+li | vel+m")
  in_order = "empora ishá varneli velim tamu'ek teba drashi seŋko lumyos rigos gadul"
  with_grammar(source, () => {
    expect run_command("list g").stdout == in_order.words().map(word => "{word}\t1\n").join("")
  })
}

test "a # that's apart from its name is a mistake in the grammar" with scenarios {
  with_grammar("letters t a k\n<stem> = tak #house\n  | kat # tak\nwords <stem>\n", () => {
    expect run_command("list g")
      == refused(1, `line 3: expected letters, + or a <name>, but found "#"`)
  })
}

const compounds = """
  letters t k g a m
  <stem> = tak #house | tag #roof
  <first> = <stem> + #COMPOUND | ma+ #NEG
  <case> = +a #OBJ
  words <first>? <stem> <case>?
  change k -> g / a _ + a
  """

test "list and find count only the ways that are selected" with scenarios {
  with_grammar(compounds, () => {
    expect run_command("list g --with house --without COMPOUND")
      == CommandResult { stdout: "tak\t1\ntaga\t1\nmatak\t1\nmataga\t1\n" }
    expect run_command("find g --count --with house --with OBJ '' tak tag matak")
      == CommandResult { stdout: "\t4\t5\ntak\t1\t2\ntag\t2\t2\nmatak\t0\t0\n" }
  })
}

test "an unknown gloss writes nothing, and an empty selection an empty file" with scenarios {
  with_grammar(compounds, () => {
    for command in ["list g", "list g -o old", "find g -c t"] {
      expect run_command("{command} --with OBJ --without House")
        == refused(2, `the grammar has no gloss "House"`)
    }

    expect read_file("old") == "earlier\n"
    expect run_command("list g --with OBJ --without OBJ") == CommandResult {}
    expect run_command("list g -o old --with NEG --with COMPOUND") == CommandResult {}
    expect read_file("old") == ""
  })
}

test "a gloss may be typed either way, and be in a part that no word uses" with scenarios {
  with_grammar("letters a b\n<spare> = a #X\nwords a #é | b", () => {
    expect run_command("list g --with e\u{301} --without X") == CommandResult { stdout: "a\t1\n" }
  })
}

test "a grammar is refused even if its mistake isn't selected" with scenarios {
  with_grammar("letters a \u{301}\nwords a | a+\u{301} #BAD", () => {
    expect run_command("list g --without " + each("BAD", "unknown")).exit_code == 1
  })
}

test "explain gives each whole word's ways, and names one that has none" with scenarios {
  with_grammar(houses, () => {
    expect run_command("explain g taga shi taka ta") == CommandResult {
      stdout: """
        taga\ttak+a\thouse OBJ
        taga\ttag+a\troof OBJ
        shi\tshi\tsea\n
        """,
      stderr: "lexicon: \"taka\" has no ways\nlexicon: \"ta\" has no ways\n",
    }
  })
}

test "explain finds a word in which a stem and a suffix meet to make one letter" with scenarios {
  with_grammar("letters t sh s h a i\n<stem> = shi | tas#cup\nwords <stem> +hi #LOC", () => {
    expect run_command("explain g tashi") == CommandResult { stdout: "tashi\ttas+hi\tcup LOC\n" }
  })
}

test "explain takes a selection, and goes on after a misspelled word" with scenarios {
  with_grammar(houses, () => {
    expect run_command("explain g taga --with obj") == refused(2, `the grammar has no gloss "obj"`)
    expect run_command("explain g tax taga --with OBJ --without house") == CommandResult {
      exit_code: 2,
      stdout: "taga\ttag+a\troof OBJ\n",
      stderr: "lexicon: \"tax\" can't be spelled with the letters\nlexicon: 1 word couldn't be read\n",
    }
  })
}

test "with no word, explain answers each line of its input in the grammar's order" with scenarios {
  source = "letters a b\n<x> = a #Z | #NIL | a #A\n{seam_part}\nwords <x>? <x>? | a | a"
  with_grammar(source + each("", " | bb{too_many_seams}"), () => {
    answered = run_command("explain g", input: "a\nqq\n\nb\n")
    expect answered.exit_code == 2 and answered.stderr.contains("qq")
    expect answered.stdout == """
      a\ta\tZ\na\ta\tA\na\ta\tZ\na\ta\tZ NIL\na\ta\tNIL Z\na\ta\tNIL A\na\ta\tA\na\ta\tA NIL
      a\ta\t\na\ta\t\n\n
      \t\t\n\t\tNIL\n\t\tNIL\n\t\tNIL NIL\n\n\n
      """
  })
}

test "--steps shows each change that alters the form, by the line where it begins" with scenarios {
  source = """
    letters a á e k g t n m p
    <vowel> = a #low | á | e #mid
    <stem> = tak #house | ana #mother
    words en+ #in <stem> +a #GEN | pe #and.then
    // The changes
    change n -> m / _ + p
    change k -> g
      / <vowel> _ + <vowel>
    change a+a -> á
    change t -> t
    change + -> 0
    change a -> e / _ #
    change p -> m / #e _
    """
  with_grammar(source, () => {
    expect run_command("explain g --steps entage {each("enaná", "enana\u{301}")} pe")
      == CommandResult {
        stdout: """
          entage\ten+tak+a\tin house GEN
            line 7: en+tag+a
            line 11: entaga
            line 12: entage
          enaná\ten+ana+a\tin mother GEN
            line 9: en+aná
            line 11: enaná
          pe\tpe\tand.then\n
          """,
      }
  })
}

test "a change that only cuts the letters differently isn't a step" with scenarios {
  with_grammar("letters s h sh z\nwords s h+\nchange s h -> sh\nchange sh -> z", () => {
    expect run_command("explain g --steps z").stdout == "z\tsh+\t\n  line 4: z+\n"
  })
}

test "one word of a thousand trillion is explained" with scenarios {
  source = """
    letters a i u k g t m n s
    <vowel> = a | i | u
    <root> = tak #house | tag #roof | ana #mother | imi | usu | mun | sin | nat | kim | gus #goose
    <more> = + <root>
    words <root> <more> <more> <more> <more> <more> <more> <more>
      <more> <more> <more> <more> <more> <more> <more>
    change k -> g / <vowel> _ + <vowel>
    """
  start = "gus+" + "kim+".repeat(12)
  word = start.replace("+", "") + "tagana"
  with_grammar(source, () => {
    expect run_command("explain g --steps --without roof {word}") == CommandResult {
      stdout: "{word}\t{start}tak+ana\tgoose house mother\n  line 7: {start}tag+ana\n",
    }
  })
}

// It's README.md's first example, and has nine lines.
const houses_file: [u8] = embed "../samples/small.grammar"
const houses: Text = houses_file.utf8_lossy().trim()

test "list gives README.md's first example" with scenarios {
  with_grammar(houses, () => {
    expect run_command("list g") == CommandResult {
      stdout: "tak\t1\ntaks\t1\ntag\t1\ntags\t1\ntaga\t2\nshi\t1\nshis\t1\nshia\t1\n",
    }
  })
}

test "a struck word is gone, however many ways made it, and longer words stay" with scenarios {
  with_grammar("{houses}\nexcept taga shis\n", () => {
    expect run_command("list g")
      == CommandResult { stdout: "tak\t1\ntaks\t1\ntag\t1\ntags\t1\nshi\t1\nshia\t1\n" }
    expect run_command("list g --with sea") == CommandResult { stdout: "shi\t1\nshia\t1\n" }

    write_file("g", "{houses}\nexcept tag")
    expect run_command("find g tag") == CommandResult { stdout: "tags\t1\ntaga\t2\n" }
    expect run_command("find g -c '' tag") == CommandResult { stdout: "\t7\t8\ntag\t2\t3\n" }
    expect run_command("stats g").stdout.words().list()[..4] == ["forms", "8", "words", "7"]
  })
}

test "a word is struck by its spelling, after all the changes" with scenarios {
  source = """
    letters a á i t n s h sh
    except tashi // taboo
      aná
    <stem> = tas | ana
    <case> = +a | +hi
    except tashi
    words <stem> <case> | tashi
    change a+a -> á
    """
  with_grammar(source, () => {
    expect run_command("list g") == CommandResult { stdout: "anahi\t1\ntasa\t1\n" }
  })
}

test "every word may be struck" with scenarios {
  with_grammar("letters a b\n<p> = a\nwords <p>? <p>? | b\nexcept b aa a 0\n", () => {
    expect run_command("list g") == CommandResult {}
    expect run_command("list g -o old") == CommandResult {}
    expect read_file("old") == ""
    expect run_command("stats g").stdout.words().list()[..4] == ["forms", "0", "words", "0"]
  })
}

test "a struck word has no ways, wherever it's asked for" with scenarios {
  source = houses.replace("words", "{seam_part}\nwords" + each("", too_many_seams))
  with_grammar("{source}\nexcept taga", () => {
    answered = run_command("explain g", input: "taga\ntags\ntaga\n")
    expect answered.exit_code == 0
      and answered.stderr == "lexicon: \"taga\" has no ways\n".repeat(2)
    expect answered.stdout.replace("+", "") == "\ntags\ttags\troof PL\n\n\n"
  })
}

test "every command refuses a struck word that isn't made, and writes nothing" with scenarios {
  with_grammar("{houses}\nexcept shis\n  taka\n  shik\n", () => {
    for command in ["list g", "list g -o old --with sea", "find g sh", "explain g shi", "stats g"] {
      expect run_command(command)
        == refused(1, `line 11: "taka" can't be struck, as the grammar doesn't make it`)
    }

    expect read_file("old") == "earlier\n"
  })
}

test "an except that isn't a list of words is refused" with scenarios {
  (rest, message) = each(
    ("shis Taga", `line 10: "Taga" can't be spelled with the letters`),
    ("tag+a", `line 10: expected a whole word, but found "+"`),
    ("taga\nexcept // nothing yet", `line 11: expected a word after "except"`),
  )
  with_grammar("{houses}\nexcept {rest}\n", () => {
    expect run_command("list g") == refused(1, message)
  })
}

test "every command refuses an indented except, whatever is above it" with scenarios {
  (source, line) = each(
    ("letters t a g\n except taga\nwords taga | tag\n", 2),
    ("letters t a g s i e x c p\n<stem> = tag | sis\n  except\n  taga\nwords <stem> a\n", 3),
    (
      "letters t k a g s i e x c p\nwords taka | taga | ki\nchange k -> g / _ i\n\n// taboo\n\texcept taga\n",
      6,
    ),
  )
  with_grammar(source, () => {
    for command in ["list g", "list g -o old", "find g tag", "explain g taga", "stats g"] {
      expect run_command(command) == refused(1, "line {line}: \"except\" mustn't be indented")
    }

    expect read_file("old") == "earlier\n"
  })
}

test "later in a line, or in a longer word, except is ordinary text" with scenarios {
  source =
    "letters t a g s i e x c p\nwords taga |\n  excepts | sis\n  | except\nexcept taga\n  sis\n"
  with_grammar(source, () => {
    expect run_command("list g") == CommandResult { stdout: "except\t1\nexcepts\t1\n" }
  })
}

test "ways keep their order among stems, and among parts that extend each other" with scenarios {
  source = """
    letters t k a i r n
    <tak-stem> = tak #house | takir #house.OBL
    <tak-ending> = +ira #DAT | +a #OBJ
    <ta-stem> = taki #sea.OBL | ta #sea
    <ta-ending> = +kira #ABL | +ra #GEN
    <r1> = takira #boat
    <r2> = kina #roof | <r1> | takira #oar
    <r3> = takira #net | <r2>
    words <tak-stem> <tak-ending> | kira #reed | <r3> | <ta-stem> <ta-ending>
    """
  with_grammar(source, () => {
    expect run_command("explain g takira") == CommandResult {
      stdout: """
        takira\ttak+ira\thouse DAT
        takira\ttakir+a\thouse.OBL OBJ
        takira\ttakira\tnet
        takira\ttakira\tboat
        takira\ttakira\toar
        takira\ttaki+ra\tsea.OBL GEN
        takira\tta+kira\tsea ABL\n
        """,
    }
  })
}

test "words that end at a split, or have no letters, keep their places and counts" with scenarios {
  with_grammar(overlapping, () => {
    expect run_command("list g --split 1") == CommandResult {
      stdout: "\t1\nta\t1\ntas\t2\ntass\t1\ntaha\t1\ntasha\t2\ns\t1\nha\t1\nsha\t1\n",
    }
  })
}

test "changes are made in order, once each, and match seams and edges" with scenarios {
  source = """
    letters a b c d
    words aaa | a+b | ab | cdc
    change aa -> c
    change ab -> d
    change + -> 0
    change 0 -> a / c _ #
    change c -> b / # _
    """
  with_grammar(source, () => {
    expect run_command("list g") == CommandResult { stdout: "ab\t1\nba\t1\nbdca\t1\nd\t1\n" }
  })
}

const overlapping = """
  letters t s h a sh
  <stem> = ta | tas | 0
  <case> = +ha | +s
  words <stem> <case>? | tasha | sha
  """

test "a misspelled prefix and one that no word has each get an empty list" with scenarios {
  with_grammar(overlapping, () => {
    expect run_command("find g", input: "tas\nx\ns\ntt\n") == CommandResult {
      exit_code: 2,
      stdout: "tas\t2\ntass\t1\n\n\ns\t1\n\n\n",
      stderr: "lexicon: \"x\" can't be spelled with the letters\nlexicon: 1 prefix couldn't be read\n",
    }
  })
}

test "find counts what a selection and except leave, around a misspelled prefix" with scenarios {
  with_grammar("{houses}\nexcept tags shia", () => {
    answered = run_command("find g --count --without sea '' 'ta\tg' tag")
    expect answered.exit_code == 2 and answered.stderr.contains("can't be spelled")
    expect answered.stdout == "\t4\t5\nta\u{fffd}g\t0\t0\ntag\t2\t3\n"
  })
}

test "an accent's mistake is reported before a struck word's" with scenarios {
  with_grammar("letters m a á\n  \u{301}\nexcept mam\nwords ma | ma+\u{301} #BAD", () => {
    answered = run_command("find g --without BAD ma")
    expect answered.exit_code == 1 and answered.stdout.is_empty()
    expect answered.stderr.starts_with("lexicon: line 2: a word has")
  })
}

test "with no small graph, list leaves out what a selection and except do" with scenarios {
  source =
    houses.replace("<case>?", "<case>? | a{too_many_seams}").replace("words", "{seam_part}\nwords")
  with_grammar("{source}\nexcept taga", () => {
    expect run_command("list g --without sea")
      == CommandResult { stdout: "tak\t1\ntaks\t1\ntag\t1\ntags\t1\na\t1\n" }
  })
}
