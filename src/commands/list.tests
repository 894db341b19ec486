// The list command, and the notation as its listing shows it.
import server/scenarios {
  CommandResult, check_all_or_nothing, read_file, run_command, start_command, write_file,
}
import ../helpers { seam_part, too_many_seams }
import ../main {
  all_struck, compounds, houses, overlapping, refused, odd_order, odd_order_listing, with_grammar,
}

test "list gives README.md's first example" with scenarios {
  with_grammar(houses, () => {
    expect run_command("list g") == CommandResult {
      stdout: "tak\t1\ntaks\t1\ntag\t1\ntags\t1\ntaga\t2\nshi\t1\nshis\t1\nshia\t1\n",
    }
  })
}

test "list writes the words in the language's order, wherever leaves split" with scenarios {
  with_grammar(odd_order, () => {
    expect run_command("list g" + each("", " --split 1", " --split 3"))
      == CommandResult { stdout: odd_order_listing }
  })
}

test "words that end at a split, or have no letters, keep their places and counts" with scenarios {
  with_grammar(overlapping, () => {
    expect run_command("list g --split 1") == CommandResult {
      stdout: "\t1\nta\t1\ntas\t2\ntass\t1\ntaha\t1\ntasha\t2\ns\t1\nha\t1\nsha\t1\n",
    }
  })
}

test "a form with no letters is the first word" with scenarios {
  with_grammar("letters a\nwords a | 0 | +", () => {
    expect run_command("list g") == CommandResult { stdout: "\t2\na\t1\n" }
  })
}

// Spelling changes

test "forms that a change makes alike are one word" with scenarios {
  with_grammar(
    "letters a e k g\nwords ak+a | aga | aka | ake+a\nchange k -> g / _ +\nchange e -> 0",
    () => {
      expect run_command("list g") == CommandResult { stdout: "aka\t2\naga\t2\n" }
    },
  )
}

test "changes are made in order, once each, and match seams and edges" with scenarios {
  source = """
    letters a b c d
    words aaa | a+b | ab | cdc
    change aa -> c
    change ab -> d
    change + -> 0
    change 0 -> a / c _ #
    change c -> b / # _
    """
  with_grammar(source, () => {
    expect run_command("list g") == CommandResult { stdout: "ab\t1\nba\t1\nbdca\t1\nd\t1\n" }
  })
}

const velani: [u8] = embed "../../samples/velani.grammar"

test "the sample language makes the words in its comments" with scenarios {
  examples = "en+por+a | sen+ko | tep+a | gat+ul | rik+os | dras+shi | isha+a | lumi+os | tamu+ek"
  source = velani.utf8_lossy()
    .replace("words <inflected> <question>?", "words {examples} | varn+li | vel+m")
  in_order = "empora ishá varneli velim tamu'ek teba drashi seŋko lumyos rigos gadul"
  with_grammar(source, () => {
    expect run_command("list g").stdout == in_order.words().map(word => "{word}\t1\n").join("")
  })
}

// Selections

test "list counts only the ways that are selected" with scenarios {
  with_grammar(compounds, () => {
    expect run_command("list g --with house --without COMPOUND")
      == CommandResult { stdout: "tak\t1\ntaga\t1\nmatak\t1\nmataga\t1\n" }
  })
}

test "a selection that keeps nothing writes an empty file" with scenarios {
  with_grammar(compounds, () => {
    expect run_command("list g --with OBJ --without OBJ") == CommandResult {}
    expect run_command("list g -o old --with NEG --with COMPOUND") == CommandResult {}
    expect read_file("old") == ""
  })
}

test "a gloss may be typed either way, and be in a part that no word uses" with scenarios {
  with_grammar("letters a b\n<spare> = a #X\nwords a #é | b", () => {
    expect run_command("list g --with e\u{301} --without X") == CommandResult { stdout: "a\t1\n" }
  })
}

// Struck words

test "list leaves out a struck word, however many ways made it" with scenarios {
  with_grammar("{houses}\nexcept taga shis\n", () => {
    expect run_command("list g")
      == CommandResult { stdout: "tak\t1\ntaks\t1\ntag\t1\ntags\t1\nshi\t1\nshia\t1\n" }
    expect run_command("list g --with sea") == CommandResult { stdout: "shi\t1\nshia\t1\n" }
  })
}

test "a word is struck by its spelling, after all the changes" with scenarios {
  source = """
    letters a á i t n s h sh
    except tashi // taboo
      aná
    <stem> = tas | ana
    <case> = +a | +hi
    except tashi
    words <stem> <case> | tashi
    change a+a -> á
    """
  with_grammar(source, () => {
    expect run_command("list g") == CommandResult { stdout: "anahi\t1\ntasa\t1\n" }
  })
}

test "list writes nothing if every word is struck" with scenarios {
  with_grammar(all_struck, () => {
    expect run_command("list g") == CommandResult {}
    expect run_command("list g -o old") == CommandResult {}
    expect read_file("old") == ""
  })
}

test "with no small graph, list leaves out what a selection and except do" with scenarios {
  source =
    houses.replace("<case>?", "<case>? | a{too_many_seams}").replace("words", "{seam_part}\nwords")
  with_grammar("{source}\nexcept taga", () => {
    expect run_command("list g --without sea")
      == CommandResult { stdout: "tak\t1\ntaks\t1\ntag\t1\ntags\t1\na\t1\n" }
  })
}

test "later in a line, or in a longer word, except is ordinary text" with scenarios {
  source =
    "letters t a g s i e x c p\nwords taga |\n  excepts | sis\n  | except\nexcept taga\n  sis\n"
  with_grammar(source, () => {
    expect run_command("list g") == CommandResult { stdout: "except\t1\nexcepts\t1\n" }
  })
}

// Where the listing goes

test "--out replaces a file, but not with a bad grammar, and never the grammar" with scenarios {
  with_grammar(odd_order, () => {
    write_file("bad", "letters a\nwords b")
    expect run_command("list bad --out old")
      == refused(1, `line 2: "b" can't be spelled with the letters`)
    expect read_file("old") == "earlier\n"

    expect run_command("list g --out ./g") == refused(2, "--out would replace the grammar")
    expect read_file("g") == odd_order

    expect run_command("list g -o old") == CommandResult {}
    expect read_file("old") == odd_order_listing
  })
}

test "whatever fails, --out has the old lexicon or the new one" with scenarios {
  with_grammar(odd_order, () => check_all_or_nothing("list g --out old"))
}

test "a reader that goes away ends the tool with 141" with scenarios {
  with_grammar(odd_order, () => {
    process = start_command("list g")
    process.close_output()
    expect process.wait_for_exit(1m) == 141
  })
}
