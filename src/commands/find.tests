// The find command.
import server/scenarios { CommandResult, run_command }
import ../main { compounds, houses, overlapping, odd_order, odd_order_listing, with_grammar }

test "find gives the words that begin with each prefix's letters" with scenarios {
  split = each("", " --split 1", " --split 3")
  with_grammar(odd_order, () => {
    expect run_command("find g tas ŋah tt" + split)
      == CommandResult { stdout: "tas\t2\ntass\t1\ntasa\t1\nŋaha\t1\n" }
    expect run_command("find g --count t s sh shashasha" + split)
      == CommandResult { stdout: "t\t10\t12\ns\t4\t4\nsh\t4\t4\nshashasha\t0\t0\n" }
  })
}

test "with no prefix, find answers each line of its input" with scenarios {
  with_grammar(odd_order, () => {
    expect run_command("find g", input: "saa\ntt\r\n\n")
      == CommandResult { stdout: "saa\t1\n\n\n{odd_order_listing}\n" }
  })
}

test "a prefix's accents may be typed either way" with scenarios {
  with_grammar("letters a á\nwords a | á", () => {
    expect run_command("find g a\u{301}") == CommandResult { stdout: "á\t1\n" }
  })
}

test "find counts only the ways that are selected" with scenarios {
  with_grammar(compounds, () => {
    expect run_command("find g --count --with house --with OBJ '' tak tag matak")
      == CommandResult { stdout: "\t4\t5\ntak\t1\t2\ntag\t2\t2\nmatak\t0\t0\n" }
  })
}

test "find leaves out a struck word, but not the longer ones that begin with it" with scenarios {
  with_grammar("{houses}\nexcept tag", () => {
    expect run_command("find g tag") == CommandResult { stdout: "tags\t1\ntaga\t2\n" }
    expect run_command("find g -c '' tag") == CommandResult { stdout: "\t7\t8\ntag\t2\t3\n" }
  })
}

// Misspelled prefixes

test "a misspelled prefix is reported, and the others are still answered" with scenarios {
  with_grammar(odd_order, () => {
    expect run_command("find g -c", input: "tax\nŋ\n") == CommandResult {
      exit_code: 2,
      stdout: "tax\t0\t0\nŋ\t4\t4\n",
      stderr: "lexicon: \"tax\" can't be spelled with the letters\nlexicon: 1 prefix couldn't be read\n",
    }
  })
}

test "a misspelled prefix and one that no word has each get an empty list" with scenarios {
  with_grammar(overlapping, () => {
    expect run_command("find g", input: "tas\nx\ns\ntt\n") == CommandResult {
      exit_code: 2,
      stdout: "tas\t2\ntass\t1\n\n\ns\t1\n\n\n",
      stderr: "lexicon: \"x\" can't be spelled with the letters\nlexicon: 1 prefix couldn't be read\n",
    }
  })
}

test "a misspelled prefix can't add a column or a line to the counts" with scenarios {
  with_grammar(odd_order, () => {
    control = each("\t", "\n", "\r", "\u{1b}")
    expect run_command("find g -c 'ta{control}7' ŋ").stdout == "ta\u{fffd}7\t0\t0\nŋ\t4\t4\n"
  })
}

test "misspelled prefixes keep their places among the others" with scenarios {
  with_grammar(odd_order, () => {
    answered = run_command("find g", input: "x\nsaa\nx\ny\ntaa\nŋaa\nz")
    expect answered.exit_code == 2 and answered.stderr.lines().size == 5
    expect answered.stdout == "\nsaa\t1\n\n\n\ntaa\t1\n\nŋaa\t1\n\n\n"
  })
}

test "find counts what a selection and except leave, around a misspelled prefix" with scenarios {
  with_grammar("{houses}\nexcept tags shia", () => {
    answered = run_command("find g --count --without sea '' 'ta\tg' tag")
    expect answered.exit_code == 2 and answered.stderr.contains("can't be spelled")
    expect answered.stdout == "\t4\t5\nta\u{fffd}g\t0\t0\ntag\t2\t3\n"
  })
}
