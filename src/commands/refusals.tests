// The options and the grammars that the commands refuse.
import server/scenarios { read_file, run_command }
import ../main { compounds, houses, refused, odd_order, with_grammar }

test "a missing file or a bad option is reported" with scenarios {
  with_grammar(odd_order, () => {
    expect run_command("list x") == refused(2, `"x": no such file or folder`)
    expect run_command("list g --out x/y")
      == refused(3, `can't write the output: "x/y": no such file or folder`)
    expect run_command("list g --split 0").exit_code == 2
    expect run_command("--help").stdout.contains("usage")
  })
}

test "an unknown gloss is a bad option, and nothing is written" with scenarios {
  with_grammar(compounds, () => {
    for command in ["list g", "list g -o old", "find g -c t"] {
      expect run_command("{command} --with OBJ --without House")
        == refused(2, `the grammar has no gloss "House"`)
    }

    expect read_file("old") == "earlier\n"
  })
}

// Mistakes in the notation

test "a # that's apart from its name is a mistake in the grammar" with scenarios {
  with_grammar("letters t a k\n<stem> = tak #house\n  | kat # tak\nwords <stem>\n", () => {
    expect run_command("list g")
      == refused(1, `line 3: expected letters, + or a <name>, but found "#"`)
  })
}

test "an except that isn't a list of words is refused" with scenarios {
  (rest, message) = each(
    ("shis Taga", `line 10: "Taga" can't be spelled with the letters`),
    ("tag+a", `line 10: expected a whole word, but found "+"`),
    ("taga\nexcept // nothing yet", `line 11: expected a word after "except"`),
  )
  with_grammar("{houses}\nexcept {rest}\n", () => {
    expect run_command("list g") == refused(1, message)
  })
}

test "every command refuses an indented except, whatever is above it" with scenarios {
  (source, line) = each(
    ("letters t a g\n except taga\nwords taga | tag\n", 2),
    ("letters t a g s i e x c p\n<stem> = tag | sis\n  except\n  taga\nwords <stem> a\n", 3),
    (
      "letters t k a g s i e x c p\nwords taka | taga | ki\nchange k -> g / _ i\n\n// taboo\n\texcept taga\n",
      6,
    ),
  )
  with_grammar(source, () => {
    for command in ["list g", "list g -o old", "find g tag", "explain g taga", "stats g"] {
      expect run_command(command) == refused(1, "line {line}: \"except\" mustn't be indented")
    }

    expect read_file("old") == "earlier\n"
  })
}

// Mistakes in the finished words

test "a grammar that joins an accent to a vowel that it composes with is refused" with scenarios {
  with_grammar("letters m a á\n  \u{301}\nwords má | ma+\u{301}", () => {
    expect run_command(each("list g", "find g má", "stats g")) == refused(
      1,
      "line 2: a word has \"\u{301}\" after \"a\", which Unicode writes as \"á\"; use one letter for both",
    )
  })
}

test "a grammar is refused even if its mistake isn't selected" with scenarios {
  with_grammar("letters a \u{301}\nwords a | a+\u{301} #BAD", () => {
    expect run_command("list g --without " + each("BAD", "unknown")).exit_code == 1
  })
}

test "every command refuses a struck word that isn't made, and writes nothing" with scenarios {
  with_grammar("{houses}\nexcept shis\n  taka\n  shik\n", () => {
    for command in ["list g", "list g -o old --with sea", "find g sh", "explain g shi", "stats g"] {
      expect run_command(command)
        == refused(1, `line 11: "taka" can't be struck, as the grammar doesn't make it`)
    }

    expect read_file("old") == "earlier\n"
  })
}

test "an accent's mistake is reported before a struck word's" with scenarios {
  with_grammar("letters m a á\n  \u{301}\nexcept mam\nwords ma | ma+\u{301} #BAD", () => {
    answered = run_command("find g --without BAD ma")
    expect answered.exit_code == 1 and answered.stdout.is_empty()
    expect answered.stderr.starts_with("lexicon: line 2: a word has")
  })
}
