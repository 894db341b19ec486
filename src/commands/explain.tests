// The explain command.
import server/scenarios { CommandResult, run_command }
import ../helpers { seam_part, too_many_seams }
import ../main { houses, refused, with_grammar }

test "explain gives each whole word's ways, and names one that has none" with scenarios {
  with_grammar(houses, () => {
    expect run_command("explain g taga shi taka ta") == CommandResult {
      stdout: """
        taga\ttak+a\thouse OBJ
        taga\ttag+a\troof OBJ
        shi\tshi\tsea\n
        """,
      stderr: "lexicon: \"taka\" has no ways\nlexicon: \"ta\" has no ways\n",
    }
  })
}

test "explain finds a word in which a stem and a suffix meet to make one letter" with scenarios {
  with_grammar("letters t sh s h a i\n<stem> = shi | tas#cup\nwords <stem> +hi #LOC", () => {
    expect run_command("explain g tashi") == CommandResult { stdout: "tashi\ttas+hi\tcup LOC\n" }
  })
}

test "explain takes a selection, and goes on after a misspelled word" with scenarios {
  with_grammar(houses, () => {
    expect run_command("explain g taga --with obj") == refused(2, `the grammar has no gloss "obj"`)
    expect run_command("explain g tax taga --with OBJ --without house") == CommandResult {
      exit_code: 2,
      stdout: "taga\ttag+a\troof OBJ\n",
      stderr: "lexicon: \"tax\" can't be spelled with the letters\nlexicon: 1 word couldn't be read\n",
    }
  })
}

test "a struck word has no ways, wherever it's asked for" with scenarios {
  source = houses.replace("words", "{seam_part}\nwords" + each("", too_many_seams))
  with_grammar("{source}\nexcept taga", () => {
    answered = run_command("explain g", input: "taga\ntags\ntaga\n")
    expect answered.exit_code == 0
      and answered.stderr == "lexicon: \"taga\" has no ways\n".repeat(2)
    expect answered.stdout.replace("+", "") == "\ntags\ttags\troof PL\n\n\n"
  })
}

test "with no word, explain answers each line of its input in the grammar's order" with scenarios {
  source = "letters a b\n<x> = a #Z | #NIL | a #A\n{seam_part}\nwords <x>? <x>? | a | a"
  with_grammar(source + each("", " | bb{too_many_seams}"), () => {
    answered = run_command("explain g", input: "a\nqq\n\nb\n")
    expect answered.exit_code == 2 and answered.stderr.contains("qq")
    expect answered.stdout == """
      a\ta\tZ\na\ta\tA\na\ta\tZ\na\ta\tZ NIL\na\ta\tNIL Z\na\ta\tNIL A\na\ta\tA\na\ta\tA NIL
      a\ta\t\na\ta\t\n\n
      \t\t\n\t\tNIL\n\t\tNIL\n\t\tNIL NIL\n\n\n
      """
  })
}

test "ways keep their order among stems, and among parts that extend each other" with scenarios {
  source = """
    letters t k a i r n
    <tak-stem> = tak #house | takir #house.OBL
    <tak-ending> = +ira #DAT | +a #OBJ
    <ta-stem> = taki #sea.OBL | ta #sea
    <ta-ending> = +kira #ABL | +ra #GEN
    <r1> = takira #boat
    <r2> = kina #roof | <r1> | takira #oar
    <r3> = takira #net | <r2>
    words <tak-stem> <tak-ending> | kira #reed | <r3> | <ta-stem> <ta-ending>
    """
  with_grammar(source, () => {
    expect run_command("explain g takira") == CommandResult {
      stdout: """
        takira\ttak+ira\thouse DAT
        takira\ttakir+a\thouse.OBL OBJ
        takira\ttakira\tnet
        takira\ttakira\tboat
        takira\ttakira\toar
        takira\ttaki+ra\tsea.OBL GEN
        takira\tta+kira\tsea ABL\n
        """,
    }
  })
}

// --steps

test "--steps shows each change that alters the form, by the line where it begins" with scenarios {
  source = """
    letters a á e k g t n m p
    <vowel> = a #low | á | e #mid
    <stem> = tak #house | ana #mother
    words en+ #in <stem> +a #GEN | pe #and.then
    // The changes
    change n -> m / _ + p
    change k -> g
      / <vowel> _ + <vowel>
    change a+a -> á
    change t -> t
    change + -> 0
    change a -> e / _ #
    change p -> m / #e _
    """
  with_grammar(source, () => {
    expect run_command("explain g --steps entage {each("enaná", "enana\u{301}")} pe")
      == CommandResult {
        stdout: """
          entage\ten+tak+a\tin house GEN
            line 7: en+tag+a
            line 11: entaga
            line 12: entage
          enaná\ten+ana+a\tin mother GEN
            line 9: en+aná
            line 11: enaná
          pe\tpe\tand.then\n
          """,
      }
  })
}

test "a change that only cuts the letters differently isn't a step" with scenarios {
  with_grammar("letters s h sh z\nwords s h+\nchange s h -> sh\nchange sh -> z", () => {
    expect run_command("explain g --steps z").stdout == "z\tsh+\t\n  line 4: z+\n"
  })
}

test "one word of a thousand trillion is explained" with scenarios {
  source = """
    letters a i u k g t m n s
    <vowel> = a | i | u
    <root> = tak #house | tag #roof | ana #mother | imi | usu | mun | sin | nat | kim | gus #goose
    <more> = + <root>
    words <root> <more> <more> <more> <more> <more> <more> <more>
      <more> <more> <more> <more> <more> <more> <more>
    change k -> g / <vowel> _ + <vowel>
    """
  start = "gus+" + "kim+".repeat(12)
  word = start.replace("+", "") + "tagana"
  with_grammar(source, () => {
    expect run_command("explain g --steps --without roof {word}") == CommandResult {
      stdout: "{word}\t{start}tak+ana\tgoose house mother\n  line 7: {start}tag+ana\n",
    }
  })
}
