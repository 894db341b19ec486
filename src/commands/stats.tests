// The stats command.
import server/scenarios { run_command }
import ../main { all_struck, houses, odd_order, with_grammar }

// The root splits into leaves for t, s, ŋ and sh. Each of their 22 endings is packed, with its
// count, in eight bytes.
test "stats counts the words, the nodes and the packed bytes" with scenarios {
  with_grammar(odd_order, () => {
    lines =
      run_command("stats g --split 10").stdout.lines().map(line => line.words().list().join(" "))
    expect lines[..4] == ["forms 24", "words 22", "nodes 1", "leaves 4"]
    expect lines[5] == "endings and counts 176 bytes 8.0 a word"
  })
}

test "stats leaves out a struck word and its forms" with scenarios {
  with_grammar("{houses}\nexcept tag", () => {
    expect run_command("stats g").stdout.words().list()[..4] == ["forms", "8", "words", "7"]
  })
}

test "stats counts nothing if every word is struck" with scenarios {
  with_grammar(all_struck, () => {
    expect run_command("stats g").stdout.words().list()[..4] == ["forms", "0", "words", "0"]
  })
}
