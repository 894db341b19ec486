# lexicon

Generates every word form of an invented language, and lists them in the language's own letter
order, each with the number of ways that it arises.

    stet build                                    # writes tmp/main
    tmp/main list samples/small.grammar           # every word, a tab and its count
    tmp/main list samples/velani.grammar --out tmp/velani.tsv
    tmp/main find samples/velani.grammar ishalimi # the words that begin with a prefix
    tmp/main find samples/velani.grammar --count s sh
    tmp/main stats samples/velani.grammar         # how many words, and the memory that they take

`find --count` prints each prefix, its words and its forms. Given no prefix, `find` builds the
lexicon once and answers each line of standard input. `--split N` sets how many words a leaf may
hold (2,048). The exit code is 1 for a mistake in the grammar, 2 for a bad option, prefix or input
file, and 3 if output couldn't be written.

## Writing a grammar
This is samples/small.grammar. samples/velani.grammar is a whole language, of 11 million forms.

    letters t k g sh s a i          // in the language's own order

    <vowel> = a | i
    <stem> = tak | tag | shi
    <case> = +a | +s

    words <stem> <case>?

    change k -> g / <vowel> _ + <vowel>

It lists `tak 1`, `taks 1`, `tag 1`, `tags 1`, `taga 2`, `shi 1`, `shis 1` and `shia 1`. A statement
goes on over any indented lines below it, and `//` begins a comment.

- **`letters`** comes first, and gives up to 250. A letter may be several characters, but not `0`,
  and can't contain a space or any of `< > = | ? + / _ #`.
- **`<name> = … | …`** gives a part's choices. A choice joins letters, seams (`+`) and parts that
  were defined above it, so a grammar is always finite. `<name>?` may be left out, and `0` is
  nothing.
- **`words`** gives the choices for a whole word.
- **`change A -> B / BEFORE _ AFTER`** replaces A with B where it stands between the other two, which
  may be left out. A or B may be `0`, and `#` is the word's edge. Except in B, a part whose choices
  are single letters stands for any one of them.

Changes are made in order. Each is made once, at every place that matched before it began, and of
two As that overlap it takes the left one. A seam has to be matched like a letter, so `ab` doesn't
match `a+b` until `change + -> 0` has removed it. Any seams that are left are dropped at the end.

## How it works
| File in src/ | What it has |
|-|-|
| tokens, grammar, alphabet | The notation, and letters as bytes that sort in the language's order |
| expander, changes, words | The stream of forms, which is made on all cores |
| trie | The burst trie, where a crowded leaf splits by its next letter |
| leaf, varint | The array hash, whose buckets pack endings and counts into contiguous bytes |
| endings | The sort that a leaf gets when it's listed |
| lexicon, report, main | The output and the commands |

| On four cores | Forms | `list` takes | Peak memory while building |
|-|-|-|-|
| samples/velani.grammar | 11 million | 2 s | 220 MB |
| The same with more particles, as in slow/hundred_million.sh | 103 million | 18 s | 1.6 GB |

## What's proved, checked and tested
- **Proved:** `list` only starts to write once the grammar has been accepted, and once the system has
  said that `--out` isn't the grammar's own file. Nothing about the trie is proved.
- **Checked as it runs:** every split has as many words after it as before. An index out of range
  or a count that overflows stops the program.
- **Tested:** that splits keep every word and count, and that listings and prefix queries match a
  plain sort and tally, with leaves as small as one word. The expansion and the spelling changes are
  each compared with a plain version, and the whole program with one in Python, on random grammars.
  A simulated kill, power cut or failing disk leaves `--out` as the old file or the new one. Scripts
  run ten million forms, and by hand a hundred million:
  `PROGRAM=tmp/main slow/hundred_million.sh`.
