# lexicon

This command is for the maker of a dictionary for an invented language. You describe the language's
stems, affixes and spelling changes in a grammar. It generates every word form, and lists them in the
language's own letter order, each with the number of ways that it arises.

Here is a small grammar, samples/small.grammar:

    letters t k g sh s a i          // in the language's own order

    <vowel> = a | i
    <stem> = tak #house | tag #roof | shi #sea
    <case> = +a #OBJ | +s #PL

    words <stem> <case>?

    change k -> g / <vowel> _ + <vowel>

From the top of this project, build the program and list that grammar's words:

    stet build
    tmp/main list samples/small.grammar

The second command prints each word, a tab and its count:

    tak	1
    taks	1
    tag	1
    tags	1
    taga	2
    shi	1
    shis	1
    shia	1

`taga` arises in two ways, since the change turns `tak+a` into `tag+a`. For a whole language, of 11
million forms, see samples/velani.grammar.

The counting and sorting in the program's trie are proved. Reading a grammar, making its words and
printing them are only tested, though each run also checks some of its own work.

- [Making a dictionary](#making-a-dictionary) has all that you need to use the program.
- [What's proved, checked and tested](#whats-proved-checked-and-tested) says how far to trust it.
- [How it works](#how-it-works) is for its programmers.

## Making a dictionary

### Writing a grammar
A grammar is a list of statements. A statement goes on over any indented lines below it, and `//`
begins a comment.

- **`letters`** comes first, and gives up to 250. A letter may be several characters, but not `0`,
  and can't contain a space or any of `< > = | ? + / _ #`.
- **`<name> = … | …`** gives a part's choices. A choice joins letters, seams (`+`) and parts that
  were defined above it, so a grammar is always finite. `<name>?` may be left out, and `0` is
  nothing.
- **`words`** gives the choices for a whole word.
- **`#name`** is a gloss, and may be anywhere in a choice, except between a part and its `?`. A name
  is anything that could be a letter. A gloss adds nothing to the form, and no change sees it.
- **`change A -> B / BEFORE _ AFTER`** replaces A with B where it stands between the other two, which
  may be left out. A or B may be `0`, and `#` is the word's edge. Except in B, a part whose choices
  are single letters stands for any one of them.
- **`except taga shis`** strikes one or more whole words, spelled as `list` prints them, after all
  the changes. `0` is the empty word. It may come anywhere after `letters`, any number of times, and
  can't have a seam, a part, a gloss or any other sign. Naming a word twice is harmless.
  It mustn't be indented: an indented line that begins with the word `except` is a mistake, whatever
  is above it. Later in a line, as in `| except`, it's ordinary text, and so is `excepts`.

Changes are made in order. Each is made once, at every place that matched before it began, and of
two As that overlap it takes the left one. A seam has to be matched like a letter, so `ab` doesn't
match `a+b` until `change + -> 0` has removed it. Any seams that are left are dropped at the end.

A struck word isn't in the lexicon, however many ways made it. `list`, `find` and `stats` leave it
and its forms out, and `explain` gives it no ways. Striking a word that the grammar wouldn't
otherwise make is a mistake, whatever is selected, and the first such word is reported with its line.

### Listing the words
`list` prints the whole lexicon, or saves it in the file that you name with `--out`:

    tmp/main list samples/velani.grammar --out tmp/velani.tsv

Ctrl-C during a save keeps the earlier file, but may leave what was written in a hidden file beside
it, until the next save to that name.

### Looking up words
`find` prints the lines of the words that begin with each prefix. With `--count`, it prints one line
for each prefix, which has the prefix, its number of words and its number of forms.

    tmp/main find samples/velani.grammar ishalimi
    tmp/main find samples/velani.grammar --count s sh

`explain` prints a line for each way that a word is made. The line has the word, its form before any
change and its glosses, with tabs between them. `--steps` adds the form after each change that alters
it, so `tmp/main explain samples/small.grammar --steps taga` prints:

    taga	tak+a	house OBJ
      line 9: tag+a
    taga	tag+a	roof OBJ

Ways come in the order of the grammar's choices, where leaving a part out is first. A word with no
ways is named on standard error, which doesn't change the exit code.

Given no prefix or word, both commands answer each line of standard input as it comes. They then end
each answer with a blank line, unless it's a line of counts.

### Selecting by gloss
`--with GLOSS` and `--without GLOSS` go on `list`, `find` and `explain`, any number of times. They
keep just the ways that have every `--with` gloss and no `--without` one, and counts are of those
ways. A gloss that's nowhere in the grammar is a bad option. This lists the forms of one root:

    tmp/main list samples/velani.grammar --with see --without COMPOUND

### Exit codes
| Code | What it means |
|-|-|
| 0 | The run succeeded. |
| 1 | The grammar has a mistake. |
| 2 | An option, a prefix, a word or an input file is bad. |
| 3 | The output couldn't be written. |
| 101 | One of the program's checks on itself failed, which is a bug. |
| 141 | The output's reader went away, as `head` does, and the run ended quietly. |

### Time and memory
`stats` reports how many forms and words a grammar has, and the memory that they take in the trie:

    tmp/main stats samples/velani.grammar

It adds up all the branches of the trie, though only a few are in memory at a time, and its last line
is what the run really took. On any command, `--split N` sets the most words that one of the trie's
leaves may hold, which is 4,096 by default.

These are some measured runs. "The sample" is samples/velani.grammar.

| On four cores | Forms | Time | Peak memory |
|-|-|-|-|
| `list --out` of the sample | 11 million | 0.1 s | 18 MB |
| The same with seventeen particles, which writes 2 GB | 103 million | 1.2 s | 22 MB |
| `list --out` of 20,000 stems with four suffixes | 45 million | 0.4 s | 19 MB |
| `find` for 100,000 long prefixes of that | | 0.2 s | 23 MB |
| `find --count` for 1,000 short ones | | 0.13 s | 19 MB |
| `stats` for seventeen particles, as one whole trie | 103 million | 15 s | 1.8 GB |
| `explain --steps` for 10,000 words of the sample | | 0.2 s | 5 MB |
| `list --out` of the sample with 1,000 struck words | 11 million | 0.2 s | 19 MB |
| `find` for one word of the sample with 84,375 more roots | | 0.5 s | 43 MB |
| `explain` for 20,000 roots that each have two stems and their own endings | 99 million | 0.4 s | 86 MB |

Just writing and syncing 2 GB takes about 1 s on that machine. With long compounds or 250 letters, a
whole trie of a hundred million words takes about 3.5 GB. Reading a grammar takes about 230 bytes for
each word that it spells out, and about 100 bytes and 0.2 µs for each gloss. Each `--with` gloss that a
way could get in several places may double the graph for `list` and `find`, so twenty such are slow.

### Slow lookups
`find` and `explain` usually answer from a small graph of the grammar, even if it has billions of
forms. If it has no small graph, they have to make every form first. With over ten million, they say
so on standard error, once in a run:

    lexicon: this will be slow, as all 103,431,600 forms have to be made first; see "Slow lookups" in README.md

The answer and the exit code are the same as ever. These are the known reasons:

| The reason | What you can do |
|-|-|
| There are many changes, such as a few hundred short ones. | Remove those that never apply, and join those that differ in one letter by a part such as `<lip>`. If a change only mends a few words, write their stems out instead. |
| A change looks far ahead. With thousands of roots, four places may be enough, if they can run on into the next root. | Shorten what follows its `_`. Or end that at a seam, and put the change before any that removes seams. |
| The grammar is mostly a list of whole words, or has millions of roots. | Write what words share as parts, or divide the dictionary among several grammars. |
| A long list is named in hundreds of places, as in `<root> +a \| <root> +e \| …`. | Name it once, with a part after it: `<root> <case>`. |
| A form goes through over a thousand parts. | Join parts. Those that extend each other, as in `<r2> = <r1> \| …`, count as one, so long as nothing else names the earlier ones. |
| Letters overlap without end, as `ab`, `bc` and `ca` do, so that a word can't be cut into letters until it ends. | Spell some of them another way. |

If the grammar has to stay as it is, ask about all your words in one run, or save the lexicon with
`list --out` and search that file.

## What's proved, checked and tested

### Proved
These hold for any alphabet, words and `--split`:
- Splitting a leaf leaves every word's count as it was, even for a word that ends exactly at the
  split (`Trie.split` and `Leaf.split`).
- Adding a word to a trie raises its count by what was added, and changes no other. That holds for
  long words and large counts too.
- A trie gives back each of its words once, in order and with its count, just as sorting and tallying
  them would (`list_forms`). For a prefix, it gives just the words that begin with it
  (`Trie.listing`).
- A short ending and a small count that are packed into eight bytes come back unchanged, and packing
  doesn't change the endings' order.
- `list` only starts to write once the grammar and the selected glosses have been accepted, and once
  the system has said that `--out` isn't the grammar's own file. Nothing but that save changes a
  file, in any command.
- The ways with a gloss and those without it add up to them all, whatever else is selected. This is
  proved of the rule for keeping a way (`counts_add_up`). That `list` and `find` follow that rule,
  and find each way's glosses, is only tested.
- In a grammar that's accepted, the list of struck words has every word that was read from `except`,
  and no other (`words_struck_by` and `vetting.check`). Looking up a branch of the trie in that list
  finds exactly its own (`Struck.within`). That those words are then left out isn't proved.

The proofs about counts begin where words go into a trie, and end where they come out sorted. These
aren't proved:
- Reading a grammar, with its letters' order, and refusing its mistakes, such as a struck word that
  it doesn't make.
- Making the grammar's words, with their spelling changes.
- Turning the sorted words into lines, putting the branches' lines together, and the totals of
  `find --count` and `stats`.
- That a run finishes, or never stops at a check.

### Checked on every run
A check that fails stops the program with exit code 101. `--out` is then left as it was, but lines
may already have gone to standard output or a pipe.
- The counts that `list` writes, and those of `stats`, add up to the number of forms that the
  grammar makes. For `find`, they add up to the forms that the graph has for the prefixes, or for a
  listing from a whole trie, to that trie's totals. With a selection, they add up to the ways that
  it was found to keep, which doesn't check the selection itself.
- The struck words' forms are counted separately and taken off those totals, so a struck word that's
  left in upsets them. That needs a small graph. Without one, and in `explain`, leaving struck words
  out is only tested.
- Each way that `explain` prints makes its word when its form is changed afresh, has the glosses that
  the selection asks for, and comes after the way before it. That none is missed is only tested.
- Dividing a branch gives smaller ones that are in order, and that together have the branch's words,
  each as often. This compares fingerprints, so it could miss a rare mistake. It doesn't cover
  finding the branch for a prefix.
- A trie is only given the language's letters, and splitting a leaf keeps its number of words. No
  index is out of range, and no count overflows.

### Only tested
A test only covers the inputs that it tries. These compare the program with plain, slow versions of
it, mostly on random grammars:

| What's compared | With what | On which inputs |
|-|-|-|
| Forms and spelling changes | A plain expansion, and plain changes | Small grammars |
| The graph's words | The words from changing each form | Small grammars |
| Listings, prefix queries and totals | A plain sort and tally | Small grammars, with a graph and without, and leaves as small as one word |
| A word's ways, in order, and a selection's counts | A plain list of all the ways | Small grammars, with a graph and without |
| All of those answers under `except` | The same, less the struck words | Small grammars, with a graph and without |
| What `list`, `find` and `explain --steps` print | A version in Python, test/model.py | Hundreds of small grammars, some with tens of thousands of forms, and a shortened sample |

These rules are tried on examples, or on random grammars:
- **Mistakes.** A grammar with a mistake is refused with its line. Just the struck words that no way
  makes are refused. A line that begins with `except` strikes its words, or the grammar is refused.
- **Accents.** Each word of a grammar that's accepted is in Unicode's composed form, and its spelling
  finds it.
- **Glosses.** Counts with a gloss and without it add up, and adding glosses changes nothing else in a
  grammar. `explain` gives as many ways as `list` counts.
- **Saving.** A simulated kill, power cut or failing disk leaves `--out` as the old file or the new one.
- **Splitting.** A crowded leaf does split. The proofs would also allow a trie that never did.
- **The notice.** `find` and `explain` say once that they'll be slow, before a pass over more than ten
  million forms, and other runs don't.

These sizes are tried:
- Ten million forms are listed, with a graph and without. A hundred million are only run by hand.
- A word with a trillion ways starts at once, in little memory, and ten words are selected from a
  thousand trillion.
- A lookup takes under five seconds of processor time and a gigabyte in three kinds of dictionary: the
  sample with up to 84,375 more roots, 20,000 roots that have their own stems and endings, and 5,000
  parts that each extend the one before.
- `find` takes little memory for five ways of writing thousands of stems, and the peak in `stats` is
  the run's own.

## How it works
The trie is built a branch at a time. The grammar becomes a graph whose paths are its forms, and the
spelling changes are made on that graph, so the forms that begin with any prefix can be found
without making the others. A branch with over 4,096 forms is split by its next letter before it's
filled. Each small branch then has its forms streamed into the trie on one core, and is sorted,
written and dropped. `find` only builds the branches that it's asked about.

A change copies a node of the graph for each state that it can get there in. A long list of roots is
first split by its next letters, so that only those are copied, however many roots may come before it.

A grammar may have no small graph, for the reasons in "Slow lookups". Then each form is changed by
itself and added to one whole trie, whose leaves split as they fill.

A selection is made on the graph too, and `explain` searches it for the paths that spell a word.
With no small graph, a selection tests each form, and `explain` makes every form once for all the
words that it has at hand. It only needs another pass if they have over eight million ways.

Once a grammar has been read, its finished words are checked for accents and for the struck words.
Any graph that those checks build is kept for the command, unless a selection needs its own.

A branch that has a struck word is divided until that word is a branch by itself, which is passed
over. With no small graph, looking for the struck words takes an extra pass over the forms, as far
as the last to be found, and they're never added to the trie.

### The files
| File in src/ | What it has |
|-|-|
| tokens, grammar, alphabet | The notation, and letters as bytes that sort in the language's order |
| maker | The finished words, as a graph or one by one, for whatever needs them |
| vetting | The mistakes that only show in a grammar's finished words |
| accents | The search for letters that Unicode would compose, which are refused |
| slips, struck | The search for struck words that aren't made, and for those in a branch |
| graph, sublists, rules, rewriting, pieces | The graph of forms, and the spelling changes on it |
| selection, tags, sieve | The ways that `--with` and `--without` keep, and the graph of those |
| ways, routes, inlets | The search for a word's ways |
| branches, fingerprint | The forms that begin with a prefix, and the check on dividing them |
| expander, changes, words | The stream of forms for a whole trie |
| trie, leaf | The burst trie, where a crowded leaf splits by its next letter |
| packing, packed_table | The array hash for short endings, each in eight bytes with its count |
| byte_table, varint, endings | The array hash for longer endings, and their sort |
| lexicon, listing, counting, speller | The lines and the counts, which are made on all cores |
| lookups, input, finder, explainer, notice | The queries of `find` and `explain`, and their answers |
| main, output, report, peak | The commands |
| tally, proofs/ | The terms that the claims use, and their lemmas |

### Running the checks
A change has to pass `stet prove --thorough`, and then `stet test --thorough --scripts`.

Each module's tests are beside it, and those of whole commands are in src/commands/. The scripts in
test/ try the built program, and the Python ones run it through test/harness.py. Those named
`model_*.py` compare it with test/model.py, on grammars from test/drawn.py.

Two scripts are run by hand, with `PROGRAM=tmp/main`. slow/hundred_million.sh runs a hundred million
forms. slow/time.sh times the second to fifth rows of the table in "Time and memory", and checks their
output.
