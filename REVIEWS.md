# Reviews

## 2027-01-07, at 097f7ad
Two bugs, both of time. No wrong answer, panic or lost file was seen.

### Bug: `explain` takes minutes when each root has two stems and its own endings
The input has 20,000 roots and 99 million forms, and no spelling change. Each root has a plain stem and
a longer one, as irregular nouns do. This writes it, and one word for each root:

    python3 - > tmp/two.g 2> tmp/two.words <<'END'
    import itertools, random, sys
    r, C, V = random.Random(1), "pbmfvtdnslrykgh", "aeiou"
    roots = r.sample(["".join(x) for x in itertools.product(C, V, C, V, C)], 20000)
    endings = ["+" + v + c for v in V for c in ["", "n", "s", "m"]]
    print("letters", *V, *C)
    print("<prefix> =", " | ".join(c + "a+" for c in C[:9]))
    print("<particle> =", " | ".join("+" + c + v for c in C[:6] for v in V))
    for x in roots:
        print(f"<{x}-stem> = {x} | {x}ir")
        print(f"<{x}-ending> = +a |", " | ".join(r.sample(endings[1:], 7)))
        print(x + "a", file=sys.stderr)
    print("<word> =", " | ".join(f"<{x}-stem> <{x}-ending>" for x in roots))
    print("words <prefix>? <word> <particle>?")
    END

**The right answer** to `explain tmp/two.g < tmp/two.words` is each word's ways, within seconds.
README.md gives 0.3 s for 10,000 words of the sample. This grammar has a small graph, so by rule 10 in
NOTES.md, `explain` should be about as practical as `find`.

**What it did:** it took 130 s, or about 7 ms a word. On the first 10,000 words it took 71 s, and gave
each as many ways as `find` counts. To compare, on four cores:

| Run | Time |
|-|-|
| `find` for those 10,000 | 0.5 s |
| `list --out` of all 99 million forms | 1.5 s |
| `explain` for those 10,000, with the second stems taken out | 0.3 s |
| The same, with `i{x}` as the second stem | 0.4 s |
| The same, with `{x}ir` and an idle change that leaves no small graph | 4.6 s |

### Bug: when 500 parts each extend the one before, looking up one word takes gigabytes
The input is Velani with more noun roots, added as `<r2> = <r1> | …`, `<r3> = <r2> | …` and so on. A
script might write that, or someone who keeps each day's new words in a part of their own. In bash:

    chain() {
      c={p,b,m,f,v,t,d,n,s,l,r,y,k,g,h} v={a,e,i,o,u}
      sed '/^<noun-root>/,$d' samples/velani.grammar
      eval "printf '%s\n' $c$v$c$v$c" | sed -n 1~83p | head -$1 |
        awk '{ print "<r" NR "> = " (NR > 1 ? "<r" NR - 1 "> | " : "") $0 }'
      sed -n "s/^<noun-root> =/& <r$1> |/; /^<noun-root>/,\$p" samples/velani.grammar
    }
    for n in 480 500 900; do chain $n > tmp/$n.g; done

**The right answer** to `find GRAMMAR tebako` is `tebako 1`, at once, as it is when 900 roots are
choices of one part (under 0.1 s, 13 MB). README.md gives no limit on how deeply parts may name each other.

**What it did:** with 480 parts it took 0.1 s and 43 MB. With 500 it was right, after 33 s and 3.6 GB.
With 900 it took 78 s and 8.8 GB. This looks like the last review's bug, but it needs no added
change and far fewer roots, so try both inputs on any cure.

### For the owner to decide
- **A long list of ordinary changes also leaves no small graph.** Velani with seventeen particles (103
  million forms) and 30 more random changes, none looking over two letters ahead, answers `find tebako`
  in 1.5 s. With 100 it takes 33 s and 870 MB. That's in proportion to the spec's "ten million forms in
  seconds", but README.md doesn't give it as a reason. Should it, or should such a run say why it's slow?

### What was tried
- 7,636 random grammars against a new plain version: `list`, `find`, `find --count` and
  `explain --steps`, with selections and four values of `--split`. They had up to 70 changes, patterns
  of up to 30 places, nested optional parts, alphabets of one letter, letters of 40 bytes, letters
  that overlap in many ways, and Hangul, Tamil, Devanagari and Hebrew marks. All 6,913 that were accepted
  agreed, and each with a word that isn't in composed form was refused.
- 3,965 more with accents and such marks. Just those that NOTES.md's rule names were refused. That
  included 12 whose words were all in composed form, as the rule allows.
- Letters, prefixes and glosses that look like options or have commas, quotes or bytes that aren't
  UTF-8, and the largest `--split`.
- `--out` with a name of 255 bytes, a private file, a folder, a named pipe, an appended stream and a limit
  on file size. Closed standard streams, a slow reader on one core, and Ctrl-D at a terminal.
- Up to 10,000 `--without` glosses with a graph (0.3 s), and 1,000 without (4.3 s). Selections and
  10,000 struck words on the first bug's grammar (1 s at most), and Velani with 300 more changes (8.5 s).

## 2027-01-06, at eb367b8
One bug, of time and memory. No wrong answer, panic or lost file was seen.

### Bug: with a few thousand roots, looking up one word takes minutes or gigabytes
The input is Velani with more noun roots and one more spelling change. This makes it, in bash:

    grow() {  # Adds every Nth of 84,375 roots, and a change before Velani's own.
      c={p,b,m,f,v,t,d,n,s,l,r,y,k,g,h} v={a,e,i,o,u}
      eval "printf '  | %s\n' $c$v$c$v$c" | sed -n "1~$1p" |
        sed -e '/#guest/r /dev/stdin' -e "/^words/a ${2:-//}" samples/velani.grammar
    }
    drop='change <vowel> -> 0 / _ <consonant> <vowel> <consonant> + <vowel>'
    umlaut='change a -> e / _ <consonant> <vowel> <consonant> + i'
    grow 83 "$drop" > tmp/1017.g
    grow 41 "$drop" > tmp/2058.g
    grow 17 "$umlaut" > tmp/4964.g
    grow 1 > tmp/84375.g

**The right answer** is one line, within seconds, as it is with 1,017 roots: `tebako 1` from
`find GRAMMAR tebako`, and `teba tep+a foot GEN` from `explain GRAMMAR teba`. A dictionary has
thousands of roots, a change that looks one syllable ahead is ordinary, and README.md says that
`find` only builds the branches that it's asked about.

**What it did,** on four cores:

| Roots added, and the change | `find … tebako` | `explain … teba` |
|-|-|-|
| 1,017, drop | 1.6 s, 210 MB | 1.9 s |
| 2,058, drop | no answer in 60 s, and stopped by hand at 8.3 GB | right, after 154 s |
| 4,964, umlaut | the same, at 7.8 GB | no answer in 15 s, and stopped |
| 84,375, no change added | the same, at 9.4 GB | no answer in 15 s, and stopped |

Nothing is printed meanwhile. README.md does say that a grammar may have no small graph, but it gives
one long list of words or a change that looks far ahead as the reasons, and not the number of roots.
These grammars have over the spec's hundred million forms (2.2 billion with 2,058 roots), so `find`
and `explain` are the practical ways to use them.

### For the owner to decide
- **A stray space before `except` can leave a taboo word in, with no warning.** Below `letters t a g`,
  the line ` except taga` adds two letters, `except` and `taga`. With `words taga | tag`, `list` then
  prints `taga` and exits with 0. Below `words taga | sis`, if the letters can spell "except", it
  prints `taga` and `sisexcepttaga`. That follows the rule for indented lines, but the ticket says
  that a typing slip mustn't leave a taboo word. Should it be refused?
- **Ctrl-C during `list --out` leaves a hidden file that can be large,** as README.md warns. It was
  537 MB after 0.4 s. The earlier lexicon was kept, and the next save to that name removed it.

### What was tried
- 7,914 random grammars with `except`, against a new plain version: `list`, `find`, `find --count`,
  `explain` and `stats`, with selections, overlapping letters, up to 250 letters, the empty word, CR LF,
  five values of `--split`, and with a graph and without. All agreed, and each struck word that
  wasn't made was refused with its line.
- Signs, commas, invisible characters, comments and a pasted line of the listing in `except`, and
  striking every word, or one with an accent clash.
- `--out` through links, onto the grammar by three other names, onto a full device, killed midway
  and from four runs at once. A grammar from a pipe, `list` piped into `explain`, a terminal, and
  input that comes a few bytes at a time.
- A thousand struck words in Velani (0.3 s), in 25,000 to 50,000 stems written three ways, and in a
  list of a million words (all under 6 s). A grammar with 2^62 ways.
- Two known slow cases, neither likely to hurt: twenty `--with` glosses that each come in two places
  (5 s, 1 GB), and a struck word of 20,000 letters (1.4 s).
