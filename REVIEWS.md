# Reviews

## 2027-01-06, at eb367b8
One bug, of time and memory. No wrong answer, panic or lost file was seen.

### Bug: with a few thousand roots, looking up one word takes minutes or gigabytes
The input is Velani with more noun roots and one more spelling change. This makes it, in bash:

    grow() {  # Adds every Nth of 84,375 roots, and a change before Velani's own.
      c={p,b,m,f,v,t,d,n,s,l,r,y,k,g,h} v={a,e,i,o,u}
      eval "printf '  | %s\n' $c$v$c$v$c" | sed -n "1~$1p" |
        sed -e '/#guest/r /dev/stdin' -e "/^words/a ${2:-//}" samples/velani.grammar
    }
    drop='change <vowel> -> 0 / _ <consonant> <vowel> <consonant> + <vowel>'
    umlaut='change a -> e / _ <consonant> <vowel> <consonant> + i'
    grow 83 "$drop" > tmp/1017.g
    grow 41 "$drop" > tmp/2058.g
    grow 17 "$umlaut" > tmp/4964.g
    grow 1 > tmp/84375.g

**The right answer** is one line, within seconds, as it is with 1,017 roots: `tebako 1` from
`find GRAMMAR tebako`, and `teba tep+a foot GEN` from `explain GRAMMAR teba`. A dictionary has
thousands of roots, a change that looks one syllable ahead is ordinary, and README.md says that
`find` only builds the branches that it's asked about.

**What it did,** on four cores:

| Roots added, and the change | `find … tebako` | `explain … teba` |
|-|-|-|
| 1,017, drop | 1.6 s, 210 MB | 1.9 s |
| 2,058, drop | no answer in 60 s, and stopped by hand at 8.3 GB | right, after 154 s |
| 4,964, umlaut | the same, at 7.8 GB | no answer in 15 s, and stopped |
| 84,375, no change added | the same, at 9.4 GB | no answer in 15 s, and stopped |

Nothing is printed meanwhile. README.md does say that a grammar may have no small graph, but it gives
one long list of words or a change that looks far ahead as the reasons, and not the number of roots.
These grammars have over the spec's hundred million forms (2.2 billion with 2,058 roots), so `find`
and `explain` are the practical ways to use them.

### For the owner to decide
- **A stray space before `except` can leave a taboo word in, with no warning.** Below `letters t a g`,
  the line ` except taga` adds two letters, `except` and `taga`. With `words taga | tag`, `list` then
  prints `taga` and exits with 0. Below `words taga | sis`, if the letters can spell "except", it
  prints `taga` and `sisexcepttaga`. That follows the rule for indented lines, but the ticket says
  that a typing slip mustn't leave a taboo word. Should it be refused?
- **Ctrl-C during `list --out` leaves a hidden file that can be large,** as README.md warns. It was
  537 MB after 0.4 s. The earlier lexicon was kept, and the next save to that name removed it.

### What was tried
- 7,914 random grammars with `except`, against a new plain version: `list`, `find`, `find --count`,
  `explain` and `stats`, with selections, overlapping letters, up to 250 letters, the empty word, CR LF,
  five values of `--split`, and with a graph and without. All agreed, and each struck word that
  wasn't made was refused with its line.
- Signs, commas, invisible characters, comments and a pasted line of the listing in `except`, and
  striking every word, or one with an accent clash.
- `--out` through links, onto the grammar by three other names, onto a full device, killed midway
  and from four runs at once. A grammar from a pipe, `list` piped into `explain`, a terminal, and
  input that comes a few bytes at a time.
- A thousand struck words in Velani (0.3 s), in 25,000 to 50,000 stems written three ways, and in a
  list of a million words (all under 6 s). A grammar with 2^62 ways.
- Two known slow cases, neither likely to hurt: twenty `--with` glosses that each come in two places
  (5 s, 1 GB), and a struck word of 20,000 letters (1.4 s).
