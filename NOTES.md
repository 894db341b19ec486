# Notes

## Open questions
None.

## Rules that must always hold
1. Splitting a leaf never loses a word or changes a count, even for a word that ends exactly at the
   split.
2. The listing is what sorting and tallying all the forms would give, with their spelling changes
   made and in the language's own letter order, less the struck words' lines. So each way is counted
   once, no word is listed twice, and `except` changes no other line.
3. A prefix query gives exactly the lines of the listing whose words begin with those letters.
4. `explain` gives a word exactly as many ways as its count in `list`, with the same selection, and
   each really makes that word.
5. Adding glosses to a grammar never changes its listing. For any gloss, each word's counts with it
   and without it add up to its whole count.
6. A grammar with a mistake is refused with the line of the mistake, by every command and whatever is
   selected. Striking a word that it wouldn't otherwise make is a mistake, and an `except` that begins
   a line either strikes its words or has the grammar refused.
7. A run that fails leaves the earlier lexicon and the grammar as they were.
8. Ten million forms take seconds, and a hundred million fit in a few gigabytes.
9. Wherever `find` answers without making every form, so do `explain`, `--with` and `--without`.
   Thousands of roots, stems and endings of their own, or parts that each extend the one before don't
   make a lookup take over five seconds or a gigabyte, even with a selection or a few struck words.
10. A `find` or `explain` that has to make every form, of over ten million, first says so in one line
    on standard error. No other run says it.

## Other rules
### Letters and words
- A word is its spelling, which is cut into letters by taking the longest one that leaves the rest
  readable. If `sh` is a letter, a stem's `s` and a suffix's `h` are counted and filed as `sh`.
- In a grammar, a space, a seam or a gloss keeps two letters apart for the spelling changes.
- A form with no letters is a word too, and is listed first.
- Grammars, prefixes, words and glosses are UTF-8, and are put in Unicode's composed form (NFC). Case
  matters.

### Mistakes in a grammar
- A grammar is refused if a finished word, even a struck one, has two letters that Unicode would
  compose or reorder, with nothing but combining marks between them. So an accent that's a letter by
  itself can't be left on `a`: list `á` too, and write that, or have a change make it.
- A grammar is refused if one of its parts makes 2^63 forms or more.
- The word `except` ends at a sign as it does at a space, so an indented `except+a` is a mistake too.
- A struck word that isn't made of letters is one that the grammar doesn't make, and takes its turn
  among those. Any other mistake in the grammar is reported before them.

### Glosses
- `#0` is a mistake, since `0` can't be a letter.
- A gloss that only struck words have, or that's in a part that no word uses, is still in the
  grammar, so it isn't a bad option.
- A part that stands in a change gives no glosses to the ways that the change is made in.

### Lookups
- A prefix is matched by letters, so if `sh` is a letter, `s` doesn't find the words that begin with
  it. An empty prefix finds every word.
- A prefix or a word that isn't made of letters is reported and gets an empty answer. The others are
  still answered, and the exit code is 2. In a prefix's line of counts, a tab or any other control
  character is shown as U+FFFD.
- `--steps` compares spellings, so it has no line for a change that only joins `s` and `h` into `sh`.
- The notice of a slow lookup counts all the grammar's forms, even those that are struck or aren't
  selected.
- That notice also comes before a pass over the forms that checks accents. The search for struck words
  may end early, so it only gives the notice once it has made a million forms. A grammar may still be
  refused after that.

### The trie and `stats`
- No trie is saved, so every run builds what it needs from the grammar.
- The nodes, leaves and bytes that `stats` reports depend on how the trie was built, but the forms and
  words are always the same. A branch may be split before it's filled, so unless the trie is built
  whole, a leaf that already has words only splits if `--split` is below 4,096, and a `--split` above
  that changes nothing.
- `stats` leaves out the process's peak if the system won't give it, as on Linux without /proc, and
  the bytes for each word when no word is left.
