# Notes

## Open questions
- **Is a word its spelling, or its letters?** If `sh` is a letter, a stem that ends in `s` and a
  suffix that begins with `h` look just like it. Here a word is its spelling: the two are counted
  as one word, which is filed under `sh`. A language that keeps them apart needs a change that puts
  a mark between them.
- **May a leaf be split before it's filled?** The spec has a crowded leaf split. For speed, a branch
  is split as soon as the grammar shows that it has more forms than a leaf holds by default, and
  it's dropped once it's listed. Every form of a listing is still counted in an array hash leaf. But
  a leaf that already has words only splits if `--split` is below 4,096, or the trie is built whole.
- **Should Ctrl-C tidy up?** A signal ends `list --out` at once. The earlier lexicon is kept, but the
  part that was written stays beside it in a hidden file, until the next save to that name. To remove
  it, the program would have to catch the signal, and so would be slower to stop.

## Rules that must always hold
1. Splitting a leaf never loses a word or changes a count, even for a word that ends exactly at the
   split.
2. The listing is what sorting and tallying all the forms would give, in the language's own letter
   order. No word is listed twice.
3. Every way that the grammar can make a form is counted once, with its spelling changes made.
4. A prefix query gives exactly the lines of the listing whose words begin with those letters.
5. A grammar with a mistake is refused, with the line of the mistake, and a run that fails leaves
   the earlier lexicon and the grammar as they were.
6. Ten million forms take seconds, and a hundred million fit in a few gigabytes.

## Other rules
- Text is cut into letters by taking the longest one that leaves the rest readable. In a grammar, a
  space or a seam keeps two letters apart for the spelling changes, and the finished word is cut
  afresh from its spelling.
- A prefix is matched by letters, so if `sh` is a letter, `s` doesn't find the words that begin with
  it. An empty prefix finds every word.
- A prefix that isn't made of letters is reported and gets an empty answer. The other prefixes are
  still answered, and the exit code is 2. In its line of counts, a tab or any other control
  character is shown as U+FFFD.
- When `find` reads standard input, a blank line ends each list of words.
- A form with no letters is a word too, and is listed first.
- Grammars and prefixes are UTF-8, and are put in Unicode's composed form (NFC). Case matters.
- A grammar is refused if a finished word has two letters that Unicode would compose or reorder,
  with nothing but combining marks between them. So an accent that's a letter by itself can't be left
  on `a`: list `á` too, and write that, or have a change make it.
- A grammar is refused if one of its parts makes 2^63 forms or more.
- No trie is saved, so every run builds what it needs from the grammar.
- The nodes, leaves and bytes that `stats` reports depend on how the trie was built, and a `--split`
  above 4,096 only changes them for a trie that's built whole. The forms and words are always the
  same.
- `stats` leaves out the process's peak if the system won't give it, as on Linux without /proc.
