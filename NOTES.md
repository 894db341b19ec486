# Notes

## Open questions
- **Is a word its spelling, or its letters?** If `sh` is a letter, a stem that ends in `s` and a
  suffix that begins with `h` look just like it. Here a word is its spelling: the two are counted
  as one word, which is filed under `sh`. A language that keeps them apart needs a change that puts
  a mark between them.

## Rules that must always hold
1. Splitting a leaf never loses a word or changes a count, even for a word that ends exactly at the
   split.
2. The listing is what sorting and tallying all the forms would give, in the language's own letter
   order. No word is listed twice.
3. Every way that the grammar can make a form is counted once, with its spelling changes made.
4. A prefix query gives exactly the lines of the listing whose words begin with those letters.
5. A grammar with a mistake is refused, with the line of the mistake, and a run that fails leaves
   the earlier lexicon and the grammar as they were.
6. Ten million forms take seconds, and a hundred million fit in a few gigabytes.
