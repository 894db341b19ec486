#!/bin/sh
# Runs the built program, $PROGRAM, on ten million forms. It runs in an empty folder.
set -eu
sample=$(dirname "$0")/../samples/velani.grammar

fail() {
  echo "$1"
  exit 1
}

# These letters run backward, and the change moves words all over the trie. Every run of six digits
# is made ten times, so the listing is known without the program's help.
cat > digits <<'END'
letters 9 8 7 6 5 4 3 2 1 o
<d> = 1 | 2 | 3 | 4 | 5 | 6 | 7 | 8 | 9 | o
words <d> + <d> <d> <d> <d> <d> <d>
change <d> + -> 0
END
timeout 60 "$PROGRAM" list digits -o listed
seq -w 0 999999 | tac | awk '{ gsub(/0/, "o"); print $0 "\t10" }' | cmp - listed

# This change comes to the same, but has to see the whole of each form first. So there's no small
# graph, and the forms go one by one into a whole trie.
sed 's|-> 0$|-> 0 / _ <d> <d> <d> <d> <d> <d> #|' digits > far
timeout 60 "$PROGRAM" list far | cmp - listed

# The sample's listing has to account for every form, and stay within 3 bytes a word.
timeout 60 "$PROGRAM" stats "$sample" | tr -d , > stats
words=$(awk '$1 == "words" { print $2 }' stats)
peak=$(awk '$1 == "process" { print $5 }' stats)
[ "$peak" -lt $((3 * words)) ] || fail "$words words took $peak bytes"

totals=$(timeout 60 "$PROGRAM" list "$sample" | awk -F '\t' '{ forms += $2 } END { print NR, forms }')
[ "$totals" = "$words 11492400" ] || fail "the listing's words and forms are $totals"

# Striking a thousand of the sample's words takes out their lines, and no others.
{
  cat "$sample"
  timeout 60 "$PROGRAM" list "$sample" | awk 'NR % 11400 == 1 { print "except", $1 }'
} > struck
left=$(timeout 60 "$PROGRAM" list "$sample" | awk 'NR % 11400 != 1' | cksum)
[ "$(timeout 60 "$PROGRAM" list struck | cksum)" = "$left" ] || fail "the wrong lines were struck"
