#!/bin/sh
# Runs the built program, $PROGRAM, on a hundred million forms. It needs 2 GB, so it's run by hand.
set -eu
program=$(realpath "$PROGRAM")
loads=$(realpath "$(dirname "$0")/loads.py")
folder=$(mktemp -d)
trap 'rm -r "$folder"' EXIT
cd "$folder"
python3 "$loads"
grammar=velani17.grammar

stats=$("$program" stats "$grammar" | tr -d ,)
echo "$stats"
words=$(echo "$stats" | awk '$1 == "words" { print $2 }')
peak=$(echo "$stats" | awk '$1 == "process" { print $5 }')
[ "$words" -gt 100000000 ]
[ "$peak" -lt 100000000 ]

totals=$("$program" list "$grammar" | awk -F '\t' '{ forms += $2 } END { print NR, forms }')
[ "$totals" = "$words 103431600" ]

# This change never matches, but holds each form back until its end. That leaves no small graph, so
# the whole trie is built at once. It has to give the same listing, in a few gigabytes.
by_branches=$("$program" list "$grammar" | cksum)
printf '\n<any> = <vowel> | <consonant> | +\nchange <any> -> 0 / # _%s\n' \
  "$(printf ' <any>%.0s' $(seq 60))" >> "$grammar"
[ "$("$program" list "$grammar" | cksum)" = "$by_branches" ]
peak=$("$program" stats "$grammar" | tr -d , | awk '$1 == "process" { print $5 }')
echo "as a whole trie, $peak bytes"
[ "$peak" -lt 3000000000 ]
