#!/bin/sh
# Runs the built program, $PROGRAM, on a hundred million forms. It needs 2 GB, so it's run by hand.
set -eu
sample=$(dirname "$0")/../samples/velani.grammar
grammar=$(mktemp)
trap 'rm "$grammar"' EXIT

# Seventeen particles in place of one make nine times as many forms.
particles='+ko|+ye|+da|+su|+ri|+che|+lo|+fa|+gi|+bu|+ŋe|+tho|+ve|+po|+ki|+du|+ro'
sed "s/^<question> = .*/<question> = $particles/" "$sample" > "$grammar"

stats=$("$PROGRAM" stats "$grammar" | tr -d ,)
echo "$stats"
words=$(echo "$stats" | awk '$1 == "words" { print $2 }')
peak=$(echo "$stats" | awk '$1 == "process" { print $5 }')
[ "$words" -gt 100000000 ]
[ "$peak" -lt 100000000 ]

totals=$("$PROGRAM" list "$grammar" | awk -F '\t' '{ forms += $2 } END { print NR, forms }')
[ "$totals" = "$words 103431600" ]

# This change never matches, but holds each form back until its end. That leaves no small graph, so
# the whole trie is built at once. It has to give the same listing, in a few gigabytes.
by_branches=$("$PROGRAM" list "$grammar" | cksum)
printf '\n<any> = <vowel> | <consonant> | +\nchange <any> -> 0 / # _%s\n' \
  "$(printf ' <any>%.0s' $(seq 60))" >> "$grammar"
[ "$("$PROGRAM" list "$grammar" | cksum)" = "$by_branches" ]
peak=$("$PROGRAM" stats "$grammar" | tr -d , | awk '$1 == "process" { print $5 }')
echo "as a whole trie, $peak bytes"
[ "$peak" -lt 3000000000 ]
