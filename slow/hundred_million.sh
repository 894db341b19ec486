#!/bin/sh
# Runs the built program, $PROGRAM, on a hundred million forms. It needs 3 GB, so it's run by hand.
set -eu
sample=$(dirname "$0")/../samples/velani.grammar
grammar=$(mktemp)
trap 'rm "$grammar"' EXIT

# Seventeen particles in place of one make nine times as many forms.
particles='+ko|+ye|+da|+su|+ri|+che|+lo|+fa|+gi|+bu|+ŋe|+tho|+ve|+po|+ki|+du|+ro'
sed "s/^<question> = .*/<question> = $particles/" "$sample" > "$grammar"

stats=$("$PROGRAM" stats "$grammar" | tr -d ,)
echo "$stats"
words=$(echo "$stats" | awk '$1 == "words" { print $2 }')
peak=$(echo "$stats" | awk '$1 == "process" { print $5 }')
[ "$words" -gt 100000000 ]
[ "$peak" -lt 3000000000 ]

totals=$("$PROGRAM" list "$grammar" | awk -F '\t' '{ forms += $2 } END { print NR, forms }')
[ "$totals" = "$words 103431600" ]
