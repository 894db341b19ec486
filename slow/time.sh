#!/bin/sh
# Times the built program, $PROGRAM, on the jobs that loads.py describes, and checks what it writes.
# The checksums are those of the first version's output, which added each form to one whole trie.
set -eu
program=$(realpath "$PROGRAM")
loads=$(realpath "$(dirname "$0")/loads.py")
folder=$(mktemp -d)
trap 'rm -r "$folder"' EXIT
cd "$folder"
python3 "$loads"

# Its arguments are the checksum of the file `out`, and then the program's.
job() {
  expected=$1
  shift
  command time -f "%e s, %M KB: $*" "$program" "$@"
  [ "$(cksum < out)" = "$expected" ] || { echo "the output differs" >&2; exit 1; }
  rm out
}

job "79126530 1950427956" list velani17.grammar --out out
job "4216838488 537501195" list stems.grammar --out out
job "4282767267 98789772" find stems.grammar < long.prefixes > out
job "1355439230 17743" find stems.grammar --count < short.prefixes > out
