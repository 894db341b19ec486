#!/bin/sh
# Tries the built program, $PROGRAM, on real files and pipes. It runs in an empty folder.
set -eu

printf 'letters b a\n<x> = a | b\nwords <x> <x>? | a\n' > grammar
printf 'b\t1\nbb\t1\nba\t1\na\t2\nab\t1\naa\t1\n' > expected

"$PROGRAM" list grammar > printed
diff expected printed

"$PROGRAM" list grammar --out saved
diff expected saved

# A named pipe, an open descriptor and a link are each written through, and not replaced.
mkfifo pipe
timeout 20 cat pipe > piped &
timeout 20 "$PROGRAM" list grammar --out pipe
wait $!
diff expected piped

echo earlier > appended
"$PROGRAM" list grammar --out /dev/stdout >> appended
{ echo earlier; cat expected; } | diff - appended

ln -s target link
"$PROGRAM" list grammar --out link
diff expected target

for command in "list grammar" "find grammar a" "find grammar" "find grammar -c" "stats grammar" \
  "explain grammar a" "explain grammar"; do
  code=0
  echo a | "$PROGRAM" $command > /dev/full 2> err || code=$?
  [ "$code" = 3 ] || { echo "$command gave exit code $code for lost output: $(cat err)"; exit 1; }
done

code=0
"$PROGRAM" find grammar < . 2> err || code=$?
[ "$code" = 2 ] || { echo "input that can't be read gave exit code $code: $(cat err)"; exit 1; }

# Each answer has to arrive while the input is still open, or the reads here would never end.
mkfifo questions answers
timeout 20 "$PROGRAM" find grammar --count < questions > answers &
exec 3> questions 4< answers
echo a >&3
read -r first <&4
echo bb >&3
read -r second <&4
exec 3>&-
wait $!
[ "$first,$second" = "$(printf 'a\t3\t4,bb\t1\t1')" ] || { echo "got $first,$second"; exit 1; }
