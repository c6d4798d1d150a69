#!/bin/sh
# Plays the built program, $PROGRAM. It runs in an empty folder.
set -eu

expect_text() {
  grep -qF -- "$1" out || { echo "expected '$1', but got: $(cat out)"; exit 1; }
}

printf '%s\n' e 'e 1' 's 2' w 'n 1' sleep | "$PROGRAM" > out
expect_text 'YOU WIN.'

echo sleep | "$PROGRAM" > out
expect_text 'FROST WINS.'

# Bytes that aren't text, and a line of ten megabytes, are just lines that it doesn't understand.
{ printf '\377\376\n'; head -c 10000000 /dev/zero | tr '\0' n; printf '\ne\n'; } | "$PROGRAM" > out
expect_text "That isn't something a lamb can do."
expect_text 'You run 3 east.'

"$PROGRAM" --help > out
expect_text usage

# The whole of each turn is printed before the next line is read, even into a pipe.
mkfifo keys pages
"$PROGRAM" < keys > pages &
exec 3> keys 4< pages
echo e >&3
timeout 20 grep -q 'Frost weighs' <&4
exec 3>&-
cat <&4 > /dev/null
wait $!
