#!/bin/sh
# Plays the built program, $PROGRAM. It runs in an empty folder.
set -eu

expect_text() {
  grep -qF -- "$1" out || { echo "expected '$1', but got: $(cat out)"; exit 1; }
}

printf '%s\n' e 'e 1' 's 2' w 'n 1' sleep | "$PROGRAM" > out
expect_text 'YOU WIN.'

echo sleep | "$PROGRAM" > out
expect_text 'FROST WINS.'

# In every garden, what the almanac prints wins, and no line is wider than 80 columns.
for garden in 1 2 3 4 5 6; do
  way=$(printf 'garden %s\nalmanac\n' "$garden" | "$PROGRAM" | grep -A1 'almanac says' | tail -n 1)
  echo "garden $garden,$way,sleep" | tr , '\n' | "$PROGRAM" > out
  expect_text 'YOU WIN.'
  # Without UTF-8's continuation bytes, a byte is a column.
  if LC_ALL=C tr -d '\200-\277' < out | LC_ALL=C grep '.\{81\}'; then exit 1; fi
done

# Bytes that aren't text, and a line of ten megabytes, are just lines that it doesn't understand.
{ printf '\377\376\n'; head -c 10000000 /dev/zero | tr '\0' n; printf '\ne\n'; } | "$PROGRAM" > out
expect_text "That isn't something a lamb can do."
expect_text 'You run 3 east.'

"$PROGRAM" --help > out
expect_text usage

# The whole of each turn is printed before the next line is read, even into a pipe.
mkfifo keys pages
"$PROGRAM" < keys > pages &
exec 3> keys 4< pages
echo e >&3
timeout 20 grep -q 'Frost weighs' <&4
exec 3>&-
cat <&4 > /dev/null
wait $!
