#!/bin/sh
# Chills gardens in the built program, $PROGRAM. It runs in an empty folder.
set -eu

# Of all the chills, these take the longest search to refuse and to allow.
printf 'wild 167\nchill h1\n' | timeout 2 "$PROGRAM" | grep -q 'knows no sure way'
printf 'wild 25\nchill f1\nalmanac\n' | timeout 2 "$PROGRAM" > out
way=$(grep -A1 'almanac says' out | tail -n 1)
echo "wild 25,chill f1,$way,sleep" | tr , '\n' | "$PROGRAM" > out
grep -q 'Wild Garden 25, chilled at f1' out
grep -q 'YOU WIN' out

# This one takes the longest to sleep through.
printf 'wild 890\nchill c1\n' | timeout 2 "$PROGRAM" | grep -q 'Chilled at c1'

# Ten megabytes don't name a square.
{ printf 'chill '; head -c 10000000 /dev/zero | tr '\0' f; echo 1; } | "$PROGRAM" > out
grep -q 'Name a square beside the wall' out
