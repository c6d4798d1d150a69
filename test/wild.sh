#!/bin/sh
# Opens all 999 wild gardens in the built program, $PROGRAM. It runs in an empty folder.
set -eu

opening=$("$PROGRAM" < /dev/null | wc -l)
replies() { tail -n +"$opening" out | sed '$d'; }

# Each opens within two seconds, in a run of its own.
for number in $(seq 999); do
  printf 'wild %s\nalmanac\n' "$number" | timeout 2 "$PROGRAM" > out
  grep -q "WILD GARDEN  *No\. $number " out
  replies
done > apart

# They're the same when next leads from each to the one after.
{ printf 'wild 1\nalmanac\n'; printf 'next\nalmanac\n%.0s' $(seq 998); } | "$PROGRAM" > out
replies | cmp - apart

# Without UTF-8's continuation bytes, a byte is a column.
if LC_ALL=C tr -d '\200-\277' < out | LC_ALL=C grep '.\{81\}'; then exit 1; fi
