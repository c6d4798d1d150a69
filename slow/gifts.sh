#!/bin/sh
# Plays sleep, and every first move and then sleep, in each wild garden, and names the gardens that
# Frost loses. It takes a few minutes, so run it by hand after any change to Frost or the gardens:
#
#     stet build && slow/gifts.sh [NUMBER...]
#
# Add each number that it names to `redrawn` in src/wild.stet, and run it on those numbers again.
set -eu

program=${PROGRAM:-tmp/main}
[ $# -gt 0 ] || set -- $(seq 999)

# `look` takes no turn, so it stands for sleeping from midnight. A whole lamb has nothing to knit.
is_fair() {
  for move in look wait n1 n2 n3 e1 e2 e3 s1 s2 s3 w1 w2 w3; do
    case $move in
      ??) printf 'wild %s\n%s\n' "$1" $move | "$program" | grep -q '^You run ' || continue ;;
    esac
    printf 'wild %s\n%s\nsleep\n' "$1" $move | "$program" | grep -q 'FROST WINS' || return 1
  done
}

# Each core takes every so-many'th garden.
cores=$(nproc)
verdicts=$(
  for core in $(seq "$cores"); do
    for number in "$@"; do
      [ $((number % cores + 1)) -eq "$core" ] || continue
      if is_fair "$number"; then echo fair; else echo "Wild garden $number is a gift."; fi
    done &
  done
  wait
)

echo "$verdicts" | grep -v '^fair$' | sort -n -k 3
fair=$(echo "$verdicts" | grep -c '^fair$' || true)
echo "$fair of $# are fair."
[ "$fair" -eq $# ]
