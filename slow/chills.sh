#!/bin/sh
# Chills every square beside the wall in every garden, and counts the answers. It takes about ten
# minutes, so run it by hand after any change to the gardens, the blizzard, the scout or Frost:
#
#     stet build && slow/chills.sh
#
# The count with no sure way agrees with a separate search that also tried every knit and wait.
set -eu

program=${PROGRAM:-tmp/main}
chills=$(
  for column in a b c d e f g h i j k; do printf 'chill %s\n' ${column}1 ${column}7; done
  for row in 2 3 4 5 6; do printf 'chill %s\n' a$row k$row; done
)

# Each core takes every so-many'th garden. Answers are passed on a line at a time, so they don't mix.
cores=$(nproc)
counts=$(
  for core in $(seq "$cores"); do
    { seq -f 'garden %g' 6; seq -f 'wild %g' 999; } |
      awk -v core="$core" -v cores="$cores" 'NR % cores + 1 == core' |
      while read -r garden; do printf '%s\n' "$garden" "$chills"; done |
      "$program" |
      grep --line-buffered -oE 'Chilled at|knows no sure way|could sleep all night|bare at midnight' &
  done |
    awk '/Chilled/ { chilled++ } /sure/ { unsure++ } /sleep/ { asleep++ } /bare/ { taken++ }
      END { print chilled " chilled, " unsure " with no sure way, " asleep " won asleep, " taken " not bare" }'
)

echo "$counts"
[ "$counts" = "16549 chilled, 8784 with no sure way, 3 won asleep, 6824 not bare" ]
