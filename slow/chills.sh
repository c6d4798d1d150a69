#!/bin/sh
# Chills every square beside the wall in every garden, and counts the answers. It takes a few
# minutes, so run it by hand after any change to the gardens, the blizzard or the scout:
#
#     stet build && slow/chills.sh
#
# The counts agree with a separate search that also tried every knit and wait.
set -eu

program=${PROGRAM:-tmp/main}
chills=$(
  for column in a b c d e f g h i j k; do printf 'chill %s\n' ${column}1 ${column}7; done
  for row in 2 3 4 5 6; do printf 'chill %s\n' a$row k$row; done
)

counts=$(
  { seq -f 'garden %g' 6; seq -f 'wild %g' 999; } |
    while read -r garden; do printf '%s\n' "$garden" "$chills"; done |
    "$program" |
    awk '/Chilled at/ { chilled++ } /no sure way/ { unsure++ } /bare at midnight/ { taken++ }
      END { print chilled " chilled, " unsure " with no sure way, " taken " not bare" }'
)

echo "$counts"
[ "$counts" = "16544 chilled, 8792 with no sure way, 6824 not bare" ]
