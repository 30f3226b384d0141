#!/bin/sh
# Issues a million bags at a limit of 150, with the longest flights and amendment number. Each bag
# has its own onward flight, so only the first part, with no FOLLOWS line, has room for two. The
# seal needs a part of its own.
set -eu

awk 'BEGIN {
  print "FRESH G99999A/31DEC AFTER 9223372036854775807 PART 1"
  for (bag = 0; bag < 1000000; bag++) {
    printf "ONWARD G%d%dA/%dDEC\n", bag % 10, 1000 + int(bag / 200), 10 + int(bag / 10) % 20
    printf "%010d\n", bag
  }
  print "END LAST PART 1"
}' > traffic

"$PROGRAM" issue --limit 150 traffic > fresh
awk 'BEGIN { RS = "" } length($0) + 1 > 150 { exit 1 }' fresh
tail -n 1 fresh | grep -q '^END LAST PART 1000000 CHECK [0-9]\{5\}$'
tail -n 2 fresh | grep -q '^SEAL [0-9]\{5\}$'
