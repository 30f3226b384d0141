#!/bin/sh
# Runs far more than a hub's day through each command: 300,000 bags on 100 inbound flights, with
# no two tags consecutive, the parts in reverse order and 100 amendments to each list.
# It then runs that day with every part corrected, with fresh lists that change every bag, with a
# doubtful copy of every part, and with a wrong seal on every list.
set -eu

awk 'BEGIN {
  for (flight = 1; flight <= 100; flight++) {
    for (number = 100; number >= 1; number--) {
      printf "AMEND QR%d/07JAN NO %d PART 1\nDELETE\n", flight, number
      printf "0%03d%06d\nEND LAST PART 1\n", flight, number * 100
    }
    for (part = 100; part >= 1; part--) {
      printf "LIST QR%d/07JAN PART %d\n", flight, part
      if (part % 2 == 1) printf "ONWARD EK%d/08JAN\n", part
      for (bag = 0; bag < 30; bag++) printf "0%03d%06d\n", flight, part * 100 + bag * 2
      printf "END %sPART %d\n", part == 100 ? "LAST " : "", part
    }
  }
}' > traffic

"$PROGRAM" show traffic > shown
test "$(grep -c '^EK.*: 5,800 bags$' shown)" = 50

"$PROGRAM" issue traffic > fresh
awk 'BEGIN { RS = "" } length($0) + 1 > 1000 { exit 1 }' fresh
"$PROGRAM" show fresh > shown_again
cmp shown shown_again

# Each bag is loaded where show expects it, by a scan of its own.
awk '/^EK/ { flight = substr($1, 1, length($1) - 1) } /^  0/ { print "LOAD", flight, $1 }' shown > scans
"$PROGRAM" reconcile --scans scans traffic > reconciled
test "$(grep -c '^EK.*: clear, 5,800 of 5,800 loaded$' reconciled)" = 50

# Every part comes with the wrong tags and flights, both before and after its correction.
sed -e 's/^0/1/' -e 's/^ONWARD EK/ONWARD FZ/' traffic > wrong
sed -e '/^LIST/s/$/ COR/' -e '/^AMEND/s/$/ COR/' traffic > corrections
"$PROGRAM" show wrong corrections wrong > corrected
cmp shown corrected
"$PROGRAM" issue wrong corrections wrong > corrected
cmp fresh corrected
"$PROGRAM" reconcile --scans scans wrong corrections wrong > corrected
cmp reconciled corrected

# Each fresh list is compared with its corrected original, and differs in every bag or in none.
sed -e '/^LIST/s/$/ COR/' -e '/^AMEND/s/$/ COR/' wrong > wrong_corrections
if "$PROGRAM" show fresh wrong_corrections > compared; then exit 1; fi
test "$(grep -c ' changes ' compared)" = 580000
"$PROGRAM" show fresh corrections > compared
cmp shown compared

# Every part has a dropped copy that may be another message.
sed 's/^END.*/& CHECK 99999/' wrong > damaged
if "$PROGRAM" reconcile --scans scans traffic damaged > doubted 2> warnings; then exit 1; fi
test "$(grep -c 'may be another message$' doubted)" = 20000

# Every fresh list has a part from another issue, in which one of its bags is different.
sed '/^0...000102$/s/2$/1/' traffic | "$PROGRAM" issue > reissued
awk 'BEGIN { RS = "" } (FILENAME == "reissued") == /AFTER 100 PART 1\n/' fresh reissued > mixed
if "$PROGRAM" show mixed > mixed_shown; then exit 1; fi
test "$(grep -c "its seal doesn't match$" mixed_shown)" = 100

# Beside the complete lists, those seals change no bag, but hold everything up.
if "$PROGRAM" show traffic mixed > mixed_shown; then exit 1; fi
test "$(grep -c "its seal doesn't match$" mixed_shown)" = 100
grep -v "its seal doesn't match$" mixed_shown | cmp shown -
if "$PROGRAM" issue traffic mixed > refused 2> warnings; then exit 1; fi
test ! -s refused
test "$(grep -c "its seal doesn't match$" warnings)" = 100
if "$PROGRAM" reconcile --scans scans traffic mixed > held; then exit 1; fi
test "$(grep -c '^EK.*: provisional, 5,800 of 5,800 loaded$' held)" = 50
