#!/bin/sh
# Tests that all of the input is read, from a file or a pipe, by putting what decides the answer
# after 20 MB of blank lines.
set -eu

# The amendment at the end applies.
{
  printf 'LIST EK202/07JAN PART 1\nONWARD EK510/08JAN\n0176100001\nEND LAST PART 1\n'
  head -c 20971520 /dev/zero | tr '\0' '\n'
  printf 'AMEND EK202/07JAN NO 1 PART 1\nREROUTE EK600/08JAN\n0176100001\nEND LAST PART 1\n'
} > padded

"$PROGRAM" show padded > shown
grep -qx 'EK600/08JAN: 1 bag' shown
cat padded | "$PROGRAM" issue > fresh
grep -qx 'ONWARD EK600/08JAN' fresh

# So does the scan at the end.
{
  echo 'LOAD EK510/08JAN 0176100001'
  head -c 20971520 /dev/zero | tr '\0' '\n'
  echo 'LOAD EK600/08JAN 0176100001'
} > scans

"$PROGRAM" reconcile --scans scans padded > reconciled
test "$(cat reconciled)" = 'EK600/08JAN: clear, 1 of 1 loaded'
