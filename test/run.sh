#!/bin/sh
# Tests the output and exit codes of the built program, $PROGRAM. It runs in an empty folder.
set -eu

# Runs a command, saves what it prints in the files out and err, and checks its exit code.
expect_exit() {
  expected_code=$1
  shift
  code=0
  "$@" > out 2> err || code=$?
  if [ "$code" != "$expected_code" ]; then
    echo "$*: expected exit code $expected_code, but got $code: $(cat err)"
    exit 1
  fi
}

expect_text() {
  grep -qF -- "$2" "$1" || { echo "expected '$2' in $1, but got: $(cat "$1")"; exit 1; }
}

printf 'LIST EK202/07JAN PART 1\r\nONWARD EK510/08JAN\r\nEND PART 1\r\n' > first
printf 'LIST EK202/07JAN PART 2\r\n0176100001/3\r\nEND LAST PART 2\r\n' > second

expect_exit 0 "$PROGRAM" show second first
expect_text out 'EK510/08JAN: 3 bags'

expect_exit 1 "$PROGRAM" show < second
expect_text out 'Unassigned: 3 bags'

printf 'LOAD EK510/08JAN 0176100001/3\r\n' > scans
expect_exit 0 "$PROGRAM" reconcile --scans scans second first
expect_text out 'EK510/08JAN: clear, 3 of 3 loaded'

expect_exit 2 "$PROGRAM" show missing
expect_text err 'no such file or folder'

# Every write to /dev/full fails, on the systems that have it.
if [ -c /dev/full ]; then
  for command in show issue 'reconcile --scans scans'; do
    expect_exit 3 sh -c '"$@" > /dev/full' sh "$PROGRAM" $command first second
    expect_text err 'the output is incomplete'
  done
fi

expect_exit 0 "$PROGRAM" --help
expect_text out usage
