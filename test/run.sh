#!/bin/sh
# Tests the output and exit codes of the built program, $PROGRAM. It runs in an empty folder.
set -eu

# Runs a command, saves what it prints in the files out and err, and checks its exit code.
expect_exit() {
  expected_code=$1
  shift
  code=0
  "$@" > out 2> err || code=$?
  if [ "$code" != "$expected_code" ]; then
    echo "$*: expected exit code $expected_code, but got $code: $(cat err)"
    exit 1
  fi
}

expect_text() {
  grep -qF -- "$2" "$1" || { echo "expected '$2' in $1, but got: $(cat "$1")"; exit 1; }
}

printf 'mill,attendance,valuation,chance\nAlder,1,60,50%%\nAlder,,100,50%%\n' > mills.csv
expect_exit 0 "$PROGRAM" mills.csv --waiting-cost 5 --attempts 2
expect_text out '1   100.00  offer it again next season'
expect_text out '2    60.00  no attempts are left'
expect_text out '77.50  exactly 155/2'

# The output can't be written if it's closed, or if the disk is full.
expect_exit 3 sh -c '"$PROGRAM" mills.csv --waiting-cost 5 >&-'
expect_text err 'timber: output was lost'
if [ -c /dev/full ]; then
  # A short report is only written at the end, and a long one overflows the buffer before then.
  for attempts in 1 500; do
    expect_exit 3 sh -c '"$PROGRAM" mills.csv -w 5 -n "$1" > /dev/full' sh "$attempts"
    expect_text err 'timber: output was lost: "standard output": the disk is full'
  done
fi

echo 'Birch,2,60,1' >> mills.csv
expect_exit 1 "$PROGRAM" mills.csv --waiting-cost 5
expect_text err 'line 4: the attendance has to be from 0 to 1'

expect_exit 2 "$PROGRAM" missing --waiting-cost 5
expect_text err 'no such file or folder'

expect_exit 0 "$PROGRAM" --help
expect_text out usage

# The help is output too.
for option in -h --help; do
  expect_exit 3 sh -c '"$PROGRAM" "$1" >&-' sh "$option"
  expect_text err 'timber: output was lost'
  if [ -c /dev/full ]; then
    expect_exit 3 sh -c '"$PROGRAM" "$1" > /dev/full' sh "$option"
    expect_text err 'timber: output was lost: "standard output": the disk is full'
  fi
done
