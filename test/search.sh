#!/bin/sh
# Runs the owner's searches with -k for twenty unlike mills. Each has half a minute.
set -eu

# Each mill has this many valuations, this far apart and equally likely.
search() {
  awk -v count="$1" -v gap="$2" 'BEGIN {
    print "mill,attendance,valuation,chance"
    for (mill = 1; mill <= 20; mill++)
      for (step = 1; step <= count; step++)
        print "Mill " mill "," 27 + 3 * mill "%," step * gap ",1/" count
  }' > mills.csv
  timeout 30 "$PROGRAM" mills.csv -w 500 -k -n "$3" > out \
    || { echo "$1 valuations and $3 attempts: exit code $?"; exit 1; }
}

# Takes the minimums, the net value, and the checksum of the report, which is too long to write out.
expect_plan() {
  test "$(awk '/^ +[1-3]  / { printf "%s%s", slash, $2; slash = "/" }' out)" = "$1"
  test "$(awk '/Expected net value/ { print $4; exit }' out)" = "$2"
  test "$(cksum < out)" = "$3"
}

search 12 5000 3
expect_plan 60,000.00/55,000.00/35,000.00 57,321.17 '3027082456 22333'

search 100 1000 3
expect_plan 95,000.00/89,000.00/48,000.00 90,244.05 '836884329 27018'

search 1000 100 2
expect_plan 91,500.00/47,400.00 87,878.93 '62302632 20272'
