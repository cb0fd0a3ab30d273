#!/bin/sh
# Runs sales that are far larger than a handful of mills, whose answers are known.
set -eu

# 20 like mills with 100 valuations each: there are 101^20 combinations of bids.
awk 'BEGIN {
  print "mill,attendance,valuation,chance"
  for (mill = 1; mill <= 20; mill++)
    for (price = 1; price <= 100; price++) print "Mill " mill ",50%," price * 1000 ",1%"
}' > mills.csv

# At a minimum of zero the lot is unsold only if all stay away, and they share the rest equally.
"$PROGRAM" mills.csv --waiting-cost 0 --attempts 1 --minimum 0 > out
test "$(grep -c 'No sale .*<0.01%  exactly 1/1048576$' out)" = 2
test "$(grep -c 'to Mill .* 5.00%  exactly 209715/4194304$' out)" = 40

# When waiting is free and there's plenty of time, it's best to hold out for the top valuation.
"$PROGRAM" mills.csv --waiting-cost 0 --attempts 100 > out
grep -q '^Attempt 1, at a minimum of 100,000.00$' out
test "$(grep -c '^Attempt [0-9]*, ' out)" = 100

# A handful of mills can be planned for the most attempts that are allowed.
head -n 501 mills.csv > handful.csv
"$PROGRAM" handful.csv --waiting-cost 0 --attempts 1000 > out
grep -q '^Attempt 1, at a minimum of 100,000.00$' out
test "$(grep -c '^Attempt [0-9]*, ' out)" = 1000
