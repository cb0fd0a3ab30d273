#!/bin/sh
# Runs sales that are far larger than a handful of mills, whose answers are known.
set -eu

# 20 like mills with 100 valuations each: there are 101^20 combinations of bids.
awk 'BEGIN {
  print "mill,attendance,valuation,chance"
  for (mill = 1; mill <= 20; mill++)
    for (price = 1; price <= 100; price++) print "Mill " mill ",50%," price * 1000 ",1%"
}' > mills.csv

# At a minimum of zero the lot is unsold only if all stay away, and they share the rest equally.
"$PROGRAM" mills.csv --waiting-cost 0 --attempts 1 --minimum 0 > out
test "$(grep -c 'No sale .*<0.01%  exactly 1/1048576$' out)" = 2
test "$(grep -c 'to Mill .* 5.00%  exactly 209715/4194304$' out)" = 40

# When waiting is free and there's plenty of time, it's best to hold out for the top valuation.
"$PROGRAM" mills.csv --waiting-cost 0 --attempts 100 > out
grep -q '^Attempt 1, at a minimum of 100,000.00$' out
test "$(grep -c '^Attempt [0-9]*, ' out)" = 100

# A handful of mills can be planned for the most attempts that are allowed.
head -n 501 mills.csv > handful.csv
"$PROGRAM" handful.csv --waiting-cost 0 --attempts 1000 > out
grep -q '^Attempt 1, at a minimum of 100,000.00$' out
test "$(grep -c '^Attempt [0-9]*, ' out)" = 1000

# Six mills keep five valuations each, all different, over four attempts. That has ten seconds.
awk 'BEGIN {
  print "mill,attendance,valuation,chance"
  for (mill = 1; mill <= 6; mill++)
    for (step = 1; step <= 5; step++)
      print "Mill " mill "," 43 + mill * 7 "%," 30000 + step * 7000 + mill * 1100 "," step "/15"
}' > six.csv
timeout 10 "$PROGRAM" six.csv --waiting-cost 500 --attempts 4 --keep-valuations > out
prices=$(awk '/^ +[1-4]  / { gsub(",", "", $2); printf "%s%s", slash, $2; slash = "/" }' out)
"$PROGRAM" six.csv --waiting-cost 500 --attempts 4 --keep-valuations --minimum "$prices" | cmp - out

# Exactly a million lists of minimums. A mill that always comes is best offered the thirds of its
# range, and of the lists that do equally well, 667/333 is the lowest.
awk 'BEGIN {
  print "mill,attendance,valuation,chance"
  for (price = 1; price <= 1000; price++) print "Alder,1," price ",1/1000"
}' > wide.csv
"$PROGRAM" wide.csv --waiting-cost 0 --attempts 2 --keep-valuations > out
grep -q '^Attempt 1, at a minimum of 667.00$' out
grep -q '^Attempt 2, at a minimum of 333.00$' out

# If the lot is worth 400 unsold, the thirds are of the range above that.
"$PROGRAM" wide.csv --waiting-cost 0 --attempts 2 --keep-valuations --unsold-value 400 > out
grep -q '^Attempt 1, at a minimum of 800.00$' out
grep -q '^Attempt 2, at a minimum of 600.00$' out

# With a single valuation, the most attempts fit, and keeping it changes only the opening lines.
printf 'mill,attendance,valuation,chance\nAlder,1/3,100,1\nBirch,1/7,100,1\n' > single.csv
"$PROGRAM" single.csv --waiting-cost 1 --attempts 1000 > out
"$PROGRAM" single.csv --waiting-cost 1 --attempts 1000 --keep-valuations | tail -n +3 | cmp - out

# If the lot is worth more than that valuation, there's nothing to search for, so it's quick.
timeout 10 "$PROGRAM" single.csv -w 0 --attempts 1000 --keep-valuations --unsold-value 101 > out
test "$(grep -c '^Attempt [0-9]*, at a minimum of 101.00' out)" = 1000

# The officer's own list has no limit but that on the attempts.
"$PROGRAM" six.csv --waiting-cost 0 --attempts 1000 --keep-valuations --minimum 70000/65000 > out
test "$(grep -c '^Attempt [0-9]*, ' out)" = 1000
