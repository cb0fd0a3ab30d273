#!/bin/sh
# Runs -k at its size limit, in each shape that the limit allows.
# The gate doesn't run this: use `stet build && PROGRAM=tmp/main slow/limit.sh`.
set -eu

mills=$(mktemp)
trap 'rm -f "$mills"' EXIT
status=0

# Takes the numbers of mills, of different valuations and of attempts, a layout, and a time limit.
# The mills either all have every valuation ("shared"), or take them in turn ("dealt").
search() {
  awk -v mills="$1" -v count="$2" -v layout="$4" 'BEGIN {
    print "mill,attendance,valuation,chance"
    stride = layout == "shared" ? 1 : mills
    for (mill = 1; mill <= mills; mill++) {
      first = layout == "shared" ? 1 : (mill - 1) % count + 1
      own = int((count - first) / stride) + 1
      for (step = first; step <= count; step += stride)
        printf "Mill %d,%d%%,%.2f,1/%d\n", mill, 27 + 3 * mill, step * 100000 / count, own
    }
  }' > "$mills"
  started=$(date +%s)
  code=0
  timeout "$5" "$PROGRAM" "$mills" -w 500 -k -n "$3" > /dev/null || code=$?
  echo "$1 mills, $2 $4 valuations, $3 attempts: exit code $code in $(($(date +%s) - started)) s"
  [ "$code" = 0 ] || status=1
}

# These are the most valuations that fit each number of attempts.
for shape in 1000/2 100/3 31/4 15/5 10/6 7/7 5/8 4/9 3/12 2/19; do
  for layout in shared dealt; do search 20 "${shape%/*}" "${shape#*/}" "$layout" 30; done
done

search 5 1000000 1 dealt 30

# One valuation leaves nothing to choose. The time goes on a report of 64 MB, whichever the layout.
search 20 1 1000 shared 60
exit "$status"
