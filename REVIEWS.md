# Reviews

## 2027-01-09, at 9d95549

No wrong figure was found. There's one bug, in the speed of `-k`.

### Bug: `-k` takes minutes for twenty mills that have the same valuations

**Input.** Twenty mills with 100 valuations each, as in test/large.sh but with unlike attendances,
and the default three attempts. That's within the limit for `-k`.

    awk 'BEGIN {
      print "mill,attendance,valuation,chance"
      for (m = 1; m <= 20; m++)
        for (p = 1; p <= 100; p++) print "Mill " m "," 27 + 3 * m "%," p * 1000 ",1%"
    }' > twenty.csv
    tmp/main twenty.csv -w 500 -k

For a slower one, let `p` run to 1000, print `p * 100 ",0.1%"`, and add `-n 2`.

**The right answer** comes in seconds. README.md says that the slowest searches have 1,000 valuations
and two attempts, and take 45 seconds among twenty mills. A short Python program, in exact whole
numbers, found the same minimums and the same exact net value for these two in 5 and 9 seconds.

**What the program did.** It gave the right answers after 98 and 202 seconds, with no output until
then. README.md's own case of twenty mills took 37 seconds on the same machine. The spec speaks of a
handful of mills, and they wait less: with 1,000 shared valuations and two attempts, five mills took
8 seconds, and ten took 29.

### For the owner to decide
- **The limit for `-k` counts valuations below the unsold value,** as NOTES.md says. So
  `examples/mills.csv -w 6000 -k -n 9 -u 70000` is refused, though only one valuation reaches 70,000.
- **Your own minimum can lose money with no warning,** as the ticket allows.
  `examples/mills.csv -w 6000 -n 1 -u 55000 -m 40000` clears 44,719 for a lot that's worth 55,000
  unsold, and the officer has to notice that.
- **Ditto marks typed by hand can hide a mill.** If two rows in turn end with a lone `"` in a column
  of notes, that's valid CSV for one long note, and the second row is lost. If it was its mill's
  only row, the report leaves that mill out with no warning. Otherwise the table is refused.

### What was tried
- 16,000 random sales, with and without `-k`, `-u` and `-m`, against a separate brute force. They had
  ties, mills that always or never come, chances of 0, the largest amounts, and unsold values at and
  a cent above a valuation. Every line matched, giving the minimums back printed the same report, and
  no recommended minimum was below its value if unsold, even with `-k`.
- Tables with a byte-order mark, CRLF or CR, stray quotes, odd spaces and control characters in
  names, and odd numbers; one that's repeated, cut short, or reached by a link or a pipe; and the
  report piped back in. Options that are missing, repeated, malformed or too large.
- The largest searches for `-k` from 2 to 19 attempts, 1,000 attempts, 200 mills, and one mill with
  20,000 valuations. With `-k`, 1,000 attempts and attendances of 15 digits also take over a minute,
  but no real sale has that many attempts.
