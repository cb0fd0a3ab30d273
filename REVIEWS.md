# Reviews

## 2027-01-09, at 9d95549

No wrong figure was found. There's one bug, in the speed of `-k`.

### Bug: `-k` takes minutes for twenty mills that have the same valuations

**Input.** Twenty mills with 100 valuations each, as in test/large.sh but with unlike attendances,
and the default three attempts. That's within the limit for `-k`.

    awk 'BEGIN {
      print "mill,attendance,valuation,chance"
      for (m = 1; m <= 20; m++)
        for (p = 1; p <= 100; p++) print "Mill " m "," 27 + 3 * m "%," p * 1000 ",1%"
    }' > twenty.csv
    tmp/main twenty.csv -w 500 -k

For a slower one, let `p` run to 1000, print `p * 100 ",0.1%"`, and add `-n 2`.

**The right answer** comes in seconds. README.md says that the slowest searches have 1,000 valuations
and two attempts, and take 45 seconds among twenty mills. A short Python program, in exact whole
numbers, found the same minimums and the same exact net value for these two in 5 and 9 seconds.

**What the program did.** It gave the right answers after 98 and 202 seconds, with no output until
then. README.md's own case of twenty mills took 37 seconds on the same machine. The spec speaks of a
handful of mills, and they wait less: with 1,000 shared valuations and two attempts, five mills took
8 seconds, and ten took 29.

### For the owner to decide
- **The limit for `-k` counts valuations below the unsold value,** as NOTES.md says. So
  `examples/mills.csv -w 6000 -k -n 9 -u 70000` is refused, though only one valuation reaches 70,000.
- **Your own minimum can lose money with no warning,** as the ticket allows.
  `examples/mills.csv -w 6000 -n 1 -u 55000 -m 40000` clears 44,719 for a lot that's worth 55,000
  unsold, and the officer has to notice that.
- **Ditto marks typed by hand can hide a mill.** If two rows in turn end with a lone `"` in a column
  of notes, that's valid CSV for one long note, and the second row is lost. If it was its mill's
  only row, the report leaves that mill out with no warning. Otherwise the table is refused.

### What was tried
- 16,000 random sales, with and without `-k`, `-u` and `-m`, against a separate brute force. They had
  ties, mills that always or never come, chances of 0, the largest amounts, and unsold values at and
  a cent above a valuation. Every line matched, giving the minimums back printed the same report, and
  no recommended minimum was below its value if unsold, even with `-k`.
- Tables with a byte-order mark, CRLF or CR, stray quotes, odd spaces and control characters in
  names, and odd numbers; one that's repeated, cut short, or reached by a link or a pipe; and the
  report piped back in. Options that are missing, repeated, malformed or too large.
- The largest searches for `-k` from 2 to 19 attempts, 1,000 attempts, 200 mills, and one mill with
  20,000 valuations. With `-k`, 1,000 attempts and attendances of 15 digits also take over a minute,
  but no real sale has that many attempts.

## 2027-01-09, a second review, at c7e8252

No wrong figure was found. There's one small bug, in what README.md promises of `-k`. The bug in
speed above is still open.

### Bug: README.md says that `-k` never recommends less than trying again is worth, but it can

**Input.** Five like mills that always come, with their valuations bunched at the low end:

    awk 'BEGIN {
      print "mill,attendance,valuation,chance"
      split("400 402 405 408 410 414 419 424 430 437 446 457 471 490 518 569 693", v)
      for (m = 1; m <= 5; m++)
        for (i = 1; i <= 17; i++) print "Mill " m ",1," v[i] "00," (i == 1 ? "20%" : "5%")
    }' > five.csv
    tmp/main five.csv -w 6000 -k

**What the program did.** For attempts 1 and 2 it recommends 40,000.00, and says that trying again
is worth 40,293.77. The lot goes for 40,000 in 0.67% of sales. It isn't only for mills that always
come: six with 90% attendance and twenty valuations each did the same.

**The right answer** is that report, so it's README.md that's wrong. Under "Only tested" it lists
"With `-k`, that a recommended minimum isn't below the unsold value or the value of trying again",
which reads as a rule that holds. But of all lists of up to three valuations, the best begins with
40,000 and clears 46,293.77, and with any other first minimum the best clears 46,293.51 or less.
Rule 9 in NOTES.md allows for this case.

### For the owner to decide
- **Should the report warn of such a minimum?** You've said that no officer could defend posting
  one. With `-k` it can be the only best one, as above, and the report doesn't point it out.
- **An attempt that the plan never reaches can be titled as if it did.** With
  `examples/mills.csv -w 6000 -u 40000 -m 52000/80000/52000`, the plan gives up after attempt 1.
  Attempt 2's title ends "if the lot is offered again anyway", but attempt 3's doesn't. The figures
  are right, and I only saw it with prices given by `--minimum`.
- **A mill that's listed twice can bid against itself,** if its name has a no-break space inside it
  one time, or a zero-width space after it. The two names look the same in the report. Each spelling
  needs its own chances that total 1, or the table is refused.
- **A file that's cut short can pass, if the valuation is its last column.** Under the header
  `mill,attendance,chance,valuation`, a last row `Birch,1/2,1,46000` that's cut to `Birch,1/2,1,460`
  is read as 460. Only the missing line break could show it.

### What was tried
- Searches aimed at the two gaps that README.md names for a minimum with `-k`. Two million random
  small sales had none below the value of trying again, and it took a hill climb to find the table
  above. A hill climb found none below the unsold value.
- 4,500 longer plans, for four to nine mills, with up to 19 attempts with `-k` and 60 without. Each
  exact net value matched a separate model's, no minimum was below the unsold value, and giving the
  minimums back printed the same report.
- Time and memory, for unlike mills and for chances of 15 digits. README.md's times without `-k`
  hold. Nothing took over a minute or 320 MB, though thirty mills with three valuations each took 55
  seconds with `-k`.
- Tables in UTF-16 or Windows-1252, with semicolons, a second header, a row of totals, or names such
  as `No sale`. Joined, shortened and negated options. Input that trickles in, pipes that don't
  block, closed input, and output that meets a limit on file size.
