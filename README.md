# Lowest Price for the Timber

`timber` helps a forest's sales officer set the minimum price for an auction of standing timber. You
tell it how likely each mill is to turn up, what the lot may be worth to each, and what it costs to
wait another season. It recommends a minimum for each attempt to sell the lot, and prints the exact
odds of a sale, the expected proceeds and each mill's chance of winning.

In the auction, each mill that comes bids its valuation. The highest wins, and pays the second
highest or the minimum, whichever is greater. Tied mills share the win equally.

## Running it

List the mills in a CSV table, with a row for each valuation that a mill may have. This one is in
examples/mills.csv:

    mill,attendance,valuation,chance
    Alder Creek,90%,40000,50%
    Alder Creek,,52000,30%
    Alder Creek,,60000,20%
    Birch Brothers,2/3,46000,1/2
    Birch Brothers,,52000,1/2
    Cedar Veneer,0.25,52000,0.6
    Cedar Veneer,,75000,0.4

`attendance` is the chance that the mill turns up, and is only needed on its first row. `chance` is
the chance of that valuation if it does, and a mill's chances have to total exactly 1. You can write
either as `0.75`, `75%` or `3/4`.

Build the program, and give it the table as a file or on standard input:

    stet build
    tmp/main examples/mills.csv --waiting-cost 6000

The report begins like this:

    Attempt    Minimum  If unsold
          1  52,000.00  offer it again next season
          2  52,000.00  offer it again next season
          3  40,000.00  no attempts are left

    The whole plan
      Sale                         99.81%  exactly 63879/64000
        to Alder Creek             47.95%  exactly 613809/1280000
        to Birch Brothers          26.63%  exactly 426147/1600000
        to Cedar Veneer            25.22%  exactly 1614267/6400000
      No sale                       0.19%  exactly 121/64000
      Expected proceeds         51,528.99  exactly 5152899/100
      Expected cost of waiting   2,103.75  exactly 8415/4
      Expected net value        49,425.24  exactly 1235631/25

So you should ask 52,000 twice and then 40,000, and can expect to clear 49,425.24.

A section follows for each attempt, supposing that it's held. Its *value of trying again* is the
next attempt's net value less the cost of waiting, or the unsold value if the plan ends there. Its
*net value* is its proceeds, plus the value of trying again times the chance of no sale. The plan
gives up unless waiting is worth more than the unsold value. Any later attempts are still shown, but
their titles end with ", if the lot is offered again anyway", and the whole plan leaves them out.

## Options

| Option | Meaning |
|-|-|
| `-w`, `--waiting-cost AMOUNT` | This is what it costs to wait another season. It's required. |
| `-n`, `--attempts N` | The lot can be offered this many times, up to 1000. The default is 3. |
| `-u`, `--unsold-value AMOUNT` | The lot is worth this much if it's never sold. The default is 0. |
| `-k`, `--keep-valuations` | The mills keep their valuations, and don't value the lot afresh each season. |
| `-m`, `--minimum PRICES` | The plan uses your own minimums, such as `52000/46000/40000`. |

**An unsold lot may still be worth something.** With one attempt, the mills above are best asked
40,000. If the stand is worth 45,000 to the forest, it's better to ask 52,000:

    tmp/main examples/mills.csv -w 6000 -n 1 -u 45000

The unsold value is the same in every season. When it's above 0, the value of trying again is
labelled `Value if unsold`, and the whole plan has the row `Expected unsold value`. If no mill can
bring that much, the recommended minimum is the unsold value itself, and the lot won't sell.

**Mills may keep their valuations,** and then a failed sale is bad news about the next. Each
attempt's figures are given that all the earlier ones failed. The best minimums for the mills above
become 52,000, 46,000 and 40,000, which clear 48,226.51:

    tmp/main examples/mills.csv -w 6000 -k

**You can try your own minimums.** They needn't fall, the last is repeated if there are too few, and
more prices than attempts are refused. The plan still chooses whether to try again. If the mills
keep their valuations, the first plan above clears only 47,684.12:

    tmp/main examples/mills.csv -w 6000 -k -m 52000/52000/40000

The program exits with 1 for a mistake in the table, 2 for a wrong option or a file that can't be
read, and 3 if the output can't be written. If the reader of a pipe goes away, it exits quietly
with 141. [NOTES.md](NOTES.md) has the finer rules.

## Limits and warnings

- **Write amounts as plain numbers,** with up to two decimal places. `52,000` and `52.000` are
  refused, in the table and in the options. So is an exponent with `e` or `E`, since a spreadsheet
  that saves `1.23E+05` may have lost digits. Format the column as a plain number, and save it
  again.
- **Spell each mill's name one way.** Case, extra spaces and some unseen characters are ignored.
  Other look-alikes, such as a Latin and a Cyrillic A, are different mills and bid against each
  other.
- **Don't type ditto marks.** A `"` opens a cell that runs on to the next one, and may hide a row.
  So any cell is refused if it has a line break and at least as many commas as separate the header's
  cells. Other notes of several lines are accepted.
- **A table that's cut short may pass,** since it needn't end with a line break.
- **Rounded chances may not total 100%,** though the exact ones do.
- **Your own minimums are used however low they are,** with no warning if a sale would be a loss.
- **With `-k`, a recommended minimum can be below its value of trying again,** also with no warning.
  That happens only when every minimum that does best is below its own, since a failure at a higher
  one would be worse news. It's rare, and has been seen for five or six like mills that come always
  or nearly always, with many valuations bunched at the low end.
- **`-k` assumes simple mills.** Their attendance is still drawn afresh each season, and they never
  hold back for a lower minimum. You learn only that an attempt failed, and not who came.
- **`-k` refuses a large search.** Count the different valuations that some mill can really bring,
  even those below the unsold value. If that count to the power of the number of attempts is above
  1,000,000, it exits with 2 and says how many attempts would fit. `--minimum` has no such limit.

**These times are rough,** and your machine may take longer. Without `-k`, fifty mills with 100
valuations each take about a second. With `-k`, six mills with five valuations each take under a
second over four attempts. The slowest searches are at the limit, among mills that all have the same
valuations. The limit doesn't count the mills or the digits in their chances, which both add time:

| Mills | Valuations of each | Attempts | Seconds | Memory |
|-|-|-|-|-|
| 5 | 1,000 | 2 | 1 | 0.25 GB |
| 20 | 100 | 3 | 3 | 0.5 GB |
| 20 | 1,000 | 2 | 6 | 1 GB |
| 20, with chances of 15 digits | 1,000 | 2 | 16 | 1.3 GB |
| 50 | 1,000 | 2 | 20 | 2.4 GB |

Hundreds of attempts are slow too, even with `--minimum`, since the fractions get so long. With
`-k`, twenty mills with one valuation have taken from 45 to 62 seconds over a thousand attempts, and
print 64 MB.

## What's proved and what's tested

The proofs cover any mills, any amounts and every number of attempts that's allowed. They say that
an answer is right, and not that one always comes, since a large enough sale runs out of memory.
They rely on the claims of Stet's own libraries.

**These things are proved, with or without `-k`:**
- Each chance in the table is read as exactly the number that was written, and counts for its own
  mill. Once its cells are found, a row is accepted exactly if they're valid, and the table is then
  accepted exactly if it has a mill and each mill's chances total 1. A valuation with an exponent is
  never accepted.
- The chances, proceeds and net value of each attempt, and of the whole plan, are exactly what would
  come of holding the auctions for every combination of bids. With `-k`, the valuations are drawn
  once, and each attempt is given that the earlier ones failed. src/rules.stet states the auction's
  rules.
- Under those rules, a lot never sells below its minimum or above the winner's valuation, and tied
  mills share one win equally. All winning chances plus no sale total exactly one.
- No other list of minimums, to the cent, clears more than the recommended plan in the attempts
  allowed, even one that gives up sooner or later.
- Your own minimums are asked as you gave them, and giving the recommended ones back gives the same
  figures.
- Within a section of the report, each figure is beside the right label or name, and the text after
  "exactly" has its exact value. Each attempt's title is right.
- A figure is rounded to the nearest cent or hundredth of a percent, with a half rounded up. A
  chance that would then wrongly look impossible or certain is shown as <0.01% or >99.99%.

**Without `-k`, these are proved too:**
- At each attempt, no minimum does better than the recommended one, and that's never below the value
  of trying again or the unsold value.
- It's a valuation that some mill can bring, or the unsold value if none reaches that. Any lower
  valuation that does as well is below the value of trying again, and has the same figures.
- The plan is worth at most the greater of the top valuation and the unsold value.

**With `-k`, it's also proved** that the recommended plan is worth at least the unsold value, and
that the number of attempts that fit is right for the count of valuations.

**One thing is checked on every call.** Fractions are reduced by a common divisor from a library
that doesn't prove it, so the program stops if a division by it ever leaves a remainder.

**The rest is only tested:**
- Tests cover splitting the table into rows and columns, refusing a cell that may hide a row,
  matching names and reading amounts.
- They cover reading the options and passing them on, the error messages and the exit codes.
- With `-k`, they check that each recommended minimum is a valuation that some mill can still bring,
  or else the unsold value, and is never below the unsold value. They also check the choice among
  equally good minimums, and the minimums for attempts that the plan never reaches.
- They cover counting the valuations for `-k`, refusing a large search, and how long a search takes.
  test/search.sh times twenty mills at the limit, and slow/limit.sh, run by hand, times more shapes.
- They cover putting the report together, which includes the schedule at the top, which section goes
  under each title, and that fractions are in their lowest terms. They check that giving the
  minimums back prints the same report to the letter.

The tests in src/command/generated.tests run the whole command on generated tables, and compare
every line of the report with a slow, plain model's. To run all the proofs and tests, use
`stet prove --thorough` and then `stet test --thorough --scripts`.
