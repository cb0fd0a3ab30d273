# Lowest Price for the Timber

`timber` picks the minimum price for each attempt to auction a lot of standing timber, and prints the
exact sale odds, the expected proceeds and each mill's chance of winning. The highest valuation wins,
and pays the second highest or the minimum, whichever is greater. An unsold lot can be offered again
next season, at a cost.

## Running it

    stet build
    tmp/main examples/mills.csv --waiting-cost 6000

The mills are in a CSV table, from a file or standard input, with a row for each possible valuation:

    mill,attendance,valuation,chance
    Alder Creek,90%,40000,50%
    Alder Creek,,52000,30%
    Alder Creek,,60000,20%
    Birch Brothers,2/3,46000,1/2
    Birch Brothers,,52000,1/2
    Cedar Veneer,0.25,52000,0.6
    Cedar Veneer,,75000,0.4

`attendance` is the chance that the mill turns up, and is only needed on its first row. `chance` is
the chance of that valuation if it does, and a mill's chances have to total exactly 1. Write either
as `0.75`, `75%` or `3/4`. Amounts have up to two decimal places and no commas, so `52,000` and
`52.000` are both refused.

**Spell each mill's name one way.** When names are compared, the unseen characters U+00AD, U+200B to
U+200F, U+2060 and U+FEFF are ignored, and then any run of white space inside a name counts as one
space. Case and surrounding spaces are ignored too, and the report shows the first row's spelling.
Other look-alikes, such as a Latin and a Cyrillic A, stay different mills and bid against each
other.

**Save amounts as plain numbers.** A spreadsheet may save 123,456 as `1.23E+05`, and the table can't
show whether digits were lost. So any amount with an exponent (`e` or `E`) is refused, in the table
and in the options. Format the column as a number with no thousands separator, and save it again.

**Don't type ditto marks.** A `"` opens a cell that runs on to the next one, and the table can't
show whether that's one long note or a lost row. So a cell in any row or column is refused if it has
a line break and at least as many commas as separate the header's cells, which is four for five
columns. The message names the line where its row begins. Other notes of several lines are accepted.

| Option | Meaning |
|-|-|
| `-w`, `--waiting-cost AMOUNT` | What it costs to wait another season. It's required. |
| `-n`, `--attempts N` | The most times that the lot can be offered, up to 1000. The default is 3. |
| `-m`, `--minimum PRICES` | Use your own minimums, to compare them with the best. Give one price, or one for each attempt, as in `52000/46000/40000`. |
| `-k`, `--keep-valuations` | The mills keep their valuations from season to season. Without it, they value the lot afresh. |
| `-u`, `--unsold-value AMOUNT` | What the lot is worth to the forest if the plan ends without a sale. The default is 0. |

The report begins like this, and goes on with a section for each attempt:

    Attempt    Minimum  If unsold
          1  52,000.00  offer it again next season
          2  52,000.00  offer it again next season
          3  40,000.00  no attempts are left

    The whole plan
      Sale                         99.81%  exactly 63879/64000
        to Alder Creek             47.95%  exactly 613809/1280000
        to Birch Brothers          26.63%  exactly 426147/1600000
        to Cedar Veneer            25.22%  exactly 1614267/6400000
      No sale                       0.19%  exactly 121/64000
      Expected proceeds         51,528.99  exactly 5152899/100
      Expected cost of waiting   2,103.75  exactly 8415/4
      Expected net value        49,425.24  exactly 1235631/25

An attempt's section supposes that the attempt is held. Its *value of trying again* is the next
attempt's net value less the cost of waiting, or the unsold value if the plan ends there. Its *net
value* is its proceeds, plus the value of trying again times the chance of no sale. The exact
chances total one, though the rounded ones may not. [NOTES.md](NOTES.md) has the model's
assumptions. Every attempt after the plan first gives up has ", if the lot is offered again anyway"
in its title, and doesn't count toward the whole plan.

Of the valuations that do best as a minimum, it recommends the lowest that isn't below that
attempt's exact value of trying again. Without `-k` there's always one.

Each price given by `--minimum` is used however low it is, and the prices needn't fall. The last is
repeated if there are fewer prices than attempts, and more prices than attempts is a wrong option.
The plan still chooses whether to try again. Giving the recommended minimums back, without their
commas, prints the same report.

It exits with 1 for a mistake in the table, 2 for a wrong option or a file that can't be read, and 3
if the output can't be written. If the reader of a pipe goes away, as `head` does, it exits quietly
with 141.

Fifty mills with 100 valuations each take less than a second, and so do five with 4,000 each. The
fractions get longer with each attempt, so a thousand attempts print megabytes.

## What an unsold lot is worth

Timber that doesn't sell is still standing. With one attempt, the mills above are best asked 40,000.
But if the stand is worth 45,000 to the forest, that clears 44,469, and 52,000 clears 50,219:

    tmp/main examples/mills.csv -w 6000 -n 1 -u 45000

The unsold value is the same in every season, and counts once, if the plan gives up or runs out of
attempts. It works with or without `-k` and `--minimum`. The plan tries again only if the next
attempt's net value, less the cost of waiting, is above the unsold value. If they're equal, it gives
up.

When the unsold value is above 0, each attempt's value of trying again is labelled `Value if
unsold`, and the whole plan has the row `Expected unsold value`. That's the unsold value times the
plan's chance of no sale. The plan's net value is its proceeds, less its cost of waiting, plus that
row. Proceeds count only what a mill pays.

**If no mill can bring the unsold value,** any sale would be a loss. The recommended minimum is then
the unsold value itself, and the report shows no chance of a sale. With `-k` that can also happen at
a later attempt, once the failures have ruled out the higher valuations.

## Mills that keep their valuations

A mill that has cruised a stand doesn't value it afresh each season, so a failed sale is bad news
about the next. If the mills above keep their valuations, the plan above clears 47,684.12, and not
49,425.24. With `-k` the report says so in its first line, and recommends 52,000, 46,000 and 40,000,
which clear 48,226.51:

    tmp/main examples/mills.csv -w 6000 -k
    tmp/main examples/mills.csv -w 6000 -k -m 52000/52000/40000

The model has these limits:
- Each mill's valuation is drawn once, before the first attempt, and never changes.
- Its attendance is still drawn afresh each season, whatever its valuation and whether it came
  before.
- It still bids its valuation, so it never holds back for a lower minimum next season.
- You learn only that an attempt failed, and not who came.

Every figure in an attempt's section is given that all earlier attempts failed at the minimums
shown, even after the plan gives up. So the value of trying again depends on this attempt's minimum.
If an attempt is sure to sell, its failure teaches nothing, and the next has the same odds.

Each recommended minimum is the best of the valuations that some mill can still bring, or the
unsold value if none reaches that. Among equals it's the lowest that isn't below its own value of
trying again, or the highest should they all be below it.

**With `-k`, a recommended minimum can be below its value of trying again.** That happens only when
every minimum that does best is below its own, and the report gives no warning. A failure at a
higher minimum is worse news, so raising the minimum can lower the value of trying again, and the
plan then clears less. It's rare, and has been seen for five or six like mills that come always or
nearly always, with many valuations bunched at the low end. One such sale is best begun at 40,000,
though trying again is worth 40,293.77.

**Size.** Count the different valuations that some mill can really bring. If that count to the power
of the number of attempts is above 1,000,000, `-k` exits with 2, and says how many attempts would
fit. That limit doesn't apply with `--minimum`.

**Time.** Six mills with five valuations each take under a second over four attempts. The slowest
searches are at the limit, with few attempts and mills that all have the same valuations. The limit
doesn't count the mills or the digits in their chances, and more of either takes longer:

| Mills | Valuations of each | Attempts | Seconds | Memory |
|-|-|-|-|-|
| 5 | 1,000 | 2 | 1 | 0.25 GB |
| 20 | 100 | 3 | 3 | 0.5 GB |
| 20 | 1,000 | 2 | 6 | 1 GB |
| 20, with chances of 15 digits | 1,000 | 2 | 16 | 1.3 GB |
| 50 | 1,000 | 2 | 20 | 2.4 GB |

Hundreds of attempts are slow too, even with `--minimum`, since the fractions get so long. Twenty
mills with one valuation take 45 seconds over a thousand attempts, and print 64 MB.

## What's proved and what's tested

The proofs cover any mills, any waiting cost, any unsold value and every number of attempts that's
allowed. They say that an answer is right, and not that one always comes, since a large enough sale
runs out of memory. They rely on the claims of Stet's own libraries, such as those for big numbers.

**Proved of the table**
- A chance or an attendance is read as exactly the number that was written, and is refused only if
  it's above 1 or isn't in one of the three forms (src/ratio.stet).
- A valuation with an exponent is never accepted.
- Once its four cells are found, a row is accepted exactly if it has a name, a valuation, a chance
  and an attendance. After a mill's first row, the attendance has to be empty or the same.
- A row that's accepted adds its valuation and chance to its own mill, and changes no other. A
  mill's attendance is the one on its first row, and on any later row that gives one.
- Once the rows are gathered, the table is accepted exactly if it has a mill, and each mill's
  chances total 1.
- A mill stays away as often as its attendance says. Its chance of bidding a valuation is its
  attendance times the chance listed for that valuation.

**Proved of each attempt, without `-k`**
- The winning chances, chance of no sale and expected proceeds are exactly what holding the auction
  for every combination of bids would give. src/rules.stet states the auction's rules.
- In that auction a lot never sells below its minimum or above the winner's valuation, and tied
  mills get equal shares that add up to one win.
- All winning chances plus no sale total exactly one.
- No minimum, to the cent, has a higher net value than the recommended one. The net value and the
  value of trying again are as described above.
- The recommended minimum is never below the exact value of trying again or the unsold value, so the
  lot never sells for less than either.
- The recommended minimum is a valuation that some mill has a chance of bringing, or the unsold
  value if no mill can bring that much. Every lower valuation would do worse, or is below the value
  of trying again.
- A lower valuation that does equally well has the same chances and proceeds, so passing it over
  changes only the minimum.

**Proved of the whole plan, without `-k`**
- Each mill's chance, the chance of no sale, the proceeds and the cost of waiting are exactly what
  comes of holding the attempts in turn, until the lot sells or the plan ends (src/series.stet).
- The chances total exactly one, and the net value is the proceeds, less the cost of waiting, plus
  the unsold value times the chance of no sale.
- The recommended plan's net value is at most the greater of the top valuation and the unsold value.
- No other list of minimums within the attempts allowed has a higher net value than the recommended
  plan, even one that gives up sooner or later.

**Proved with `-k`**
- The attendance and the chances of each valuation that the plan starts from are the table's.
- Each attempt's winning chances, chance of no sale and proceeds are exactly what comes of drawing
  the valuations once, given that the earlier attempts failed (src/drawn_once.stet). An earlier
  attempt that was sure to sell is left out. The net value and the value of trying again are as
  described above.
- The whole plan's figures are exactly what comes of drawing the valuations once and holding the
  attempts in turn. Its net value is the proceeds, less the cost of waiting, plus the unsold value
  times the chance of no sale.
- The recommended plan's net value is never below the unsold value.
- All winning chances plus no sale total exactly one, for each attempt and for the whole plan.
- No other list of minimums, to the cent and within the attempts allowed, has a higher net value
  than the recommended plan, even one that gives up sooner or later.
- Once the valuations are counted, the number of attempts that fit the size limit is right.

**Proved of your own minimums, with or without `-k`**
- Each attempt asks its price as given, or the last one if there are too few, and its figures and
  the whole plan's are exact as above.
- Giving the recommended minimums back gives every attempt the same figures.

**Proved of the report's figures**
- In a section, each figure is beside the right label or mill's name. `Value if unsold` and
  `Expected unsold value` appear exactly when the unsold value is above 0.
- An attempt's title has its number and its minimum. It ends with ", if the lot is offered again
  anyway" exactly when the plan gave up at some earlier attempt.
- The text after "exactly" has the figure's exact value.
- The rounded text is the nearest cent or hundredth of a percent, with a half rounded up. The
  exceptions are <0.01% and >99.99%, for a chance that would wrongly look impossible or certain.

**Checked on every call.** Reducing a fraction, and putting a mill's chances over one denominator,
use a greatest common divisor from a library that doesn't prove it. Each division by it is checked
for a remainder, which would stop the program. The proofs that those steps keep a value rest on that.

**Only tested**
- Splitting the table into rows, refusing a cell that may hide one, finding each column, passing on
  every row that isn't empty, matching mills' names, and the rest of reading amounts of money.
- Reading the options and passing them on, refusing an exponent in one, the error messages and the
  exit codes.
- With `-k`, that a recommended minimum isn't below the unsold value. That's tried on small sales,
  and only proved without `-k`.
- With `-k`, that each recommended minimum is a valuation that some mill can still bring, or else
  the unsold value.
- With `-k`, the choice among equally good minimums, and the best minimum for an attempt that the
  plan never reaches.
- Counting the valuations for the limit on `-k`, and refusing a search that's too large.
- How long `-k` takes. test/search.sh times twenty mills at the limit, and slow/limit.sh, which is
  run by hand, does so for each number of attempts.
- Reading a list of prices, and that giving the minimums back prints the same report to the letter.
- That a printed fraction is in its lowest terms.
- Putting the report together. That includes the schedule at the top, with each minimum and whether
  to offer the lot again, which section goes under each title, the opening line for `-k`, and the
  layout.

Two tests run the whole command on generated tables and options, with and without `-k` and `-u`, and
compare every line of the report with a plain model's, which tries every combination of bids. One of
them is aimed at equally good minimums. Two more try other lists of minimums for small sales.
