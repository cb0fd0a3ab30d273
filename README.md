# Lowest Price for the Timber

`timber` picks the minimum price for each attempt to auction a lot of standing timber, and prints the
exact sale odds, the expected proceeds and each mill's chance of winning. The highest valuation wins,
and pays the second highest or the minimum, whichever is greater. An unsold lot can be offered again
next season, at a cost.

## Running it

    stet build
    tmp/main examples/mills.csv --waiting-cost 6000

The mills are in a CSV table, from a file or standard input, with a row for each possible valuation:

    mill,attendance,valuation,chance
    Alder Creek,90%,40000,50%
    Alder Creek,,52000,30%
    Alder Creek,,60000,20%
    Birch Brothers,2/3,46000,1/2
    Birch Brothers,,52000,1/2
    Cedar Veneer,0.25,52000,0.6
    Cedar Veneer,,75000,0.4

`attendance` is the chance that the mill turns up, and is only needed on its first row. `chance` is
the chance of that valuation if it does, and a mill's chances have to total exactly 1. Write either
as `0.75`, `75%` or `3/4`. Amounts have up to two decimal places, and no commas.

| Option | Meaning |
|-|-|
| `-w`, `--waiting-cost AMOUNT` | What it costs to wait another season. It's required. |
| `-n`, `--attempts N` | The most times that the lot can be offered. The default is 3. |
| `-m`, `--minimum AMOUNT` | Use this minimum at every attempt, to compare it with the best. |

The report begins like this, and goes on with a section for each attempt:

    Attempt    Minimum  If unsold
          1  52,000.00  offer it again next season
          2  52,000.00  offer it again next season
          3  40,000.00  no attempts are left

    The whole plan
      Sale                         99.81%  exactly 63879/64000
        to Alder Creek             47.95%  exactly 613809/1280000
        to Birch Brothers          26.63%  exactly 426147/1600000
        to Cedar Veneer            25.22%  exactly 1614267/6400000
      No sale                       0.19%  exactly 121/64000
      Expected proceeds         51,528.99  exactly 5152899/100
      Expected cost of waiting   2,103.75  exactly 8415/4
      Expected net value        49,425.24  exactly 1235631/25

An attempt's section supposes that the attempt is held. Its *value of trying again* is the next
attempt's net value less the cost of waiting, or 0 if the plan ends there. Its *net value* is its
proceeds, plus the value of trying again times the chance of no sale. The exact chances total one,
though the rounded ones may not. [NOTES.md](NOTES.md) has the model's assumptions.

It exits with 1 for a mistake in the table, 2 for a wrong option or a file that can't be read, and 3
if the output can't be written. Fifty mills with 100 valuations each take under two seconds. The
fractions get longer with each attempt, so a thousand attempts print tens of megabytes.

## What's proved and what's tested

These are proved for any mills, once their chances have been read and turned into whole-number
weights:

- Each attempt's winning chances, chance of no sale and expected proceeds are exactly what holding
  the auction for every combination of bids would give. src/rules.stet states the auction's rules.
- In that auction a lot never sells below its minimum or above the winner's valuation, and tied mills
  get equal shares that add up to one win.
- All winning chances plus no sale total exactly one, for each attempt and for the whole plan.
- No minimum, to the cent, has a higher net value at an attempt than the recommended one. The net
  value and the value of trying again are as described above.

These are only tested: reading the table and the options, turning chances into weights, the whole
plan's figures apart from that total, which of several equally good minimums is chosen, and reducing,
rounding and printing the numbers. Tests also compare small sales with a plain model, which tries
every combination of bids and every list of minimums.
