# Notes

## Open questions about the spec
- Is a name that has only soft hyphens or marks of direction (U+00AD, U+200E, U+200F) a name?
  They're only said to be ignored when names are compared, so it's accepted, and all such names are
  one mill's. A name of nothing but spaces and zero-width characters is refused.

## Rules that must always hold
1. A lot never sells below its minimum, or above the winner's valuation.
2. The highest valuation wins, and pays the second highest or the minimum, whichever is greater.
3. Tied mills share the win equally.
4. All winning chances plus no sale total exactly one.
5. No other minimum would do better than the recommended one, counting the value of trying again.
6. Nothing is rounded until it's printed, and then it's to the nearest.
7. A mill's odds are the attendance and the chances that the officer wrote.
8. The whole plan's net value is its proceeds, less its cost of waiting, plus the unsold value times
   its chance of no sale.
9. Without `-k`, a recommended minimum is never below that attempt's value of trying again, so the
   lot never sells for less than that, whoever turns up. With `-k`, it's below its own value of
   trying again only if every equally good minimum is.
10. Without `-k`, passing over an equally good minimum for being below that value changes no chance,
    expected amount or choice to try again.
11. With `-k`, every figure is exactly what comes of drawing the valuations once and holding the
    attempts in turn.
12. No other list of minimums within the attempts allowed has a higher net value than the
    recommended plan, even one that gives up sooner or later, with or without `-k`.
13. Giving the recommended minimums back through `--minimum` prints the same report, with or without
    `-k`.
14. Proceeds count only what a mill pays. The unsold value counts exactly once, and only where the
    plan ends without a sale.
15. No row of the table is lost inside a cell.
16. Names are one mill's if they differ only in case, in surrounding spaces, in the unseen
    characters that README.md lists, or in the kind or length of a run of white space.
17. An attempt's title ends with ", if the lot is offered again anyway" exactly when the plan gave
    up at some earlier attempt.

## Other rules
- A valuation that equals the minimum buys the lot.
- The recommended minimum is a valuation that some mill can really bring, or the unsold value if no
  mill can bring that much. Without `-k`, if several do equally well, it's the lowest of them that
  isn't below the exact value of trying again. One that equals that value will do, with `-k` too.
- With `-k`, only the valuations that some mill can still bring count, given the failures so far. Of
  those that do equally well, it's the lowest that isn't below its own value of trying again, or the
  highest should they all be below it.
- A minimum that's below its value if unsold gets no warning.
- A price given by `--minimum` is used as given, however low, and a list needn't fall. Its last price
  is repeated for the attempts that are left. More prices than attempts is a wrong option, which is
  reported before the table is read.
- There are three attempts by default, and at most 1000.
- If the plan ends without a sale, by giving up or by running out of attempts, the lot is worth its
  unsold value. That's the same in every season, and 0 by default.
- An unsold lot needn't be offered again, and giving up is free. So the plan waits only if the next
  attempt's net value, less the cost of waiting, is above the unsold value. If they're equal, it
  gives up. The value of trying again is the greater of the two, and at the last attempt it's the
  unsold value.
- When the unsold value is above 0, the value of trying again is labelled `Value if unsold`, and the
  whole plan has the row `Expected unsold value`, even if that comes to 0.
- Each mill's attendance and valuation are drawn afresh each season, independently of the other
  mills', and it bids its valuation. With `-k`, its valuation is drawn only once.
- With `-k`, an attempt's figures are given that all earlier attempts failed, even after the plan
  gives up. The officer doesn't learn who came, and an attempt that's sure to sell teaches nothing.
- With `-k` and no `--minimum`, the number of different valuations that some mill can bring, to the
  power of the number of attempts, may be at most 1,000,000. That goes for a single attempt too,
  and valuations below the unsold value are counted.
- A plan that gives up still shows the later attempts, in case the lot is offered again anyway.
  They don't count toward the whole plan's figures. The schedule at the top says what to do if each
  of them fails, which may be to offer the lot again.
- If a mill lists a valuation twice, the chances add up. A later row that gives its attendance has
  to agree.
- The table's columns may be in any order, but each of the four is named just once. Other columns
  are ignored, and so are empty rows and rows that only fill other columns. The header is the first
  line that has more than spaces and commas, and every later such line needs as many cells.
- A lone carriage return counts as a line break in a cell that may hide a row. Such a cell is
  reported before any other mistake in its row.
- A table needn't end with a line break.
- An amount with an exponent, by `e` or `E`, is refused even if it's exact. In a valuation that's a
  mistake in the table, and in `--waiting-cost`, `--unsold-value` or `--minimum` it's a wrong
  option. A chance may not have one either.
- If an option is given twice, the last one counts. An earlier amount isn't read, so it isn't
  refused.
- A half is rounded up in print. A chance that's possible but would round to 0.00% is shown as
  <0.01%, and one that's uncertain but would round to 100.00% as >99.99%.
