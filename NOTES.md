# Notes

## Rules that must always hold
1. A lot never sells below its minimum, or above the winner's valuation.
2. The highest valuation wins, and pays the second highest or the minimum, whichever is greater.
   Tied mills share the win equally.
3. All winning chances plus no sale total exactly one.
4. No other minimum, and no other list of minimums within the attempts allowed, has a higher net
   value than the recommended one, even a list that gives up sooner or later. That counts the value
   of trying again, and holds with or without `-k`.
5. Nothing is rounded until it's printed, and then it's to the nearest.
6. A mill's odds are the attendance and the chances that the officer wrote.
7. The whole plan's net value is its proceeds, less its cost of waiting, plus the unsold value times
   its chance of no sale. Proceeds count only what a mill pays, so the unsold value counts exactly
   once, and only where the plan ends without a sale.
8. Without `-k`, a recommended minimum is never below that attempt's value of trying again, so the
   lot never sells for less than that, whoever turns up. Passing over an equally good minimum for
   that reason changes no other figure or choice. With `-k`, a recommended minimum is below its own
   value of trying again only if every equally good minimum is.
9. With `-k`, every figure is exactly what comes of drawing the valuations once and holding the
   attempts in turn.
10. Giving the recommended minimums back through `--minimum` prints the same report, with or without
    `-k`.
11. No row of the table is lost inside a cell.
12. Names are one mill's if they differ only in case, in surrounding spaces, in the kind or length
    of a run of white space, or in the unseen characters U+00AD, U+200B to U+200F, U+2060 and
    U+FEFF. Those characters are left out before the white space is compared.
13. An attempt's title ends with ", if the lot is offered again anyway" exactly when the plan gave
    up at some earlier attempt.

## Other rules

**The plan**
- A valuation that equals the minimum buys the lot.
- Each mill's attendance and valuation are drawn independently of the other mills'.
- Of the valuations that do equally well, the recommended minimum is the lowest that isn't below its
  own exact value of trying again, or the highest should they all be below it. With `-k`, only the
  valuations that some mill can still bring count, given the failures so far.
- With `-k`, the failure of an attempt that's sure to sell teaches nothing, so the next attempt has
  the same odds.

**The table**
- The columns may be in any order, but each of the four is named just once. Other columns are
  ignored, and so are empty rows and rows that only fill other columns. The header is the first line
  that has more than spaces and commas, and every later such line needs as many cells.
- If a mill lists a valuation twice, the chances add up. A later row that gives its attendance has
  to agree.
- The report shows a mill's name as its first row spells it.
- A name of nothing but spaces and zero-width characters is refused. One of only U+00AD, U+200E or
  U+200F is accepted, and all such names are one mill's.
- A lone carriage return counts as a line break in a cell that may hide a row. Such a cell is
  reported before any other mistake in its row, at the line where the row begins.
- A chance may not have an exponent.

**The options**
- More prices for `--minimum` than attempts is reported before the table is read.
- If an option is given twice, the last one counts. An earlier amount isn't read, so it isn't
  refused.

**The report**
- After the plan gives up, the schedule at the top still says what to do if each later attempt
  fails, which may be to offer the lot again.
- When the unsold value is above 0, the whole plan has the row `Expected unsold value` even if that
  comes to 0.
