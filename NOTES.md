# Notes

## Open questions about the spec
- **Should the higher of two equally good minimums be chosen?** Here it's the lower. With two mills
  that always come and pay 50,000, and one that may bring 10,000, the minimum is 10,000, even though
  trying again is worth 44,000 at a waiting cost of 6,000. That loses nothing if the table is right,
  but if the two stayed away after all, the lot could go for 10,000. The higher would be 50,000.
- **How many attempts are there?** The spec doesn't say. The officer chooses, and the default is 3.
  More than 1000 are refused, since tens of thousands would use up the machine's memory. A lot
  that's unsold after the last one is counted as worth nothing.
- **Must an unsold lot be offered again?** The spec says that it *can* be, so the plan waits only if
  the next attempt is worth more than the waiting costs, and giving up is free. If the cost is paid
  either way, a plan that gives up should have had lower minimums.
- **Do mills remember, or hold back?** Here each mill's attendance and valuation are drawn afresh
  each season, independently of the others, and it bids its valuation. A mill that keeps its
  valuation, or waits for the minimum to fall, would make trying again worth less than is shown.
- **Should an amount with an exponent be refused?** It's read as written, so 1.23E+05 is 123,000. A
  spreadsheet may save 123,456 that way if the cell is shown in scientific form, and refusing
  exponents would catch that.
- **Will a mill ever have thousands of valuations?** The spec gives no size. The answer is still
  exact, but it's slow, as README.md says. Keeping running totals for each mill would speed it up.

## Rules that must always hold
1. A lot never sells below its minimum, or above the winner's valuation.
2. The highest valuation wins, and pays the second highest or the minimum, whichever is greater.
3. Tied mills share the win equally.
4. All winning chances plus no sale total exactly one.
5. No other minimum would do better than the recommended one, counting the value of trying again.
6. Nothing is rounded until it's printed, and then it's to the nearest.
7. A mill's odds are the attendance and the chances that the officer wrote.
8. The whole plan's net value is its proceeds less its cost of waiting.
9. At the recommended minimum, the lot never sells for less than the value of trying again.

## Other rules
- A valuation that equals the minimum buys the lot.
- The recommended minimum is a valuation that some mill can really bring. If several do equally
  well, it's the lowest of them. If no mill can ever turn up, it's 0.
- If trying again would exactly break even, the plan gives up.
- A plan that gives up still shows the later attempts, in case the lot is offered again anyway.
  They don't count toward the whole plan's figures.
- Rows whose mill names differ only in case or in surrounding spaces are one mill's. If a mill lists
  a valuation twice, the chances add up. A later row that gives its attendance has to agree.
- The table's columns may be in any order, but each of the four is named just once. Other columns
  are ignored, and so are empty rows and rows that only fill other columns. The header is the first
  line that has more than spaces and commas, and every later such line needs as many cells.
- An amount may have an exponent, so 1.5e5 is 150000, but it still has at most two digits after the
  point. A chance may not have one.
- If an option is given twice, the last one counts.
- A half is rounded up in print. A chance that's possible but would round to 0.00% is shown as
  <0.01%, and one that's uncertain but would round to 100.00% as >99.99%.
