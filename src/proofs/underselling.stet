// Why a best minimum never sells the lot for less than trying again is worth: raising it to that
// value would lose nothing in any draw, and would gain in that one.
part of plan

// What one draw brings, over the denominator of `if_unsold`.
spec fn takings(bids: [Int], minimum: Int, if_unsold: Fraction) -> Int {
  if rules.is_sold(bids, minimum) {
    rules.price(bids, minimum) * if_unsold.denominator.value()
  } else {
    if_unsold.numerator.value()
  }
}

proof fn worth_by_draws(mills: [Mill], minimum: Int, if_unsold: Fraction) {
  spec parts = rules.parts(mills.size)
  claim worth_at(mills, minimum, if_unsold)
    == draws.total(mills, bids => parts * takings(bids, minimum, if_unsold))

  scale = if_unsold.denominator.value()
  draws.linear(
    mills,
    bids => scale * (parts * rules.price(bids, minimum)),
    _ => 0,
    scale,
    bids => parts * rules.price(bids, minimum),
  )
  draws.linear(
    mills,
    bids => parts * takings(bids, minimum, if_unsold),
    bids => scale * (parts * rules.price(bids, minimum)),
    if_unsold.numerator.value(),
    bids => if rules.is_sold(bids, minimum) { 0 } else { parts },
  )
}

// The value of trying again, rounded up to a cent.
spec fn is_least_above(cents: Int, if_unsold: Fraction) -> Bool {
  is_at_most(if_unsold, cents) and not is_at_most(if_unsold, cents - 1)
}

proof fn does_not_undersell(mills: [Mill], attempt: Attempt, top: Cents) {
  require attempt.is_unbeaten(mills), is_at_most(attempt.if_unsold, top)
  claim attempt.never_undersells(mills)

  minimum = attempt.offer.minimum
  if_unsold = attempt.if_unsold
  if not is_at_most(if_unsold, minimum) {
    parts = rules.parts(mills.size)
    raised = (if_unsold.numerator.value() - 1) / if_unsold.denominator.value() + 1
    prove is_least_above(raised, if_unsold) and minimum < raised <= top
    prove every draw in draws.all(mills) {
      takings(draw.bids, minimum, if_unsold) <= takings(draw.bids, raised, if_unsold)
        and if_unsold.numerator.value() <= takings(draw.bids, raised, if_unsold)
    }

    worth_by_draws(mills, minimum, if_unsold)
    worth_by_draws(mills, raised, if_unsold)
    draws.equal_throughout(
      mills,
      bids => parts * takings(bids, minimum, if_unsold),
      bids => parts * takings(bids, raised, if_unsold),
    )
  }
}

proof fn none_undersells(mills: [Mill], attempts: [Attempt], cost: Cents, top: Cents) {
  require counts_trying_again(attempts, cost), expected.has_no_bid_above(mills, top)
  require every attempt in attempts { attempt.is_unbeaten(mills) }
  claim every at in 0..attempts.size { attempts[at].never_undersells(mills) } by {
    waiting_is_below_top(mills, attempts, cost, top, at)
    does_not_undersell(mills, attempts[at], top)
  }
}
