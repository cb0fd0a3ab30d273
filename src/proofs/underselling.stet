// Why the recommended minimum is never below the value of trying again: raising it to that value
// would lose nothing in any draw, so a higher valuation would do as well, and would win the tie.
part of plan

// What one draw brings, over the denominator of `if_unsold`.
spec fn worth_in_draw(bids: [Int], minimum: Int, if_unsold: Fraction) -> Int {
  if rules.is_sold(bids, minimum) {
    rules.price(bids, minimum) * if_unsold.denominator.value()
  } else {
    if_unsold.numerator.value()
  }
}

proof fn worth_by_draws(mills: [Mill], minimum: Int, if_unsold: Fraction) {
  spec parts = rules.parts(mills.size)
  claim worth_at(mills, minimum, if_unsold)
    == draws.total(mills, bids => parts * worth_in_draw(bids, minimum, if_unsold))

  scale = if_unsold.denominator.value()
  draws.linear(
    mills,
    bids => scale * (parts * rules.price(bids, minimum)),
    _ => 0,
    scale,
    bids => parts * rules.price(bids, minimum),
  )
  draws.linear(
    mills,
    bids => parts * worth_in_draw(bids, minimum, if_unsold),
    bids => scale * (parts * rules.price(bids, minimum)),
    if_unsold.numerator.value(),
    bids => if rules.is_sold(bids, minimum) { 0 } else { parts },
  )
}

// The value of trying again, rounded up to a cent.
spec fn is_least_above(cents: Int, if_unsold: Fraction) -> Bool {
  is_at_most(if_unsold, cents) and not is_at_most(if_unsold, cents - 1)
}

proof fn raising_is_no_worse(mills: [Mill], minimum: Cents, raised: Int, if_unsold: Fraction) {
  require is_least_above(raised, if_unsold), minimum < raised
  claim worth_at(mills, minimum, if_unsold) <= worth_at(mills, raised, if_unsold)

  // It gains something, unless the second highest bid already reaches the raised minimum.
  claim if worth_at(mills, minimum, if_unsold) == worth_at(mills, raised, if_unsold) {
    sells_only_from(mills, minimum, raised)
  }

  parts = rules.parts(mills.size)
  prove every draw in draws.all(mills) {
    worth_in_draw(draw.bids, minimum, if_unsold) <= worth_in_draw(draw.bids, raised, if_unsold)
      and if_unsold.numerator.value() <= worth_in_draw(draw.bids, raised, if_unsold)
  }

  worth_by_draws(mills, minimum, if_unsold)
  worth_by_draws(mills, raised, if_unsold)
  draws.at_most(
    mills,
    bids => parts * worth_in_draw(bids, minimum, if_unsold),
    bids => parts * worth_in_draw(bids, raised, if_unsold),
  )

  if worth_at(mills, minimum, if_unsold) == worth_at(mills, raised, if_unsold) {
    draws.equal_throughout(
      mills,
      bids => parts * worth_in_draw(bids, minimum, if_unsold),
      bids => parts * worth_in_draw(bids, raised, if_unsold),
    )
  }
}

proof fn is_not_too_low(mills: [Mill], offers: [Offer], unsold_value: Cents, attempt: Attempt) {
  require auction.are_enough(auction.minimums_of(offers), mills, unsold_value)
  require every offer in offers { offer.is_exact(mills) }
  require attempt.is_best_of(offers)
  require is_at_most(attempt.if_unsold, offers[0].takings.minimum)
  claim is_at_most(attempt.if_unsold, attempt.minimum())

  minimum = attempt.minimum()
  if_unsold = attempt.if_unsold
  if not is_at_most(if_unsold, minimum) {
    raised = (if_unsold.numerator.value() - 1) / if_unsold.denominator.value() + 1

    // This is the value of trying again, rounded up to a cent.
    prove is_least_above(raised, if_unsold)
    raising_is_no_worse(mills, minimum, raised, if_unsold)
    next_valuation_is_no_worse(mills, offers, raised, if_unsold)
  }
}

proof fn none_is_too_low(mills: [Mill], offers: [Offer], attempts: [Attempt], terms: Terms) {
  require auction.are_enough(auction.minimums_of(offers), mills, terms.unsold_value)
  require every offer in offers { offer.is_exact(mills) }
  require counts_trying_again(attempts, terms)
  require every attempt in attempts { attempt.is_best_of(offers) and attempt.is_exact(mills) }
  claim every at in 0..attempts.size {
    is_at_most(attempts[at].if_unsold, attempts[at].minimum())
  } by {
    waiting_is_below_top(mills, attempts, terms, offers[0].takings.minimum, at)
    is_not_too_low(mills, offers, terms.unsold_value, attempts[at])
  }
}
