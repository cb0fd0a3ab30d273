// Why passing over an equally good minimum changes no figure. One that's below the value of trying
// again can only be best if it never sets the price, since a second bid always reaches that value.
// No bid lies between that value and the recommended minimum, so every draw ends the same way.
part of plan

// Whenever the lot sells at this minimum, two mills have bid at least `floor`.
spec fn sells_only_from(mills: [Mill], minimum: Int, floor: Int) -> Bool {
  every draw in draws.all(mills) {
    if rules.is_sold(draw.bids, minimum) { rules.second_highest(draw.bids) >= floor }
  }
}

spec fn Attempt.is_lowest_allowed(self, mills: [Mill]) -> Bool {
  is_at_most(@if_unsold, @minimum()) and every lower in 0..@minimum() {
    if mill.is_valuation(mills, lower) and is_at_most(@if_unsold, lower) {
      worth_at(mills, lower, @if_unsold) < @worth.numerator.value()
    }
  }
}

proof fn lowest_are_chosen(
  mills: [Mill],
  offers: [Offer],
  unsold_value: Cents,
  attempts: [Attempt],
) {
  require auction.are_enough(auction.minimums_of(offers), mills, unsold_value)
  require every offer in offers { offer.is_exact(mills) }
  require every attempt in attempts {
    attempt.is_best_of(offers)
      and is_at_most(attempt.if_unsold, attempt.minimum())
      and is_at_least(attempt.if_unsold, unsold_value)
  }

  claim every attempt in attempts { attempt.is_lowest_allowed(mills) } by {
    lowest_is_chosen(mills, offers, unsold_value, attempt)
  }
}

proof fn lowest_is_chosen(mills: [Mill], offers: [Offer], unsold_value: Cents, attempt: Attempt) {
  require auction.are_enough(auction.minimums_of(offers), mills, unsold_value)
  require every offer in offers { offer.is_exact(mills) }
  require attempt.is_best_of(offers)
  require is_at_most(attempt.if_unsold, attempt.minimum()),
    is_at_least(attempt.if_unsold, unsold_value)
  claim attempt.is_lowest_allowed(mills)

  prove every lower in 0..attempt.minimum() {
    if is_at_most(attempt.if_unsold, lower) { lower >= unsold_value }
  }
}

proof fn draws_end_alike(mills: [Mill], minimum: Int, floor: Int) {
  require minimum <= floor, sells_only_from(mills, minimum, floor)
  claim have_same_figures(mills, minimum, floor)

  parts = rules.parts(mills.size)
  draws.same(
    mills,
    bids => if rules.is_sold(bids, minimum) { 0 } else { parts },
    bids => if rules.is_sold(bids, floor) { 0 } else { parts },
  )
  draws.same(
    mills,
    bids => parts * rules.price(bids, minimum),
    bids => parts * rules.price(bids, floor),
  )
  prove every index in 0..mills.size {
    expected.wins(mills, minimum, index) == expected.wins(mills, floor, index)
  } by {
    draws.same(
      mills,
      bids => rules.share(bids, minimum, bids.get(index) else mill.no_bid),
      bids => rules.share(bids, floor, bids.get(index) else mill.no_bid),
    )
  }
}

proof fn floor_rises(mills: [Mill], attempt: Attempt, lower: Cents, floor: Int) {
  require attempt.is_lowest_allowed(mills)
  require worth_at(mills, lower, attempt.if_unsold) == attempt.worth.numerator.value()
  require lower <= floor <= attempt.minimum(), is_at_most(attempt.if_unsold, floor)
  require sells_only_from(mills, lower, floor)
  decreases attempt.minimum() - floor
  claim have_same_figures(mills, lower, attempt.minimum())

  draws_end_alike(mills, lower, floor)
  if floor < attempt.minimum() {
    // The floor does as well as the recommended minimum, so as a valuation it would have won.
    prove not mill.is_valuation(mills, floor)
    expected.draws_keep_gap(mills, floor - 1, floor + 1)
    floor_rises(mills, attempt, lower, floor + 1)
  }
}

proof fn tie_has_same_figures(mills: [Mill], attempt: Attempt, lower: Cents) {
  require attempt.is_unbeaten(mills), attempt.is_lowest_allowed(mills)
  require lower < attempt.minimum(), mill.is_valuation(mills, lower)
  require worth_at(mills, lower, attempt.if_unsold) == attempt.worth.numerator.value()
  claim have_same_figures(mills, lower, attempt.minimum())

  if_unsold = attempt.if_unsold
  raised = (if_unsold.numerator.value() - 1) / if_unsold.denominator.value() + 1

  // This is the value of trying again, rounded up to a cent.
  prove is_least_above(raised, if_unsold)
  raising_is_no_worse(mills, lower, raised, if_unsold)
  floor_rises(mills, attempt, lower, raised)
}

proof fn passing_over_changes_nothing(mills: [Mill], attempts: [Attempt]) {
  require every attempt in attempts {
    attempt.is_unbeaten(mills) and attempt.is_lowest_allowed(mills)
  }

  claim every attempt in attempts {
    every lower in 0..attempt.minimum() {
      if mill.is_valuation(mills, lower)
          and worth_at(mills, lower, attempt.if_unsold) == attempt.worth.numerator.value() {
        have_same_figures(mills, lower, attempt.minimum())
      }
    }
  } by {
    if mill.is_valuation(mills, lower)
        and worth_at(mills, lower, attempt.if_unsold) == attempt.worth.numerator.value() {
      tie_has_same_figures(mills, attempt, lower)
    }
  }
}
