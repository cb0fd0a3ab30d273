// Why the best of the valuations is the best of all minimums.
part of plan

spec fn Attempt.is_best_of(self, offers: [Offer]) -> Bool {
  @adds_up() and is_best_offer(@offer, offers, @if_unsold)
}

spec fn is_best_offer(offer: Offer, offers: [Offer], if_unsold: Fraction) -> Bool {
  offers.has(offer)
    and (every other in offers { worth_of(other, if_unsold) <= worth_of(offer, if_unsold) })
    and every other in offers {
      if wins_tie(other.takings.minimum, offer.takings.minimum, if_unsold) {
        worth_of(other, if_unsold) < worth_of(offer, if_unsold)
      }
    }
}

// Whether this minimum would be chosen over the other, if the two did equally well.
spec fn wins_tie(minimum: Int, other: Int, if_unsold: Fraction) -> Bool {
  if is_at_most(if_unsold, other) {
    minimum < other and is_at_most(if_unsold, minimum)
  } else {
    minimum > other
  }
}

proof fn valuations_are_enough(mills: [Mill], offers: [Offer], attempts: [Attempt], terms: Terms) {
  require auction.are_enough(auction.minimums_of(offers), mills, terms.unsold_value)
  require every offer in offers { offer.is_exact(mills) }
  require counts_trying_again(attempts, terms)
  require every attempt in attempts { attempt.is_best_of(offers) and attempt.is_exact(mills) }
  claim every at in 0..attempts.size {
    every other: Cents {
      worth_at(mills, other, attempts[at].if_unsold) <= attempts[at].worth.numerator.value()
    }
  } by {
    waiting_is_below_top(mills, attempts, terms, offers[0].takings.minimum, at)
    can_give_up(attempts, terms)
    no_better_minimum(mills, offers, terms.unsold_value, attempts[at], other)
  }
}

proof fn no_better_minimum(
  mills: [Mill],
  offers: [Offer],
  unsold_value: Cents,
  attempt: Attempt,
  other: Cents,
) {
  require auction.are_enough(auction.minimums_of(offers), mills, unsold_value)
  require every offer in offers { offer.is_exact(mills) }
  require attempt.is_best_of(offers)
  require is_at_least(attempt.if_unsold, unsold_value),
    is_at_most(attempt.if_unsold, offers[0].takings.minimum)
  claim worth_at(mills, other, attempt.if_unsold) <= attempt.worth.numerator.value()

  if expected.has_no_bid_above(mills, unsold_value - 1) {
    selling_is_no_better(mills, unsold_value, other, attempt.if_unsold)
  } else if other > offers[0].takings.minimum {
    holding_back_is_no_better(mills, offers[0].takings.minimum, other, attempt.if_unsold)
  } else {
    next_valuation_is_no_worse(mills, offers, other, attempt.if_unsold)
  }
}

proof fn next_valuation_is_no_worse(
  mills: [Mill],
  offers: [Offer],
  minimum: Cents,
  if_unsold: Fraction,
) {
  require auction.has_bids_above(auction.minimums_of(offers), mills, mill.no_bid)
  require every offer in offers { offer.is_exact(mills) }
  require offers.size > 0, minimum <= offers[0].takings.minimum
  decreases offers[0].takings.minimum - minimum
  claim any offer in offers {
    offer.takings.minimum >= minimum
      and worth_at(mills, minimum, if_unsold) <= worth_of(offer, if_unsold)
  }

  if not any offer in offers { offer.takings.minimum == minimum } {
    next_valuation_is_no_worse(mills, offers, minimum + 1, if_unsold)
    expected.raising_loses_nothing(mills, minimum)
  }
}

proof fn holding_back_is_no_better(mills: [Mill], top: Cents, other: Int, if_unsold: Fraction) {
  require expected.has_no_bid_above(mills, top), other > top, is_at_most(if_unsold, top)
  claim worth_at(mills, other, if_unsold) <= worth_at(mills, top, if_unsold)

  expected.proceeds_are_in_range(mills, top, top)
  expected.proceeds_are_in_range(mills, other, top)
  sold = expected.whole(mills) - expected.unsold(mills, top)
  prove sold * if_unsold.numerator.value() <= sold * (top * if_unsold.denominator.value())
}

proof fn selling_is_no_better(mills: [Mill], floor: Cents, other: Cents, if_unsold: Fraction) {
  require expected.has_no_bid_above(mills, floor - 1), is_at_least(if_unsold, floor)
  claim worth_at(mills, other, if_unsold) <= worth_at(mills, floor, if_unsold)

  expected.proceeds_are_in_range(mills, floor, floor - 1)
  expected.proceeds_are_in_range(mills, other, floor)

  // The lot never sells at the floor.
  prove expected.unsold(mills, floor) == expected.whole(mills)
    and expected.proceeds(mills, floor) == 0
  sold = expected.whole(mills) - expected.unsold(mills, other)
  prove sold * (floor * if_unsold.denominator.value()) <= sold * if_unsold.numerator.value()
}

// Trying again is never worth more than the top valuation, or the unsold value if that's higher.
proof fn waiting_is_below_top(
  mills: [Mill],
  attempts: [Attempt],
  terms: Terms,
  top: Cents,
  at: Int,
) {
  require 0 <= at < attempts.size, expected.has_no_bid_above(mills, top), terms.unsold_value <= top
  require counts_trying_again(attempts, terms),
    every attempt in attempts { attempt.is_exact(mills) }
  decreases attempts.size - at
  claim is_at_most(attempts[at].if_unsold, top)

  if at + 1 < attempts.size {
    waiting_is_below_top(mills, attempts, terms, top, at + 1)
    worth_is_below_top(mills, attempts[at + 1], top)
    waiting_adds_nothing(attempts[at].if_unsold, attempts[at + 1].worth, terms, top)
  }
}

proof fn worth_is_below_top(mills: [Mill], attempt: Attempt, top: Cents) {
  require expected.has_no_bid_above(mills, top), attempt.is_exact(mills)
  require is_at_most(attempt.if_unsold, top)
  claim is_at_most(attempt.worth, top)

  expected.proceeds_are_in_range(mills, attempt.minimum(), top)
}

proof fn waiting_adds_nothing(if_unsold: Fraction, worth: Fraction, terms: Terms, top: Cents) {
  require follows_from(if_unsold, worth, terms), is_at_most(worth, top), terms.unsold_value <= top
  claim is_at_most(if_unsold, top)

  prove if_unsold.numerator.value() * worth.denominator.value()
    <= top * worth.denominator.value() * if_unsold.denominator.value()
}

proof fn counts_the_lot_once(mills: [Mill], attempts: [Attempt], terms: Terms) {
  require counts_trying_again(attempts, terms),
    every attempt in attempts { attempt.is_exact(mills) }
  claim every top: Cents {
    if expected.has_no_bid_above(mills, top) and terms.unsold_value <= top {
      is_at_most(attempts[0].worth, top)
    }
  } by {
    if expected.has_no_bid_above(mills, top) and terms.unsold_value <= top {
      waiting_is_below_top(mills, attempts, terms, top, 0)
      worth_is_below_top(mills, attempts[0], top)
    }
  }
}
