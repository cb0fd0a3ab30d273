// Why trying each valuation first, with the best plan after it, finds the best of all lists.
part of search

// No list that begins with this minimum clears more than `most`.
spec fn is_covered(now: Beliefs, minimum: Int, terms: Terms, left: Int, most: Int) -> Bool {
  every later: List<Cents> {
    if later.size < left {
      drawn_once.cleared(now, [minimum] + later, terms, left) <= most
    }
  }
}

spec fn is_step(mills: [Mill], now: Beliefs, offer: Offer, next: Beliefs) -> Bool {
  beliefs.are_bidding(mills, now.attendances, now.present)
    and offer.is_exact(mills)
    and (offer.unsold.value() == 0 or next.follows(now, offer.minimum))
}

proof fn cleared_by_first(
  mills: [Mill],
  now: Beliefs,
  offer: Offer,
  next: Beliefs,
  later: [Int],
  terms: Terms,
  left: Int,
) {
  require beliefs.are_bidding(mills, now.attendances, now.present),
    offer.is_exact(mills),
    later.size < left
  require later.size == 0 or is_step(mills, now, offer, next)
  claim drawn_once.cleared(now, [offer.minimum] + later, terms, left)
    == offer.proceeds.value() * drawn_once.seasons(now.attendances, left - 1)
      + if later.size > 0 and offer.unsold.value() > 0 {
        drawn_once.cleared(next, later, terms, left - 1)
          - terms.waiting_cost * drawn_once.whole(next, [], left - 1)
      } else {
        0
      }

  drawn_once.one_attempt(mills, now, [now], [], offer.minimum)
  drawn_once.net_value_by_first(now, [], offer.minimum, later, terms)
  drawn_once.seasons_add(now.attendances, later.size, left - 1 - later.size)
  if offer.unsold.value() == 0 {
    drawn_once.split_whole(now, [], [offer.minimum], 0)
    drawn_once.never_reached(now, [offer.minimum], later, terms.waiting_cost)
  } else if later.size > 0 {
    drawn_once.shifted_net_value(next, now, offer.minimum, later, terms)
    drawn_once.shifted_whole(next, now, offer.minimum, left - 1)
  }
}

// What the plan after a failure adds to the offer's proceeds.
spec fn gain(offer: Offer, later: Best, terms: Terms) -> Int {
  if offer.unsold.value() == 0 { return 0 }
  max(later.worth.numerator.value() - terms.waiting_cost * later.worth.denominator.value(), 0)
}

proof fn best_with_first(
  mills: [Mill],
  now: Beliefs,
  offer: Offer,
  next: Beliefs,
  later: Best,
  terms: Terms,
  left: Int,
) {
  require beliefs.are_bidding(mills, now.attendances, now.present), offer.is_exact(mills), left >= 1
  require if left == 1 {
    later.worth.numerator.value() == 0 and later.minimums.size == 0
  } else {
    is_step(mills, now, offer, next) and later.is_best(next, terms, left - 1)
  }

  spec most = offer.proceeds.value() * drawn_once.seasons(now.attendances, left - 1)
    + gain(offer, later, terms)
  spec held = if gain(offer, later, terms) > 0 { later.held + 1 } else { 1 }
  claim reaches(now, [offer.minimum] + later.minimums, held, terms, left, most)
  claim is_covered(now, offer.minimum, terms, left, most)

  prove every other: List<Cents> {
    if other.size < left {
      drawn_once.cleared(now, [offer.minimum] + other, terms, left) <= most
    }
  } by {
    cleared_by_first(mills, now, offer, next, other, terms, left)
  }

  cleared_by_first(mills, now, offer, next, later.minimums[..held - 1], terms, left)
}

spec fn are_tried(
  mills: [Mill],
  offers: [Offer],
  now: Beliefs,
  terms: Terms,
  left: Int,
  most: Int,
) -> Bool {
  beliefs.are_bidding(mills, now.attendances, now.present)
    and offers.size > 0
    and expected.has_no_bid_above(mills, offers[0].minimum)
    and (every offer in offers { is_covered(now, offer.minimum, terms, left, most) })
    and every bidder in mills {
      every outcome in bidder.outcomes {
        outcome.bid < 0 or any offer in offers { offer.minimum == outcome.bid }
      }
    }
}

proof fn next_valuation_is_no_worse(
  mills: [Mill],
  offers: [Offer],
  now: Beliefs,
  terms: Terms,
  left: Int,
  most: Nat,
  first: Cents,
  later: List<Cents>,
) {
  require are_tried(mills, offers, now, terms, left, most.value()),
    first <= offers[0].minimum,
    later.size < left
  decreases offers[0].minimum - first
  claim drawn_once.cleared(now, [first] + later, terms, left) <= most.value()

  if not any offer in offers { offer.minimum == first } {
    next_valuation_is_no_worse(mills, offers, now, terms, left, most, first + 1, later)
    drawn_once.raising_loses_nothing(mills, now, first, later, terms, left)
  }
}

proof fn no_better_list(
  mills: [Mill],
  offers: [Offer],
  now: Beliefs,
  terms: Terms,
  left: Int,
  most: Nat,
  other: List<Cents>,
) {
  require are_tried(mills, offers, now, terms, left, most.value()), 1 <= other.size <= left
  decreases other.size
  claim drawn_once.cleared(now, other, terms, left) <= most.value()

  later = other[1..]
  if other[0] <= offers[0].minimum {
    next_valuation_is_no_worse(mills, offers, now, terms, left, most, other[0], later)
  } else {
    drawn_once.holding_back_gains_nothing(mills, now, other[0], later, terms, left)
    if later.size > 0 { no_better_list(mills, offers, now, terms, left, most, later) }
  }
}

proof fn valuations_are_enough(
  mills: [Mill],
  offers: [Offer],
  now: Beliefs,
  terms: Terms,
  left: Int,
  most: Nat,
) {
  require are_tried(mills, offers, now, terms, left, most.value())
  require left >= 1, offers[0].is_exact(mills)
  claim drawn_once.whole(now, [], left)
    == offers[0].whole.value() * drawn_once.seasons(now.attendances, left - 1)
  claim every other: List<Cents> {
    if 1 <= other.size <= left { drawn_once.cleared(now, other, terms, left) <= most.value() }
  } by {
    if 1 <= other.size <= left { no_better_list(mills, offers, now, terms, left, most, other) }
  }

  drawn_once.one_attempt(mills, now, [now], [], 0)
  drawn_once.split_whole(now, [], [0], left - 1)
}

proof fn seasons_are_a_power(attendances: [beliefs.Attendance], count: Int) {
  require count >= 0
  claim drawn_once.seasons(attendances, count) == big.power(beliefs.one_season(attendances), count)
}
