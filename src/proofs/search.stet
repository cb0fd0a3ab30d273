// Why trying each valuation first, with the best plan after it, finds the best of all lists.
part of search

// No list that begins with this minimum clears more than `most`.
spec fn is_covered(now: Beliefs, minimum: Int, terms: Terms, left: Int, most: Int) -> Bool {
  every later: List<Cents> {
    if later.size < left {
      drawn_once.cleared(now, [minimum] + later, terms, left) <= most
    }
  }
}

spec fn is_step(mills: [Mill], now: Beliefs, offer: Takings, next: Beliefs) -> Bool {
  beliefs.are_bidding(mills, now.attendances, now.present)
    and offer.is_exact(mills)
    and (offer.unsold.value() == 0 or next.follows(now, offer.minimum))
}

spec fn giving_up_gain(now: Beliefs, offer: Takings, terms: Terms, left: Int) -> Int {
  offer.unsold.value() * (terms.unsold_value * drawn_once.seasons(now.attendances, left - 1))
}

proof fn cleared_by_first(
  mills: [Mill],
  now: Beliefs,
  offer: Takings,
  next: Beliefs,
  later: [Int],
  terms: Terms,
  left: Int,
) {
  require beliefs.are_bidding(mills, now.attendances, now.present),
    offer.is_exact(mills),
    later.size < left
  require later.size == 0 or is_step(mills, now, offer, next)
  claim drawn_once.cleared(now, [offer.minimum] + later, terms, left)
    == offer.proceeds.value() * drawn_once.seasons(now.attendances, left - 1)
      + if later.size == 0 {
        giving_up_gain(now, offer, terms, left)
      } else if offer.unsold.value() > 0 {
        drawn_once.cleared(next, later, terms, left - 1)
          - terms.waiting_cost * drawn_once.whole(next, [], left - 1)
      } else {
        0
      }

  drawn_once.one_attempt(mills, now, [now], [], offer.minimum)
  drawn_once.net_value_by_first(now, [], offer.minimum, later, terms)
  drawn_once.seasons_add(now.attendances, later.size, left - 1 - later.size)
  if offer.unsold.value() == 0 {
    drawn_once.split_whole(now, [], [offer.minimum], 0)
    drawn_once.never_reached(now, [offer.minimum], later, terms.waiting_cost)
  } else if later.size > 0 {
    drawn_once.shifted_net_value(next, now, offer.minimum, later, terms)
    drawn_once.shifted_whole(next, now, offer.minimum, left - 1)
  }
}

spec fn waiting_gain(later: Best, terms: Terms) -> Int {
  later.worth.numerator.value() - terms.waiting_cost * later.worth.denominator.value()
}

// The offer may fail, and then waiting is worth more than giving up.
spec fn is_followed(offer: Takings, later: Best, terms: Terms) -> Bool {
  offer.unsold.value() > 0
    and waiting_gain(later, terms) > terms.unsold_value * later.worth.denominator.value()
}

proof fn best_with_first(
  mills: [Mill],
  now: Beliefs,
  offer: Takings,
  next: Beliefs,
  later: Best,
  terms: Terms,
  left: Int,
) {
  require beliefs.are_bidding(mills, now.attendances, now.present), offer.is_exact(mills), left >= 1
  require if left == 1 {
    later.worth.numerator.value() == 0 and later.minimums.size == 0
  } else {
    is_step(mills, now, offer, next) and later.is_best(next, terms, left - 1)
  }

  spec waits = is_followed(offer, later, terms)
  spec most = offer.proceeds.value() * drawn_once.seasons(now.attendances, left - 1)
    + if waits { waiting_gain(later, terms) } else { giving_up_gain(now, offer, terms, left) }
  spec held = if waits { later.held + 1 } else { 1 }
  claim reaches(now, [offer.minimum] + later.minimums, held, terms, left, most)
  claim is_covered(now, offer.minimum, terms, left, most)

  if left > 1 and offer.unsold.value() > 0 {
    drawn_once.one_attempt(mills, now, [now], [], offer.minimum)
    drawn_once.shifted_whole(next, now, offer.minimum, left - 1)

    // Giving up and waiting are weighed on the same scale.
    prove giving_up_gain(now, offer, terms, left)
      == terms.unsold_value * later.worth.denominator.value()
  }

  prove every other: List<Cents> {
    if other.size < left {
      drawn_once.cleared(now, [offer.minimum] + other, terms, left) <= most
    }
  } by {
    cleared_by_first(mills, now, offer, next, other, terms, left)
  }

  cleared_by_first(mills, now, offer, next, later.minimums[..held - 1], terms, left)
}

spec fn are_tried(
  mills: [Mill],
  offers: [Takings],
  now: Beliefs,
  terms: Terms,
  left: Int,
  most: Int,
) -> Bool {
  beliefs.are_bidding(mills, now.attendances, now.present)
    and auction.are_enough(offers.map(offer => offer.minimum), mills, terms.unsold_value)
    and every offer in offers {
      offer.is_exact(mills) and is_covered(now, offer.minimum, terms, left, most)
    }
}

// Asking the first minimum and then giving up clears at least the unsold value.
proof fn giving_up_is_covered(
  mills: [Mill],
  offers: [Takings],
  now: Beliefs,
  terms: Terms,
  left: Int,
  most: Int,
) {
  require are_tried(mills, offers, now, terms, left, most), left >= 1
  claim terms.unsold_value * drawn_once.whole(now, [], left) <= most

  top = offers[0]
  span = drawn_once.seasons(now.attendances, left - 1)
  expected.proceeds_are_in_range(mills, top.minimum, top.minimum)
  prove terms.unsold_value * top.whole.value()
    <= top.proceeds.value() + terms.unsold_value * top.unsold.value()
  cleared_by_first(mills, now, top, now, [], terms, left)
  prove drawn_once.cleared(now, [top.minimum] + [], terms, left) <= most
  drawn_once.one_attempt(mills, now, [now], [], 0)
  drawn_once.split_whole(now, [], [0], left - 1)
  prove drawn_once.whole(now, [], left) == top.whole.value() * span
}

proof fn next_valuation_is_no_worse(
  mills: [Mill],
  offers: [Takings],
  now: Beliefs,
  terms: Terms,
  left: Int,
  most: Nat,
  first: Cents,
  later: List<Cents>,
) {
  require are_tried(mills, offers, now, terms, left, most.value()),
    auction.has_bids_above(offers.map(offer => offer.minimum), mills, mill.no_bid),
    first <= offers[0].minimum,
    later.size < left
  decreases offers[0].minimum - first
  claim drawn_once.cleared(now, [first] + later, terms, left) <= most.value()

  if not any offer in offers { offer.minimum == first } {
    next_valuation_is_no_worse(mills, offers, now, terms, left, most, first + 1, later)
    drawn_once.raising_loses_nothing(mills, now, first, later, terms, left)
  }
}

proof fn no_better_list(
  mills: [Mill],
  offers: [Takings],
  now: Beliefs,
  terms: Terms,
  left: Int,
  most: Nat,
  other: List<Cents>,
) {
  require are_tried(mills, offers, now, terms, left, most.value()), 1 <= other.size <= left
  decreases other.size
  claim drawn_once.cleared(now, other, terms, left) <= most.value()

  later = other[1..]
  giving_up_is_covered(mills, offers, now, terms, left, most.value())
  if expected.has_no_bid_above(mills, terms.unsold_value - 1) {
    drawn_once.selling_gains_nothing(mills, now, other, terms, left)
  } else if other[0] <= offers[0].minimum {
    next_valuation_is_no_worse(mills, offers, now, terms, left, most, other[0], later)
  } else {
    drawn_once.holding_back_gains_nothing(mills, now, other[0], later, terms, left)
    if later.size > 0 { no_better_list(mills, offers, now, terms, left, most, later) }
  }
}

proof fn valuations_are_enough(
  mills: [Mill],
  offers: [Takings],
  now: Beliefs,
  terms: Terms,
  left: Int,
  most: Nat,
) {
  require are_tried(mills, offers, now, terms, left, most.value())
  require left >= 1, offers[0].is_exact(mills)
  claim drawn_once.whole(now, [], left)
    == offers[0].whole.value() * drawn_once.seasons(now.attendances, left - 1)
  claim every other: List<Cents> {
    if 1 <= other.size <= left { drawn_once.cleared(now, other, terms, left) <= most.value() }
  } by {
    if 1 <= other.size <= left { no_better_list(mills, offers, now, terms, left, most, other) }
  }

  drawn_once.one_attempt(mills, now, [now], [], 0)
  drawn_once.split_whole(now, [], [0], left - 1)
}

proof fn seasons_are_a_power(attendances: [beliefs.Attendance], count: Int) {
  require count >= 0
  claim drawn_once.seasons(attendances, count) == big.power(beliefs.one_season(attendances), count)
}
