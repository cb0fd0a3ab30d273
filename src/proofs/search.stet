// Why trying each valuation first, with the best plan after it, finds the best of all lists.
part of search

// No list that begins with this minimum clears more than `most`.
spec fn is_covered(
  now: Beliefs,
  minimum: Int,
  terms: Terms,
  attempts_left: Int,
  most: Int,
) -> Bool {
  every later: List<Cents> {
    if later.size < attempts_left {
      drawn_once.cleared(now, [minimum] + later, terms, attempts_left) <= most
    }
  }
}

// The attempt may fail, and then the plan tries again.
spec fn waits(takings: Takings, if_unsold: Fraction, terms: Terms) -> Bool {
  takings.unsold.value() > 0 and not fraction.is_at_most(if_unsold, terms.unsold_value)
}

spec fn scaled_worth(takings: Takings, if_unsold: Fraction, terms: Terms, scale: Int) -> Int {
  takings.proceeds.value() * scale
    + if waits(takings, if_unsold, terms) {
      if_unsold.numerator.value()
    } else {
      takings.unsold.value() * (terms.unsold_value * scale)
    }
}

// The attempt and its sequel clear their worth, and no list with the same first minimum clears
// more.
spec fn Sequel.is_best_after(
  self,
  takings: Takings,
  now: Beliefs,
  terms: Terms,
  attempts_left: Int,
) -> Bool {
  scale = drawn_once.seasons(now.attendances, attempts_left - 1)
  most = scaled_worth(takings, @if_unsold, terms, scale)
  reaches(now, [takings.minimum] + @minimums, @held + 1, terms, attempts_left, most)
    and is_covered(now, takings.minimum, terms, attempts_left, most)
}

spec fn is_step(mills: [Mill], now: Beliefs, takings: Takings, next: Beliefs) -> Bool {
  beliefs.are_bidding(mills, now.attendances, now.present)
    and takings.is_exact(mills)
    and (takings.unsold.value() == 0 or next.follows(now, takings.minimum))
}

spec fn giving_up_gain(now: Beliefs, takings: Takings, terms: Terms, attempts_left: Int) -> Int {
  takings.unsold.value()
    * (terms.unsold_value * drawn_once.seasons(now.attendances, attempts_left - 1))
}

proof fn cleared_by_first(
  mills: [Mill],
  now: Beliefs,
  takings: Takings,
  next: Beliefs,
  later: [Int],
  terms: Terms,
  attempts_left: Int,
) {
  require beliefs.are_bidding(mills, now.attendances, now.present),
    takings.is_exact(mills),
    later.size < attempts_left
  require later.size == 0 or is_step(mills, now, takings, next)
  claim drawn_once.cleared(now, [takings.minimum] + later, terms, attempts_left)
    == takings.proceeds.value() * drawn_once.seasons(now.attendances, attempts_left - 1)
      + if later.size == 0 {
        giving_up_gain(now, takings, terms, attempts_left)
      } else if takings.unsold.value() > 0 {
        drawn_once.cleared(next, later, terms, attempts_left - 1)
          - terms.waiting_cost * drawn_once.whole(next, [], attempts_left - 1)
      } else {
        0
      }

  drawn_once.one_attempt(mills, now, [now], [], takings.minimum)
  drawn_once.net_value_by_first(now, [], takings.minimum, later, terms)
  drawn_once.seasons_add(now.attendances, later.size, attempts_left - 1 - later.size)
  if takings.unsold.value() == 0 {
    drawn_once.split_whole(now, [], [takings.minimum], 0)
    drawn_once.never_reached(now, [takings.minimum], later, terms.waiting_cost)
  } else if later.size > 0 {
    drawn_once.shifted_net_value(next, now, takings.minimum, later, terms)
    drawn_once.shifted_whole(next, now, takings.minimum, attempts_left - 1)
  }
}

proof fn best_if_last(mills: [Mill], now: Beliefs, takings: Takings, terms: Terms) {
  require beliefs.are_bidding(mills, now.attendances, now.present), takings.is_exact(mills)

  spec most = takings.proceeds.value() + takings.unsold.value() * terms.unsold_value
  claim reaches(now, [takings.minimum], 1, terms, 1, most)
  claim is_covered(now, takings.minimum, terms, 1, most)

  cleared_by_first(mills, now, takings, now, [], terms, 1)
}

spec fn waiting_gain(later: Best, terms: Terms) -> Int {
  later.worth.numerator.value() - terms.waiting_cost * later.worth.denominator.value()
}

proof fn best_with_first(
  mills: [Mill],
  now: Beliefs,
  takings: Takings,
  next: Beliefs,
  later: Best,
  if_unsold: Fraction,
  terms: Terms,
  attempts_left: Int,
) {
  require attempts_left > 1, is_step(mills, now, takings, next)
  require later.is_best(next, terms, attempts_left - 1)
  require if waiting_gain(later, terms) > terms.unsold_value * later.worth.denominator.value() {
    if_unsold.numerator.value() == waiting_gain(later, terms)
      and not fraction.is_at_most(if_unsold, terms.unsold_value)
  } else {
    fraction.is_at_most(if_unsold, terms.unsold_value)
  }

  spec scale = drawn_once.seasons(now.attendances, attempts_left - 1)
  spec most = scaled_worth(takings, if_unsold, terms, scale)
  spec held = if waits(takings, if_unsold, terms) { later.held + 1 } else { 1 }
  claim reaches(now, [takings.minimum] + later.minimums, held, terms, attempts_left, most)
  claim is_covered(now, takings.minimum, terms, attempts_left, most)

  if takings.unsold.value() > 0 {
    drawn_once.one_attempt(mills, now, [now], [], takings.minimum)
    drawn_once.shifted_whole(next, now, takings.minimum, attempts_left - 1)

    // Giving up and waiting are weighed on the same scale.
    prove giving_up_gain(now, takings, terms, attempts_left)
      == terms.unsold_value * later.worth.denominator.value()
  }

  prove every other: List<Cents> {
    if other.size < attempts_left {
      drawn_once.cleared(now, [takings.minimum] + other, terms, attempts_left) <= most
    }
  } by {
    cleared_by_first(mills, now, takings, next, other, terms, attempts_left)
  }

  cleared_by_first(mills, now, takings, next, later.minimums[..held - 1], terms, attempts_left)
}

spec fn are_tried(
  mills: [Mill],
  candidates: [Takings],
  now: Beliefs,
  terms: Terms,
  attempts_left: Int,
  most: Int,
) -> Bool {
  beliefs.are_bidding(mills, now.attendances, now.present)
    and auction.are_enough(candidates.map(takings => takings.minimum), mills, terms.unsold_value)
    and every takings in candidates {
      takings.is_exact(mills) and is_covered(now, takings.minimum, terms, attempts_left, most)
    }
}

// Asking the first minimum and then giving up clears at least the unsold value.
proof fn giving_up_is_covered(
  mills: [Mill],
  candidates: [Takings],
  now: Beliefs,
  terms: Terms,
  attempts_left: Int,
  most: Int,
) {
  require are_tried(mills, candidates, now, terms, attempts_left, most), attempts_left >= 1
  claim terms.unsold_value * drawn_once.whole(now, [], attempts_left) <= most

  top = candidates[0]
  span = drawn_once.seasons(now.attendances, attempts_left - 1)
  expected.proceeds_are_in_range(mills, top.minimum, top.minimum)
  prove terms.unsold_value * top.whole.value()
    <= top.proceeds.value() + terms.unsold_value * top.unsold.value()
  cleared_by_first(mills, now, top, now, [], terms, attempts_left)
  prove drawn_once.cleared(now, [top.minimum] + [], terms, attempts_left) <= most
  drawn_once.one_attempt(mills, now, [now], [], 0)
  drawn_once.split_whole(now, [], [0], attempts_left - 1)
  prove drawn_once.whole(now, [], attempts_left) == top.whole.value() * span
}

proof fn next_valuation_is_no_worse(
  mills: [Mill],
  candidates: [Takings],
  now: Beliefs,
  terms: Terms,
  attempts_left: Int,
  most: Nat,
  first: Cents,
  later: List<Cents>,
) {
  require are_tried(mills, candidates, now, terms, attempts_left, most.value()),
    auction.has_bids_above(candidates.map(takings => takings.minimum), mills, mill.no_bid),
    first <= candidates[0].minimum,
    later.size < attempts_left
  decreases candidates[0].minimum - first
  claim drawn_once.cleared(now, [first] + later, terms, attempts_left) <= most.value()

  if not any takings in candidates { takings.minimum == first } {
    next_valuation_is_no_worse(mills, candidates, now, terms, attempts_left, most, first + 1, later)
    drawn_once.raising_loses_nothing(mills, now, first, later, terms, attempts_left)
  }
}

proof fn no_better_list(
  mills: [Mill],
  candidates: [Takings],
  now: Beliefs,
  terms: Terms,
  attempts_left: Int,
  most: Nat,
  other: List<Cents>,
) {
  require are_tried(mills, candidates, now, terms, attempts_left, most.value()),
    1 <= other.size <= attempts_left
  decreases other.size
  claim drawn_once.cleared(now, other, terms, attempts_left) <= most.value()

  later = other[1..]
  giving_up_is_covered(mills, candidates, now, terms, attempts_left, most.value())
  if expected.has_no_bid_above(mills, terms.unsold_value - 1) {
    drawn_once.selling_gains_nothing(mills, now, other, terms, attempts_left)
  } else if other[0] <= candidates[0].minimum {
    next_valuation_is_no_worse(mills, candidates, now, terms, attempts_left, most, other[0], later)
  } else {
    drawn_once.holding_back_gains_nothing(mills, now, other[0], later, terms, attempts_left)
    if later.size > 0 {
      no_better_list(mills, candidates, now, terms, attempts_left, most, later)
    }
  }
}

proof fn valuations_are_enough(
  mills: [Mill],
  candidates: [Takings],
  now: Beliefs,
  terms: Terms,
  attempts_left: Int,
  most: Nat,
) {
  require are_tried(mills, candidates, now, terms, attempts_left, most.value())
  require attempts_left >= 1, candidates[0].is_exact(mills)
  claim drawn_once.whole(now, [], attempts_left)
    == candidates[0].whole.value() * drawn_once.seasons(now.attendances, attempts_left - 1)
  claim every other: List<Cents> {
    if 1 <= other.size <= attempts_left {
      drawn_once.cleared(now, other, terms, attempts_left) <= most.value()
    }
  } by {
    if 1 <= other.size <= attempts_left {
      no_better_list(mills, candidates, now, terms, attempts_left, most, other)
    }
  }

  drawn_once.one_attempt(mills, now, [now], [], 0)
  drawn_once.split_whole(now, [], [0], attempts_left - 1)
}

proof fn seasons_are_a_power(attendances: [beliefs.Attendance], count: Int) {
  require count >= 0
  claim drawn_once.seasons(attendances, count) == big.power(beliefs.one_season(attendances), count)
}
