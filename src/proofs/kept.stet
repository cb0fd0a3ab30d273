// Why an attempt's worth, which is worked out from the last attempt back, is the net value of the
// series that starts with it.
part of kept

proof fn lessons_are_prices(start: Beliefs, minimums: [Int], count: Int) {
  require every minimum in minimums { minimum >= 0 }
  claim every minimum in drawn_once.lessons(start, minimums, count) { minimum >= 0 }

  if count > 0 { lessons_are_prices(start, minimums, count - 1) }
}

// What the later minimums add to the net value of the attempt at `at`.
spec fn gain(start: Beliefs, minimums: [Int], at: Int, later: [Int], terms: Terms) -> Int {
  failed = drawn_once.lessons(start, minimums, at + 1)
  drawn_once.net_value(start, failed, later, terms)
    - terms.waiting_cost * drawn_once.whole(start, failed, later.size)
}

proof fn by_first_attempt(
  offer: Offer,
  start: Beliefs,
  minimums: [Int],
  at: Int,
  later: [Int],
  terms: Terms,
) {
  require is_exact(offer, start, minimums, at), every minimum in minimums { minimum >= 0 }

  spec failed = drawn_once.lessons(start, minimums, at)
  spec span = drawn_once.seasons(start.attendances, later.size)
  claim drawn_once.whole(start, failed, 1 + later.size) == offer.takings.whole.value() * span
  claim if offer.takings.unsold.value() > 0 {
    drawn_once.whole(start, drawn_once.lessons(start, minimums, at + 1), later.size)
      == offer.takings.unsold.value() * span
  }

  claim drawn_once.net_value(start, failed, [offer.takings.minimum] + later, terms)
    == offer.takings.proceeds.value() * span
      + if later.size == 0 {
        terms.unsold_value * offer.takings.unsold.value()
      } else if offer.takings.unsold.value() > 0 {
        gain(start, minimums, at, later, terms)
      } else {
        0
      }

  drawn_once.net_value_by_first(start, failed, offer.takings.minimum, later, terms)
  drawn_once.split_whole(start, failed, [offer.takings.minimum], later.size)
  if offer.takings.unsold.value() == 0 {
    lessons_are_prices(start, minimums, at)
    drawn_once.never_reached(start, failed + [offer.takings.minimum], later, terms.waiting_cost)
  }
}

proof fn worth_with_gain(attempt: Attempt, added: Int, span: Int) {
  require attempt.adds_up(), span > 0

  spec offer = attempt.offer
  spec counted = attempt.if_unsold.numerator.value() * (offer.takings.unsold.value() * span)
  spec net = offer.takings.proceeds.value() * span + added
  claim offer.takings.whole.value() * span > 0
  claim if added * attempt.if_unsold.denominator.value() == counted {
    attempt.worth.equals(net, offer.takings.whole.value() * span)
  }

  claim if added * attempt.if_unsold.denominator.value() <= counted {
    net * attempt.worth.denominator.value()
      <= attempt.worth.numerator.value() * (offer.takings.whole.value() * span)
  }

  prove attempt.worth.numerator.value() * span
    == offer.takings.proceeds.value() * span * attempt.if_unsold.denominator.value() + counted
}

proof fn worth_is_net_value(
  attempts: [Attempt],
  start: Beliefs,
  minimums: [Int],
  terms: Terms,
  at: Int,
) {
  require are_exact(attempts, start, minimums, terms), 0 <= at < attempts.size
  decreases attempts.size - at

  spec failed = drawn_once.lessons(start, minimums, at)
  spec asked = plan.minimums_asked(attempts[at..], terms)
  claim attempts[at].worth.equals(
    drawn_once.net_value(start, failed, asked, terms),
    drawn_once.whole(start, failed, asked.size),
  )

  attempt = attempts[at]
  later = asked[1..]
  prove asked == [attempt.minimum()] + later
  span = drawn_once.seasons(start.attendances, later.size)
  by_first_attempt(attempt.offer, start, minimums, at, later, terms)
  if fraction.is_at_most(attempt.if_unsold, terms.unsold_value) {
    plan.can_give_up(attempts, terms)
    worth_with_gain(attempt, terms.unsold_value * attempt.offer.takings.unsold.value(), span)
  } else if attempt.offer.takings.unsold.value() > 0 {
    worth_is_net_value(attempts, start, minimums, terms, at + 1)
    prove later == plan.minimums_asked(attempts[at + 1..], terms) and later.size > 0
    net = drawn_once.net_value(start, drawn_once.lessons(start, minimums, at + 1), later, terms)
    plan.if_unsold_is_gain(
      attempt.if_unsold,
      attempts[at + 1].worth,
      terms,
      net,
      attempt.offer.takings.unsold.value() * span,
    )
    worth_with_gain(attempt, gain(start, minimums, at, later, terms), span)
  } else {
    worth_with_gain(attempt, 0, span)
  }
}

proof fn gives_up_in_time(attempts: [Attempt], start: Beliefs, minimums: [Int], terms: Terms) {
  require are_exact(attempts, start, minimums, terms)
  claim every held in 1..attempts.size + 1 {
    clears_at_most(start, [], minimums[..held], terms, attempts[0].worth)
  } by {
    no_better_ending(attempts, start, minimums, terms, 0, held)
  }
}

proof fn no_better_ending(
  attempts: [Attempt],
  start: Beliefs,
  minimums: [Int],
  terms: Terms,
  at: Int,
  end: Int,
) {
  require are_exact(attempts, start, minimums, terms), 0 <= at < end <= attempts.size
  decreases end - at
  claim clears_at_most(
    start,
    drawn_once.lessons(start, minimums, at),
    minimums[at..end],
    terms,
    attempts[at].worth,
  )

  attempt = attempts[at]
  later = minimums[at + 1..end]
  prove minimums[at..end] == [attempt.minimum()] + later
  span = drawn_once.seasons(start.attendances, later.size)
  by_first_attempt(attempt.offer, start, minimums, at, later, terms)
  if later.size == 0 {
    plan.can_give_up(attempts, terms)
    prove fraction.is_at_least(attempt.if_unsold, terms.unsold_value)
    worth_with_gain(attempt, terms.unsold_value * attempt.offer.takings.unsold.value(), span)
  } else if attempt.offer.takings.unsold.value() > 0 {
    no_better_ending(attempts, start, minimums, terms, at + 1, end)
    net = drawn_once.net_value(start, drawn_once.lessons(start, minimums, at + 1), later, terms)
    plan.if_unsold_covers_gain(
      attempt.if_unsold,
      attempts[at + 1].worth,
      terms,
      net,
      attempt.offer.takings.unsold.value() * span,
    )
    worth_with_gain(attempt, gain(start, minimums, at, later, terms), span)
  } else {
    worth_with_gain(attempt, 0, span)
  }
}

proof fn compares_at_any_size(
  start: Beliefs,
  minimums: [Int],
  terms: Terms,
  count: Int,
  limit: Fraction,
) {
  require minimums.size <= count
  claim clears_at_most(start, [], minimums, terms, limit)
    == (drawn_once.cleared(start, minimums, terms, count) * limit.denominator.value()
      <= limit.numerator.value() * drawn_once.whole(start, [], count))

  drawn_once.split_whole(start, [], minimums, count - minimums.size)
}

proof fn no_better_plan(start: Beliefs, found: search.Best, terms: Terms, worth: Fraction) {
  require found.is_best(start, terms, terms.attempts)
  require clears_at_most(start, [], found.minimums[..found.held], terms, worth)
  claim fraction.is_at_least(worth, terms.unsold_value) by {
    compares_at_any_size(start, found.minimums[..found.held], terms, terms.attempts, worth)
  }

  claim every other: List<Cents> {
    if 1 <= other.size <= terms.attempts { clears_at_most(start, [], other, terms, worth) }
  } by {
    if 1 <= other.size <= terms.attempts {
      compares_at_any_size(start, found.minimums[..found.held], terms, terms.attempts, worth)
      compares_at_any_size(start, other, terms, terms.attempts, worth)
    }
  }
}
