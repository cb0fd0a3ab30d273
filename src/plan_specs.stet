// What a plan's attempts should be, for claims to refer to. Nothing here runs.
part of plan

// The minimums that the plan really asks, up to the first attempt after which it gives up.
pub spec fn minimums_asked(attempts: [Attempt], terms: Terms) -> [Int] {
  first = attempts.first() else return []
  if is_at_most(first.if_unsold, terms.unsold_value) {
    [first.minimum()]
  } else {
    [first.minimum()] + minimums_asked(attempts[1..], terms)
  }
}

pub spec fn minimums_of(attempts: [Attempt]) -> [Int] { attempts.map(each => each.minimum()) }

// What an attempt at this minimum would be worth, over `expected.whole` times the denominator of
// `if_unsold`.
pub spec fn worth_at(mills: [Mill], minimum: Int, if_unsold: Fraction) -> Int {
  expected.proceeds(mills, minimum) * if_unsold.denominator.value()
    + expected.unsold(mills, minimum) * if_unsold.numerator.value()
}

pub spec fn Attempt.is_exact(self, mills: [Mill]) -> Bool {
  @offer.is_exact(mills)
    and @worth.numerator.value() == worth_at(mills, @minimum(), @if_unsold)
    and @worth.denominator.value() == expected.whole(mills) * @if_unsold.denominator.value()
}

// What an attempt with this offer is worth, over its `whole` times the denominator of `if_unsold`.
spec fn worth_of(offer: Offer, if_unsold: Fraction) -> Int {
  offer.takings.proceeds.value() * if_unsold.denominator.value()
    + offer.takings.unsold.value() * if_unsold.numerator.value()
}

// Its worth is its proceeds, plus `if_unsold` times the chance of no sale.
pub spec fn Attempt.adds_up(self) -> Bool {
  @worth.numerator.value() == worth_of(@offer, @if_unsold)
    and @worth.denominator.value() == @offer.takings.whole.value() * @if_unsold.denominator.value()
}

// Trying again is worth what the next attempt is, less the cost of waiting, if that's above the
// unsold value. Otherwise, and after the last attempt, it's worth the unsold value.
pub spec fn counts_trying_again(attempts: [Attempt], terms: Terms) -> Bool {
  attempts.size > 0
    and attempts[attempts.size - 1].if_unsold.equals(terms.unsold_value, 1)
    and every at in 1..attempts.size {
      follows_from(attempts[at - 1].if_unsold, attempts[at].worth, terms)
    }
}

// The same rule for one attempt, where `worth` is the next one's.
pub spec fn follows_from(if_unsold: Fraction, worth: Fraction, terms: Terms) -> Bool {
  whole = worth.denominator.value()
  waiting = worth.numerator.value() - terms.waiting_cost * whole
  if_unsold.equals(max(waiting, terms.unsold_value * whole), whole)
}

// The first attempt's worth is the whole plan's net value.
pub spec fn clears_its_worth(mills: [Mill], attempts: [Attempt], terms: Terms) -> Bool {
  asked = minimums_asked(attempts, terms)
  attempts.size > 0
    and attempts[0].worth.equals(series.net_value(mills, asked, terms), series.whole(mills, asked))
}

pub spec fn clears_at_most(mills: [Mill], minimums: [Int], terms: Terms, limit: Fraction) -> Bool {
  series.net_value(mills, minimums, terms) * limit.denominator.value()
    <= limit.numerator.value() * series.whole(mills, minimums)
}

// Whatever the mills bid, the lot doesn't go for less than trying again is worth.
pub spec fn Attempt.never_undersells(self, mills: [Mill]) -> Bool {
  every draw in draws.all(mills) {
    if rules.is_sold(draw.bids, @minimum()) {
      is_at_most(@if_unsold, rules.price(draw.bids, @minimum()))
    }
  }
}

// The two minimums give the same chances and the same expected proceeds.
pub spec fn have_same_figures(mills: [Mill], minimum: Int, other: Int) -> Bool {
  expected.unsold(mills, minimum) == expected.unsold(mills, other)
    and expected.proceeds(mills, minimum) == expected.proceeds(mills, other)
    and every index in 0..mills.size {
      expected.wins(mills, minimum, index) == expected.wins(mills, other, index)
    }
}

// The attempts ask these prices in turn, and any that are left over ask the last.
pub spec fn asks(attempts: [Attempt], prices: [Int]) -> Bool {
  prices.size > 0
    and every at in 0..attempts.size { attempts[at].minimum() == prices[min(at, prices.size - 1)] }
}

// The two attempts have the same minimum, and each of their figures has the same value.
pub spec fn Attempt.has_figures_of(self, other: Attempt) -> Bool {
  @minimum() == other.minimum()
    and @offer.takings.whole.value() == other.offer.takings.whole.value()
    and @offer.takings.unsold.value() == other.offer.takings.unsold.value()
    and @offer.takings.proceeds.value() == other.offer.takings.proceeds.value()
    and @offer.wins.size == other.offer.wins.size
    and (every index in 0..@offer.wins.size {
      @offer.wins[index].value() == other.offer.wins[index].value()
    })
    and @if_unsold.ratio().equals(other.if_unsold.ratio())
    and @worth.ratio().equals(other.worth.ratio())
}

spec fn have_same_attempts(first: [Attempt], second: [Attempt]) -> Bool {
  first.size == second.size and every at in 0..first.size { first[at].has_figures_of(second[at]) }
}
