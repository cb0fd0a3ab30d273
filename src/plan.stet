// Chooses the minimum for each attempt, working back from the last. The words that its claims use
// are defined in plan_specs.stet.
import big { Nat }
import ./auction { Offer }
import ./draws
import ./expected
import ./fraction { Fraction, is_at_least, is_at_most, nat }
import ./mill { Mill }
import ./money { Cents }
import ./rules
import ./series
import ./terms { Terms }

part plan_specs
part proofs/giving_back, proofs/net_value, proofs/passing_over, proofs/plan, proofs/underselling

// Both amounts are expected values in cents, as of this attempt's season.
pub data Attempt {
  offer: Offer,
  if_unsold: Fraction,  // the value of trying again, which is the unsold value if the plan gives up
  worth: Fraction,      // the proceeds, plus `if_unsold` times the chance of no sale
}

pub fn Attempt.minimum(self) -> Cents { @offer.takings.minimum }

pub fn Attempt.tries_again(self, terms: Terms) -> Bool { terms.pays_to_wait(@if_unsold) }

// Returns every attempt that the terms allow, in order, each with its best minimum.
pub fn best(mills: [Mill], terms: Terms) -> List<Attempt> {
  claim result.size == terms.attempts and counts_trying_again(result, terms)
  claim every attempt in result { attempt.is_exact(mills) }
  claim clears_its_worth(mills, result, terms)

  // No other minimum would do better, whether or not it's a valuation.
  claim every attempt in result {
    every other: Cents {
      worth_at(mills, other, attempt.if_unsold) <= attempt.worth.numerator.value()
    }
  }

  // The officer can't clear more in the seasons allowed, by any minimums or by giving up sooner.
  claim every other: List<Cents> {
    if 1 <= other.size <= terms.attempts { clears_at_most(mills, other, terms, result[0].worth) }
  }

  // The minimum is never below the exact value of trying again.
  claim every attempt in result { is_at_most(attempt.if_unsold, attempt.minimum()) }

  // The officer never sells a lot that it would have paid to keep.
  claim every attempt in result { attempt.never_undersells(mills) }

  // Nobody is advised to take less than the lot is worth unsold.
  claim every attempt in result { attempt.minimum() >= terms.unsold_value }

  // The lot is either sold or kept, so it can't be worth more than the better of the two.
  claim every top: Cents {
    if expected.has_no_bid_above(mills, top) and terms.unsold_value <= top {
      is_at_most(result[0].worth, top)
    }
  }

  // The minimum is a valuation that some mill can bring, or the unsold value if none reaches that.
  claim every attempt in result {
    auction.is_candidate(mills, attempt.minimum(), terms.unsold_value)
  }

  // Every lower valuation would do worse, or else is below the value of trying again.
  claim every attempt in result {
    every lower in 0..attempt.minimum() {
      if mill.is_valuation(mills, lower) and is_at_most(attempt.if_unsold, lower) {
        worth_at(mills, lower, attempt.if_unsold) < attempt.worth.numerator.value()
      }
    }
  }

  // Passing over a lower valuation that does as well changes none of the attempt's figures.
  claim every attempt in result {
    every lower in 0..attempt.minimum() {
      if mill.is_valuation(mills, lower)
          and worth_at(mills, lower, attempt.if_unsold) == attempt.worth.numerator.value() {
        have_same_figures(mills, lower, attempt.minimum())
      }
    }
  }

  offers = auction.candidate_offers(mills, terms.unsold_value)
  attempts = choose(offers, terms)
  proof worth_is_net_value(mills, attempts, terms)
  proof valuations_are_enough(mills, offers, attempts, terms)
  proof no_better_plan(mills, attempts, terms)
  proof none_is_too_low(mills, offers, attempts, terms)
  proof can_give_up(attempts, terms)
  proof counts_the_lot_once(mills, attempts, terms)
  proof lowest_are_chosen(mills, offers, terms.unsold_value, attempts)
  proof passing_over_changes_nothing(mills, attempts)
  attempts
}

// The same, but with the officer's own prices. The plan still chooses whether to try again.
pub fn with_minimums(mills: [Mill], terms: Terms, prices: [Cents]) -> List<Attempt> {
  require 1 <= prices.size <= terms.attempts
  claim result.size == terms.attempts and counts_trying_again(result, terms)
  claim every attempt in result { attempt.is_exact(mills) }
  claim asks(result, prices)
  claim clears_its_worth(mills, result, terms)

  offers = auction.offers_at(mills, terms.minimum_for_each(prices))
  attempts = in_turn(offers, terms, reduces: false)
  proof worth_is_net_value(mills, attempts, terms)
  attempts
}

// Giving the recommended minimums back gives the same figures.
pub proof fn giving_back_changes_nothing(mills: [Mill], terms: Terms, prices: [Cents]) {
  require prices.size == terms.attempts
  claim if best(mills, terms) returns recommended {
    if with_minimums(mills, terms, prices) returns given {
      if asks(recommended, prices) { have_same_attempts(recommended, given) }
    }
  }

  if best(mills, terms) returns recommended {
    if with_minimums(mills, terms, prices) returns given {
      if asks(recommended, prices) { same_minimums_same_figures(mills, recommended, given, terms) }
    }
  }
}

// Makes an attempt of each offer. With `reduces`, each value of trying again is put in its lowest
// terms, which takes time but keeps the earlier attempts' numbers short.
pub fn in_turn(offers: [Offer], terms: Terms, reduces: Bool) -> List<Attempt> {
  require offers.size > 0
  claim result.size == offers.size and counts_trying_again(result, terms)
  claim every at in 0..offers.size { result[at].offer == offers[at] and result[at].adds_up() }

  work_back(offers.size, terms, reduces, (at, _) => offers[at])
}

// Gives each attempt that the terms allow the best of the offers.
fn choose(offers: [Offer], terms: Terms) -> List<Attempt> {
  require offers.size > 0
  proved require auction.is_falling(auction.minimums_of(offers))
  claim result.size == terms.attempts and counts_trying_again(result, terms)
  claim every attempt in result { attempt.is_best_of(offers) }

  work_back(terms.attempts, terms, reduces: false, (_, if_unsold) => best_offer(offers, if_unsold))
}

// Makes the attempts from the last to the first, since each one's value of trying again comes from
// the next. `offer_for` is given an attempt's position and that value, and returns its offer.
fn work_back(
  count: Size,
  terms: Terms,
  reduces: Bool,
  offer_for: fn(Size, Fraction) -> Offer,
) -> List<Attempt> {
  require count > 0
  claim result.size == count and counts_trying_again(result, terms)
  claim every at in 0..count {
    result[at].offer == offer_for(at, result[at].if_unsold) and result[at].adds_up()
  }

  var last_first = List<Attempt>()
  for at in reverse 0..count {
    invariant last_first.size == count - at and every done in 0..last_first.size {
      last_first[done].offer == offer_for(count - 1 - done, last_first[done].if_unsold)
        and last_first[done].adds_up()
    }

    invariant at == count or last_first[0].if_unsold.equals(terms.unsold_value, 1)
    invariant every done in 1..last_first.size {
      follows_from(last_first[done].if_unsold, last_first[done - 1].worth, terms)
    }

    var if_unsold = Fraction.whole(terms.unsold_value)
    if last_first.last() is some(next) {
      if_unsold = after_waiting(next.worth, terms)
      if reduces {
        lowest = if_unsold.in_lowest_terms()
        proof same_follows(if_unsold, lowest, next.worth, terms)
        if_unsold = lowest
      }
    }

    last_first.push(Attempt.of(offer_for(at, if_unsold), if_unsold))
  }

  last_first.reverse()
  last_first
}

fn Attempt.of(take offer: Offer, take if_unsold: Fraction) -> Attempt {
  claim result.offer == old offer and result.if_unsold == old if_unsold and result.adds_up()

  worth = Fraction {
    numerator: worth_numerator(offer, if_unsold),
    denominator: offer.takings.whole.mul(if_unsold.denominator),
  }

  Attempt { offer, if_unsold, worth }
}

// It's over the offer's `whole` times the denominator of `if_unsold`.
fn worth_numerator(offer: Offer, if_unsold: Fraction) -> Nat {
  claim result.value() == worth_of(offer, if_unsold)

  takings = offer.takings
  takings.proceeds.mul(if_unsold.denominator).add(takings.unsold.mul(if_unsold.numerator))
}

// The offers have the same `whole`, so their worths have the same denominator. Of those that do
// equally well this takes the last, and so the lowest, whose minimum isn't below `if_unsold`.
fn best_offer(offers: [Offer], if_unsold: Fraction) -> Offer {
  require offers.size > 0
  claim if auction.is_falling(auction.minimums_of(offers)) {
    is_best_offer(result, offers, if_unsold)
  }

  var chosen = 0, most = nat(0)
  for at, offer in offers {
    invariant most.value() == if at == 0 { 0 } else { worth_of(offers[chosen], if_unsold) }

    // No offer so far is worth more than the chosen one.
    invariant every earlier in offers[..at] { worth_of(earlier, if_unsold) <= most.value() }

    // Those after it are worth less, or are below `if_unsold`.
    invariant chosen <= at and every later in chosen + 1..at {
      if is_at_most(if_unsold, offers[later].takings.minimum) {
        worth_of(offers[later], if_unsold) < most.value()
      }
    }

    // It's only below `if_unsold` itself if all those before it are worth less.
    invariant is_at_most(if_unsold, offers[chosen].takings.minimum)
      or every earlier in 0..chosen { worth_of(offers[earlier], if_unsold) < most.value() }

    numerator = worth_numerator(offer, if_unsold)
    if beats_higher(numerator, most, offer.takings.minimum, if_unsold) {
      chosen = at
      most = numerator
    }
  }

  offers[chosen]
}

// Whether to prefer a minimum to the best of the higher ones. Both worths are numerators over one
// denominator. On a tie it's preferred unless it's below its own value of trying again.
pub fn beats_higher(worth: Nat, higher_worth: Nat, minimum: Cents, if_unsold: Fraction) -> Bool {
  spec gain = worth.value() - higher_worth.value()
  claim result == (gain > 0 or (gain == 0 and is_at_most(if_unsold, minimum)))

  order = worth.compare(higher_worth)
  order > 0 or (order == 0 and if_unsold.compare(Fraction.whole(minimum)) <= 0)
}

// What next season's attempt is worth now. Nobody has to wait, so that's never less than the
// unsold value.
pub fn after_waiting(worth: Fraction, terms: Terms) -> Fraction {
  spec gain = worth.numerator.value() - terms.waiting_cost * worth.denominator.value()
  claim follows_from(result, worth, terms)
  claim is_at_most(result, terms.unsold_value)
    == (gain <= terms.unsold_value * worth.denominator.value())
  claim is_at_most(result, terms.unsold_value) or result.numerator.value() == gain

  cost = nat(terms.waiting_cost).mul(worth.denominator)
  after_cost = worth.numerator.checked_sub(cost) else return Fraction.whole(terms.unsold_value)
  waiting = Fraction { numerator: after_cost, denominator: worth.denominator }
  if terms.pays_to_wait(waiting) { waiting } else { Fraction.whole(terms.unsold_value) }
}
