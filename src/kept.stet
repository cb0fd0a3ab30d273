// Plans for mills that keep their valuations. Each attempt is given that the earlier ones failed.
import ./auction { Offer }
import ./beliefs { Beliefs }
import ./drawn_once
import ./fraction { Fraction }
import ./money { Cents }
import ./plan { Attempt }
import ./search
import ./terms { AttemptCount, Terms }

part proofs/kept

// The offer's numbers are what comes of the attempt at `at`, given that the earlier ones failed.
pub spec fn is_exact(offer: Offer, start: Beliefs, minimums: [Int], at: Int) -> Bool {
  failed = drawn_once.lessons(start, minimums, at)
  takings = offer.takings
  0 <= at < minimums.size
    and takings.minimum == minimums[at]
    and takings.whole.value() == drawn_once.whole(start, failed, 1)
    and takings.unsold.value() == drawn_once.unsold(start, failed, [takings.minimum])
    and takings.proceeds.value() == drawn_once.proceeds(start, failed, [takings.minimum])
    and auction.totals_one(offer.wins, takings.unsold, takings.whole)
    and offer.wins.size == start.present.size
    and every index in 0..offer.wins.size {
      offer.wins[index].value() == drawn_once.wins(start, failed, [takings.minimum], index)
    }
}

pub spec fn are_exact(attempts: [Attempt], start: Beliefs, minimums: [Int], terms: Terms) -> Bool {
  attempts.size == minimums.size
    and (every minimum in minimums { minimum >= 0 })
    and plan.counts_trying_again(attempts, terms)
    and every at in 0..attempts.size {
      is_exact(attempts[at].offer, start, minimums, at) and attempts[at].adds_up()
    }
}

// The first attempt's worth is the whole plan's net value.
pub spec fn clears_its_worth(start: Beliefs, attempts: [Attempt], terms: Terms) -> Bool {
  asked = plan.minimums_asked(attempts, terms)
  attempts.size > 0
    and attempts[0].worth.equals(
      drawn_once.net_value(start, [], asked, terms),
      drawn_once.whole(start, [], asked.size),
    )
}

pub spec fn clears_at_most(
  start: Beliefs,
  failed: [Int],
  minimums: [Int],
  terms: Terms,
  limit: Fraction,
) -> Bool {
  drawn_once.net_value(start, failed, minimums, terms) * limit.denominator.value()
    <= limit.numerator.value() * drawn_once.whole(start, failed, minimums.size)
}

// The best plan is only sought among this many lists of minimums.
const most_lists = 1_000_000

// Returns how many of these attempts can be planned, with so many valuations to choose from at
// each.
pub fn attempts_that_fit(valuations: Size, attempts: AttemptCount) -> Int {
  claim 0 <= result <= attempts and valuations.power(result) <= 1_000_000
  claim result == attempts or valuations.power(result + 1) > 1_000_000

  var lists = 1
  for fitting in 0..attempts {
    lists *= valuations
    if lists > most_lists { return fitting }
  }

  attempts
}

// With so many valuations, only `fitting` attempts can be planned.
pub data TooLarge { valuations: Size, fitting: Int }

pub fn refuse_large_search(start: Beliefs, attempts: AttemptCount) {
  valuations = auction.valuation_count(start.present)
  fitting = attempts_that_fit(valuations, attempts)
  if fitting < attempts { fail TooLarge { valuations, fitting } }
}

// Returns every attempt that the terms allow, in order, each with its best minimum.
pub fn best(start: Beliefs, terms: Terms) -> List<Attempt> {
  claim result.size == terms.attempts
  claim are_exact(result, start, plan.minimums_of(result), terms)
  claim clears_its_worth(start, result, terms)

  // The officer can't clear more in the seasons allowed, by any minimums or by giving up sooner.
  claim every other: List<Cents> {
    if 1 <= other.size <= terms.attempts {
      clears_at_most(start, [], other, terms, result[0].worth)
    }
  }

  // The forest is never worse off for the plan than if it had simply kept the lot.
  claim fraction.is_at_least(result[0].worth, terms.unsold_value)

  found = search.best(start, terms)
  attempts = with_minimums(start, terms, found.minimums)
  prove plan.minimums_of(attempts) == found.minimums
  proof no_better_plan(start, found, terms, attempts[0].worth)
  attempts
}

// The same, but with the officer's own prices. The plan still chooses whether to try again.
pub fn with_minimums(start: Beliefs, terms: Terms, prices: [Cents]) -> List<Attempt> {
  require 1 <= prices.size <= terms.attempts
  claim result.size == terms.attempts and plan.asks(result, prices)
  claim are_exact(result, start, plan.minimums_of(result), terms)
  claim clears_its_worth(start, result, terms)

  // Giving up after any other attempt would clear no more.
  claim every held in 1..result.size + 1 {
    clears_at_most(start, [], plan.minimums_of(result)[..held], terms, result[0].worth)
  }

  minimums = terms.minimum_for_each(prices)

  // Each offer has longer numbers than the last, and most of their factors cancel.
  attempts = plan.in_turn(offers(start, minimums), terms, reduces: true)
  prove plan.minimums_of(attempts) == minimums
  proof worth_is_net_value(attempts, start, minimums, terms, 0)
  proof gives_up_in_time(attempts, start, minimums, terms)
  attempts
}

// Giving the recommended minimums back gives the same attempts.
pub proof fn giving_back_changes_nothing(start: Beliefs, terms: Terms, prices: [Cents]) {
  require prices.size == terms.attempts
  claim if best(start, terms) returns recommended {
    if with_minimums(start, terms, prices) returns given {
      if plan.asks(recommended, prices) { given == recommended }
    }
  }

  if best(start, terms) returns recommended {
    if plan.asks(recommended, prices) { prove prices == search.best(start, terms).minimums }
  }
}

fn offers(start: Beliefs, minimums: [Cents]) -> List<Offer> {
  claim result.size == minimums.size
  claim every at in 0..result.size { is_exact(result[at], start, minimums, at) }

  var now = start, found = List<Offer>()
  spec var stages: List<Beliefs> = [start]
  for at, minimum in minimums {
    // `stages` has the beliefs at the start, and after each failure that taught something.
    invariant drawn_once.are_stages(stages, drawn_once.lessons(start, minimums, at))
    invariant stages[0] == start and stages[stages.size - 1] == now
    invariant found.size == at
      and every done in 0..at { is_exact(found[done], start, minimums, done) }

    mills = now.mills()
    offer = auction.offer_at(mills, minimum)
    proof auction.exact_odds_total_one(mills, offer)
    proof drawn_once.one_attempt(
      mills,
      start,
      stages,
      drawn_once.lessons(start, minimums, at),
      minimum,
    )
    now = now.after_failure(minimum, offer.takings.unsold)
    spec stages = if offer.takings.unsold.value() == 0 { stages } else { stages + [now] }
    found.push(offer)
  }

  found
}
