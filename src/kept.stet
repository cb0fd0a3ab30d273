// Plans for mills that keep their valuations. Each attempt is given that the earlier ones failed.
import ./auction { Offer }
import ./beliefs { Beliefs }
import ./drawn_once
import ./money { Cents }
import ./plan { Attempt, AttemptCount, Terms }
import ./search

// The offer's numbers are what comes of the attempt at `at`, given that the earlier ones failed.
pub spec fn is_exact(offer: Offer, start: Beliefs, minimums: [Int], at: Int) -> Bool {
  failed = drawn_once.lessons(start, minimums, at)
  0 <= at < minimums.size
    and offer.minimum == minimums[at]
    and offer.whole.value() == drawn_once.whole(start, failed, 1)
    and offer.unsold.value() == drawn_once.unsold(start, failed, [offer.minimum])
    and offer.proceeds.value() == drawn_once.proceeds(start, failed, [offer.minimum])
    and auction.totals_one(offer.wins, offer.unsold, offer.whole)
    and offer.wins.size == start.present.size
    and every index in 0..offer.wins.size {
      offer.wins[index].value() == drawn_once.wins(start, failed, [offer.minimum], index)
    }
}

// The best plan is only sought among this many lists of minimums.
const most_lists = 1_000_000

// Returns how many of these attempts can be planned, with so many valuations to choose from at
// each.
pub fn attempts_that_fit(valuations: Size, attempts: AttemptCount) -> Int {
  claim 0 <= result <= attempts and valuations.power(result) <= 1_000_000
  claim result == attempts or valuations.power(result + 1) > 1_000_000

  var lists = 1
  for fitting in 0..attempts {
    invariant lists == valuations.power(fitting) and lists <= most_lists

    lists *= valuations
    if lists > most_lists { return fitting }
  }

  attempts
}

// Returns every attempt that the terms allow, in order, each with its best minimum.
pub fn best(start: Beliefs, terms: Terms) -> List<Attempt> {
  with_minimums(start, terms, search.best_minimums(start, terms))
}

// The same, but with the officer's own prices. The plan still chooses whether to try again.
pub fn with_minimums(start: Beliefs, terms: Terms, prices: [Cents]) -> List<Attempt> {
  require 1 <= prices.size <= terms.attempts

  // Each offer has longer numbers than the last, and most of their factors cancel.
  plan.in_turn(offers(start, terms.minimum_for_each(prices)), terms.waiting_cost, reduces: true)
}

fn offers(start: Beliefs, minimums: [Cents]) -> List<Offer> {
  claim result.size == minimums.size
  claim every at in 0..result.size { is_exact(result[at], start, minimums, at) }

  var now = start, found = List<Offer>()
  spec var stages: List<Beliefs> = [start]
  for at, minimum in minimums {
    invariant drawn_once.are_stages(stages, drawn_once.lessons(start, minimums, at))
    invariant stages[0] == start and stages[stages.size - 1] == now
    invariant found.size == at
      and every done in 0..at { is_exact(found[done], start, minimums, done) }

    mills = now.mills()
    offer = auction.offer_at(mills, minimum)
    proof auction.exact_odds_total_one(mills, offer)
    proof drawn_once.one_attempt(
      mills,
      start,
      stages,
      drawn_once.lessons(start, minimums, at),
      minimum,
    )
    prove is_exact(offer, start, minimums, at)
    now = now.after_failure(minimum, offer.unsold)
    spec stages = if offer.unsold.value() == 0 { stages } else { stages + [now] }
    found.push(offer)
  }

  found
}
