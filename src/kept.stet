// Plans for mills that keep their valuations. Each attempt is given that the earlier ones failed.
import ./auction { Offer }
import ./beliefs { Beliefs }
import ./money { Cents }
import ./plan { Attempt, AttemptCount, Terms }
import ./search

// The best plan is only sought among this many lists of minimums.
const most_lists = 1_000_000

// Returns how many of these attempts can be planned, with so many valuations to choose from at
// each.
pub fn attempts_that_fit(valuations: Size, attempts: AttemptCount) -> Int {
  claim 0 <= result <= attempts and valuations.power(result) <= 1_000_000
  claim result == attempts or valuations.power(result + 1) > 1_000_000

  var lists = 1
  for fitting in 0..attempts {
    invariant lists == valuations.power(fitting) and lists <= most_lists

    lists *= valuations
    if lists > most_lists { return fitting }
  }

  attempts
}

// Returns every attempt that the terms allow, in order, each with its best minimum.
pub fn best(start: Beliefs, terms: Terms) -> List<Attempt> {
  with_minimums(start, terms, search.best_minimums(start, terms))
}

// The same, but with the officer's own prices. The plan still chooses whether to try again.
pub fn with_minimums(start: Beliefs, terms: Terms, prices: [Cents]) -> List<Attempt> {
  require 1 <= prices.size <= terms.attempts

  // Each offer has longer numbers than the last, and most of their factors cancel.
  plan.in_turn(offers(start, terms.minimum_for_each(prices)), terms.waiting_cost, reduces: true)
}

fn offers(start: Beliefs, minimums: [Cents]) -> List<Offer> {
  var now = start, found = List<Offer>()
  for minimum in minimums {
    offer = auction.offer_at(now.mills(), minimum)
    now = now.after_failure(minimum, offer.unsold)
    found.push(offer)
  }

  found
}
