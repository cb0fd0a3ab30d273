// Chooses the minimum for each attempt, working back from the last.
import ./auction { Offer }
import ./fraction { Fraction, nat }
import ./mill { Mill }
import ./money { Cents }

pub type AttemptCount = Int where it >= 1

// `waiting_cost` is paid before each attempt but the first.
pub data Terms { attempts: AttemptCount, waiting_cost: Cents }

// Both amounts are expected values in cents, as of this attempt's season.
pub data Attempt {
  offer: Offer,
  if_unsold: Fraction,  // the value of trying again, or zero if the plan gives up
  worth: Fraction,      // the proceeds, plus `if_unsold` times the chance of no sale
}

pub fn Attempt.tries_again(self) -> Bool { not @if_unsold.is_zero() }

// Returns every attempt that the terms allow, in order, each with its best minimum.
pub fn best(mills: [Mill], terms: Terms) -> List<Attempt> { choose(auction.offers(mills), terms) }

// The same, but with this minimum at every attempt. The plan still chooses whether to try again.
pub fn with_minimum(mills: [Mill], terms: Terms, minimum: Cents) -> List<Attempt> {
  choose([auction.offer_at(mills, minimum)], terms)
}

fn choose(offers: [Offer], terms: Terms) -> List<Attempt> {
  var last_first = List<Attempt>(), if_unsold = Fraction.whole(0)
  for _ in 0..terms.attempts {
    attempt = best_attempt(offers, if_unsold)
    if_unsold = after_waiting(attempt.worth, terms.waiting_cost)
    last_first.push(attempt)
  }

  last_first.reversed()
}

// The offers have the same `whole`, so their worths have the same denominator. Of those that do
// equally well this takes the last, which has the lowest minimum.
fn best_attempt(offers: [Offer], if_unsold: Fraction) -> Attempt {
  require offers.size > 0

  var chosen = 0, most = nat(0)
  for at, offer in offers {
    numerator = offer.proceeds.mul(if_unsold.denominator).add(offer.unsold.mul(if_unsold.numerator))
    if numerator.compare(most) >= 0 {
      chosen = at
      most = numerator
    }
  }

  offer = offers[chosen]
  worth = Fraction { numerator: most, denominator: offer.whole.mul(if_unsold.denominator) }
  Attempt { offer, if_unsold, worth }
}

// What next season's attempt is worth now. Nobody has to wait, so that's never less than zero.
fn after_waiting(worth: Fraction, cost: Cents) -> Fraction {
  left = worth.numerator.checked_sub(nat(cost).mul(worth.denominator)) else return Fraction.whole(0)
  Fraction { numerator: left, denominator: worth.denominator }
}
