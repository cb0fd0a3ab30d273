// Finds the best minimums for mills that keep their valuations. What's best later depends on what
// has failed, so this tries each valuation at each attempt.
import ./auction
import ./beliefs { Beliefs }
import ./fraction { Fraction, nat }
import ./money { Cents }
import ./plan { Terms }

// A minimum for each attempt that's left, and the net value of the first of those attempts.
data Best { minimums: List<Cents>, worth: Fraction }

// The same failures lead to the same beliefs in any order, so most answers are already `known`.
// Its keys are the beliefs, and the number of attempts that are left.
data Search { waiting_cost: Cents, known: Map<(Beliefs, Int), Best> }

pub fn best_minimums(start: Beliefs, terms: Terms) -> List<Cents> {
  var search = Search { waiting_cost: terms.waiting_cost, known: Map() }
  search.best(start, terms.attempts).minimums
}

fn Search.best(edit self, now: Beliefs, left: Int) -> Best {
  if @known.get((now, left)) is some(found) { return found }

  found = @try_each_minimum(now, left)
  @known[(now, left)] = found
  found
}

// Goes from the highest valuation down. Of those that do equally well this takes the last that
// isn't below its own value of trying again, or else the first.
fn Search.try_each_minimum(edit self, now: Beliefs, left: Int) -> Best {
  offers = auction.offers(now.mills())
  scale = now.season_weight().pow(left - 1)
  var minimums = List<Cents>(), most = nat(0)
  for at, offer in offers {
    later = if left == 1 {
      Best { minimums: [], worth: Fraction.whole(0) }
    } else {
      @best(now.after_failure(offer.minimum, offer.unsold), left - 1)
    }

    // Its denominator is `unsold` times `scale`, so its numerator counts the chance of no sale.
    if_unsold = plan.after_waiting(later.worth, @waiting_cost)
    var numerator = offer.proceeds.mul(scale)
    if not offer.unsold.is_zero() { numerator = numerator.add(if_unsold.numerator) }

    order = if at == 0 { 1 } else { numerator.compare(most) }
    if order > 0 or (order == 0 and if_unsold.compare(Fraction.whole(offer.minimum)) <= 0) {
      minimums = [offer.minimum] + later.minimums
      most = numerator
    }
  }

  Best { minimums, worth: Fraction { numerator: most, denominator: offers[0].whole.mul(scale) } }
}
