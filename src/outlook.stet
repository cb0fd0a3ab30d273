// What a plan comes to over all of its attempts.
import big { Nat }
import ./auction { Offer, totals_one }
import ./fraction { nat }
import ./mill { Mill }
import ./money { Cents }
import ./plan { Attempt }

// Each Nat is a numerator over `whole`.
pub data Outlook {
  whole: Nat,
  wins: List<Nat>,  // each mill's chance of getting the lot
  unsold: Nat,      // the chance that nobody does
  proceeds: Nat,    // the expected price, in cents
  waiting: Nat,     // the expected cost of waiting, in cents
}

// Follows the attempts until the plan gives up.
pub fn Outlook.of(mills: [Mill], attempts: [Attempt], waiting_cost: Cents) -> Outlook {
  proved require every attempt in attempts { attempt.is_exact(mills) }
  claim totals_one(result.wins, result.unsold, result.whole)

  var outlook = Outlook {
    whole: nat(1),
    wins: List.filled(mills.size, nat(0)),
    unsold: nat(1),
    proceeds: nat(0),
    waiting: nat(0),
  }

  for attempt in attempts {
    proof auction.exact_odds_total_one(mills, attempt.offer)
    outlook = outlook.followed_by(attempt.offer)
    if not attempt.tries_again() { break }
    outlook.waiting = outlook.waiting.add(outlook.unsold.mul(nat(waiting_cost)))
  }

  outlook
}

// Offers the lot once more, if it's still unsold.
fn Outlook.followed_by(self, offer: Offer) -> Outlook {
  require offer.wins.size == @wins.size
  proved require totals_one(@wins, @unsold, @whole),
    totals_one(offer.wins, offer.unsold, offer.whole)
  claim result.wins.size == @wins.size and totals_one(result.wins, result.unsold, result.whole)

  wins = List.filled_by(@wins.size, index => {
    @wins[index].mul(offer.whole).add(@unsold.mul(offer.wins[index]))
  })

  proof sum_of_blend(wins, @wins, offer.whole.value(), offer.wins, @unsold.value())
  Outlook {
    whole: @whole.mul(offer.whole),
    wins,
    unsold: @unsold.mul(offer.unsold),
    proceeds: @proceeds.mul(offer.whole).add(@unsold.mul(offer.proceeds)),
    waiting: @waiting.mul(offer.whole),
  }
}

proof fn sum_of_blend(
  blend: [Nat],
  first: [Nat],
  first_factor: Int,
  second: [Nat],
  second_factor: Int,
) {
  require blend.size == first.size, blend.size == second.size
  require every at in 0..blend.size {
    blend[at].value() == first[at].value() * first_factor + second[at].value() * second_factor
  }

  claim blend.sum(each => each.value())
    == first.sum(each => each.value()) * first_factor
      + second.sum(each => each.value()) * second_factor

  if blend.size > 0 {
    last = blend.size - 1
    sum_of_blend(blend[..last], first[..last], first_factor, second[..last], second_factor)
  }
}
