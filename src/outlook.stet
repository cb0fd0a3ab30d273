// What a plan comes to over all of its attempts.
import big { Nat }
import ./auction { Offer }
import ./fraction { nat }
import ./money { Cents }
import ./plan { Attempt }

// Each Nat is a numerator over `whole`.
pub data Outlook {
  whole: Nat,
  wins: List<Nat>,  // each mill's chance of getting the lot
  unsold: Nat,      // the chance that nobody does
  proceeds: Nat,    // the expected price, in cents
  waiting: Nat,     // the expected cost of waiting, in cents
}

// Follows the attempts until the plan gives up.
pub fn Outlook.of(attempts: [Attempt], mill_count: Size, waiting_cost: Cents) -> Outlook {
  require every attempt in attempts { attempt.offer.wins.size == mill_count }

  var outlook = Outlook {
    whole: nat(1),
    wins: List.filled(mill_count, nat(0)),
    unsold: nat(1),
    proceeds: nat(0),
    waiting: nat(0),
  }

  for attempt in attempts {
    outlook = outlook.followed_by(attempt.offer)
    if not attempt.tries_again() { break }
    outlook.waiting = outlook.waiting.add(outlook.unsold.mul(nat(waiting_cost)))
  }

  outlook
}

// Offers the lot once more, if it's still unsold.
fn Outlook.followed_by(self, offer: Offer) -> Outlook {
  require offer.wins.size == @wins.size

  Outlook {
    whole: @whole.mul(offer.whole),
    wins: List.filled_by(@wins.size, index => {
      @wins[index].mul(offer.whole).add(@unsold.mul(offer.wins[index]))
    }),
    unsold: @unsold.mul(offer.unsold),
    proceeds: @proceeds.mul(offer.whole).add(@unsold.mul(offer.proceeds)),
    waiting: @waiting.mul(offer.whole),
  }
}
