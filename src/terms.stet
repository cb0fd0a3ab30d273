// The terms of a sale, which the officer sets.
import ./fraction { Fraction, is_at_most }
import ./money { Cents }

// Each attempt makes the fractions longer, so memory grows with the square of their number. The
// spec has no limit, and this one is far more seasons than a sale could last.
pub type AttemptCount = Int where 1 <= it <= 1000

pub data Terms {
  attempts: AttemptCount,
  waiting_cost: Cents,      // paid before each attempt but the first
  unsold_value: Cents = 0,  // what the lot is worth if the plan ends without a sale
}

// If waiting would only equal the unsold value, the plan gives up.
pub fn Terms.pays_to_wait(self, if_unsold: Fraction) -> Bool {
  claim result == not is_at_most(if_unsold, @unsold_value)

  // The search for -k mostly asks about zero, which needs no arithmetic.
  not if_unsold.is_zero() and if_unsold.compare(Fraction.whole(@unsold_value)) > 0
}

// Repeats the last price for the attempts that are left.
pub fn Terms.minimum_for_each(self, prices: [Cents]) -> List<Cents> {
  require 1 <= prices.size <= @attempts
  claim result.size == @attempts
  claim every at in 0..result.size { result[at] == prices[min(at, prices.size - 1)] }

  prices + List.filled(@attempts - prices.size, prices[prices.size - 1])
}
