// A slow, plain model of one auction, which holds it for every combination of bids. It shares no
// logic with the program, and is only fit for a few mills with small numbers. model_afresh.tests
// and model_kept.tests plan with it, and model_report.tests writes out their plans.
import big { Nat }
import ./mill { Mill, Outcome }

// There are few prices, so that mills often tie.
pub type Price = Int where 0 <= it <= 6
type Weight = Int where 1 <= it <= 4

// A mill that stays away has no price.
pub data Chance { price: Price?, weight: Weight }
pub data Bidder { chances: List<Chance> } where 1 <= chances.size <= 3
pub data Market { bidders: List<Bidder> } where bidders.size <= 4

// Prices are spread out, so that there are minimums between them.
pub const cents_per_price = 3
pub const top_cents = 6 * cents_per_price

pub type Minimum = Int where 0 <= it <= top_cents + 1

pub fn Market.mills(self) -> List<Mill> {
  @bidders.map(bidder => Mill {
    name: "mill",
    outcomes: bidder.chances.map(chance => Outcome {
      bid: if chance.price is some(price) { price * cents_per_price } else { mill.no_bid },
      weight: Nat.from_u64(u64(chance.weight)),
    }),
  })
}

// Each number is out of `whole`.
pub data Tally { whole: Int, wins: List<Int>, unsold: Int, proceeds: Int }

// Up to four tied mills can share this many tickets equally.
const tickets_per_weight = 12

pub fn Market.tally(self, minimum: Int) -> Tally {
  var tally = Tally { whole: 0, wins: @bidders.map(_ => 0), unsold: 0, proceeds: 0 }
  for chances in combinations(@bidders) {
    var tickets = tickets_per_weight, present = List<(Int, Int)>()
    for index, chance in chances {
      tickets *= chance.weight
      if chance.price is some(price) { present.push((price * cents_per_price, index)) }
    }

    present.sort_by(((bid, _)) => -bid)
    tally.whole += tickets
    if present.is_empty() or present[0].0 < minimum {
      tally.unsold += tickets
      continue
    }

    tally.proceeds += tickets * if present.size > 1 { max(present[1].0, minimum) } else { minimum }
    winners = present.filter(((bid, _)) => bid == present[0].0)
    for (_, index) in winners { tally.wins[index] += tickets / winners.size }
  }

  tally
}

fn combinations(bidders: [Bidder]) -> List<List<Chance>> {
  var found: List<List<Chance>> = [[]]
  for bidder in bidders {
    found = found.flat_map(earlier => bidder.chances.map(chance => earlier + [chance]))
  }

  found
}

// Few enough to try every list of minimums, and for the sums to fit an i128.
pub type Seasons = Int where 1 <= it <= 3
pub type Cost = Int where 0 <= it <= 10

// It may be above every valuation.
pub type UnsoldValue = Int where 0 <= it <= top_cents + 1
