// The exact odds and proceeds of one auction.
//
// A *draw* is one bid from each mill, and its weight is the product of those bids' weights. There
// are too many draws to list, so a `Sweep` goes through the minimums from the highest down, each
// building on the one above. At each, the draws are added up a mill at a time: by `weigh_counts`
// for the takings, and by the far slower `weigh` for who wins.
import big { Nat }
import ./draws
import ./expected
import ./fraction { nat }
import ./mill { Mill, no_bid }
import ./money { Cents }
import ./rules

part proofs/sweep, proofs/weighing

// What the forest gets by offering the lot at a minimum. Each Nat is a numerator over `whole`.
pub data Takings {
  minimum: Cents,
  whole: Nat,
  unsold: Nat,    // the chance of no sale
  proceeds: Nat,  // the expected price, in cents, where no sale counts as 0
}

// Its numbers are what the rules give, over every draw.
pub spec fn Takings.is_exact(self, mills: [Mill]) -> Bool {
  @whole.value() == expected.whole(mills)
    and @unsold.value() == expected.unsold(mills, @minimum)
    and @proceeds.value() == expected.proceeds(mills, @minimum)
}

// The takings, and each mill's chance of winning, over the same `whole`.
pub data Offer { takings: Takings, wins: List<Nat> }

pub spec fn Offer.is_exact(self, mills: [Mill]) -> Bool {
  @takings.is_exact(mills) and @wins.size == mills.size and every index in 0..mills.size {
    @wins[index].value() == expected.wins(mills, @takings.minimum, index)
  }
}

pub spec fn totals_one(wins: [Nat], unsold: Nat, whole: Nat) -> Bool {
  wins.sum(win => win.value()) + unsold.value() == whole.value()
}

pub proof fn exact_odds_total_one(mills: [Mill], offer: Offer) {
  require offer.is_exact(mills)
  claim totals_one(offer.wins, offer.takings.unsold, offer.takings.whole)

  expected.chances_total_one(mills, offer.takings.minimum)
}

pub spec fn is_candidate(mills: [Mill], minimum: Int, unsold_value: Int) -> Bool {
  if expected.has_no_bid_above(mills, unsold_value - 1) {
    minimum == unsold_value
  } else {
    mill.is_valuation(mills, minimum)
  }
}

// The first minimum is the highest, and no lower than any bid or the unsold value. If some mill can
// bring the unsold value, every valuation is among them.
pub spec fn are_enough(minimums: [Int], mills: [Mill], unsold_value: Int) -> Bool {
  minimums.size > 0
    and (every minimum in minimums { minimum <= minimums[0] })
    and minimums[0] >= unsold_value
    and expected.has_no_bid_above(mills, minimums[0])
    and if expected.has_no_bid_above(mills, unsold_value - 1) {
      minimums.size == 1 and minimums[0] == unsold_value
    } else {
      has_bids_above(minimums, mills, no_bid)
    }
}

// Every bid above the floor is among the prices.
pub spec fn has_bids_above(prices: [Int], mills: [Mill], floor: Int) -> Bool {
  every bidder in mills {
    every outcome in bidder.outcomes { outcome.bid <= floor or prices.has(outcome.bid) }
  }
}

pub spec fn is_falling(prices: [Int]) -> Bool {
  every later in 0..prices.size {
    every earlier in 0..later { prices[earlier] > prices[later] }
  }
}

pub spec fn minimums_of(offers: [Offer]) -> [Int] { offers.map(offer => offer.takings.minimum) }

// Returns the offer at each minimum that may be the best, from the highest down.
pub fn candidate_offers(mills: [Mill], unsold_value: Cents) -> List<Offer> {
  claim are_enough(minimums_of(result), mills, unsold_value) and is_falling(minimums_of(result))
  claim every offer in result { offer.is_exact(mills) }
  claim every offer in result { is_candidate(mills, offer.takings.minimum, unsold_value) }

  swept_offers(mills, candidates(mills, unsold_value))
}

// The same, without who wins.
pub fn candidate_takings(mills: [Mill], unsold_value: Cents) -> List<Takings> {
  claim are_enough(result.map(each => each.minimum), mills, unsold_value)
  claim every each in result { each.is_exact(mills) }

  minimums = candidates(mills, unsold_value)
  var sweep = Sweep.above(mills, minimums), found = List<Takings>()
  for at in 0..minimums.size {
    invariant sweep.has_done(mills, minimums, at) and found.size == at
    invariant every done in 0..at {
      found[done].minimum == minimums[done] and found[done].is_exact(mills)
    }

    found.push(sweep.lower(mills, minimums))
  }

  found
}

// The best minimum is a valuation, since one between two of them can be raised to the higher
// without losing a sale. But if no mill can bring the unsold value, any sale would be a loss, so
// that's the only one to try.
fn candidates(mills: [Mill], unsold_value: Cents) -> List<Cents> {
  claim are_enough(result, mills, unsold_value) and is_falling(result)
  claim every minimum in result { is_candidate(mills, minimum, unsold_value) }

  prices = valuations_above(mills, no_bid)
  can_sell = prices.first() is some(top) and top >= unsold_value
  if can_sell { prices } else { [unsold_value] }
}

pub fn offer_at(mills: [Mill], minimum: Cents) -> Offer {
  claim result.takings.minimum == minimum and result.is_exact(mills)

  offers_at(mills, [minimum])[0]
}

// Returns the offer at each of these minimums, which may be in any order. One sweep finds them all.
pub fn offers_at(mills: [Mill], minimums: [Cents]) -> List<Offer> {
  require minimums.size > 0
  claim result.size == minimums.size
  claim every at in 0..result.size {
    result[at].takings.minimum == minimums[at] and result[at].is_exact(mills)
  }

  lowest = minimums.min() else panic("there's a minimum")
  prices = from_highest(valuations_above(mills, lowest) + minimums)
  found = swept_offers(mills, prices)
  minimums.map(minimum => found[prices.find(minimum) else panic("every minimum was swept")])
}

// Counts the different valuations that some mill has a chance of bringing.
pub fn valuation_count(mills: [Mill]) -> Size { valuations_above(mills, no_bid).size }

// Returns them from the highest down, once each.
fn valuations_above(mills: [Mill], floor: mill.Bid) -> List<Cents> {
  claim is_falling(result) and every price in result { price > floor }
  claim has_bids_above(result, mills, floor)
  claim every price in result { mill.is_valuation(mills, price) }

  var prices = List<Cents>()
  for bidder in mills {
    for outcome in bidder.outcomes {
      if outcome.bid > floor { prices.push(outcome.bid) }
    }
  }

  from_highest(prices)
}

fn from_highest(take prices: List<Cents>) -> List<Cents> {
  claim is_falling(result)
  claim every price: Cents { result.has(price) == (old prices).has(price) }

  prices.sort()
  prices.dedup()
  prices.reversed()
}

fn swept_offers(mills: [Mill], minimums: [Cents]) -> List<Offer> {
  proved require can_be_swept(minimums, mills)
  claim result.size == minimums.size
  claim every at in 0..result.size {
    result[at].takings.minimum == minimums[at] and result[at].is_exact(mills)
  }

  var sweep = Sweep.above(mills, minimums), found = List<Offer>()
  for at in 0..minimums.size {
    invariant sweep.has_done(mills, minimums, at) and found.size == at
    invariant every done in 0..at {
      found[done].takings.minimum == minimums[done] and found[done].is_exact(mills)
    }

    takings = sweep.lower(mills, minimums)
    wins = sweep.wins(mills, minimums, found.last())
    found.push(Offer { takings, wins })
  }

  found
}

// A walk down a list of minimums. The last three fields are as of the one that it reached last.
data Sweep {
  shares: Shares,
  weights: List<Map<Int, Nat>>,  // each mill's weight at each bid, down to the lowest minimum
  done: Size,                    // how many of the minimums it has reached
  standings: List<Standing>,
  contested: Nat,  // the chance that two or more mills reach the minimum
  premium: Nat,    // the expected amount that's paid above the minimum, in cents
}

// Starts at a price that no bid can reach.
fn Sweep.above(mills: [Mill], minimums: [Cents]) -> Sweep {
  proved require can_be_swept(minimums, mills)
  claim result.has_done(mills, minimums, 0)

  proof out_of_reach(mills, price_above(minimums, 0))
  Sweep {
    shares: Shares.among(mills.size),
    weights: mills.map(bidder => bidder.weights_by_bid(minimums[minimums.size - 1])),
    done: 0,
    standings: mills.map(Standing.out_of_reach),
    contested: nat(0),
    premium: nat(0),
  }
}

// Moves down to the next minimum, and returns the takings there.
fn Sweep.lower(edit self, mills: [Mill], minimums: [Cents]) -> Takings {
  proved require @done < minimums.size, @has_done(mills, minimums, @done)
  claim @has_done(mills, minimums, old @done + 1)
  claim result.minimum == minimums[old @done] and result.is_exact(mills)

  minimum = minimums[@done]

  // No bid lies between this minimum and the last, so only the bids that equal it are new.
  proof no_bids_in_gap(mills, minimums, @done)
  proof lowering_weights(mills, minimum, price_above(minimums, @done))
  @standings = lowered(@weights, @standings, minimum)

  // A contested sale's price doesn't fall with the minimum, so the gap is added to its premium.
  proof lowering(mills, minimum, price_above(minimums, @done))
  proof if @done == 0 { out_of_reach(mills, price_above(minimums, 0)) }
  if @done > 0 {
    @premium = @premium.add(@contested.mul(nat(minimums[@done - 1] - minimum)))
  }

  proof counting(mills, minimum)
  counts = weigh_counts(mills, @shares, @standings, minimum)
  sold = counts.all.checked_sub(counts.nobody) else panic("those are among all the draws")
  @contested = sold.checked_sub(counts.alone) else panic("those draws are sales")
  @done += 1
  Takings {
    minimum,
    whole: counts.all,
    unsold: counts.nobody,
    proceeds: sold.mul(nat(minimum)).add(@premium),
  }
}

// Works out who wins at the minimum that it has reached, from the offer at the one before, if any.
fn Sweep.wins(self, mills: [Mill], minimums: [Cents], higher: read Offer?) -> List<Nat> {
  spec at = @done - 1
  proved require @done > 0, @has_done(mills, minimums, @done)
  proved require if higher is some(above) {
    above.takings.minimum == price_above(minimums, at) and above.is_exact(mills)
  } else {
    at == 0
  }

  claim result.size == mills.size
  claim every index in 0..mills.size {
    result[index].value() == expected.wins(mills, minimums[at], index)
  }

  minimum = minimums[@done - 1]
  proof no_bids_in_gap(mills, minimums, at)
  proof lowering(mills, minimum, price_above(minimums, at))
  proof if at == 0 { out_of_reach(mills, price_above(minimums, 0)) }

  // Whoever wins at the higher minimum still does, so only the draws that top out here are new.
  List.filled_by(mills.size, index => {
    new_wins = wins_with(mills, @shares, @standings, index, minimum)
    if higher is some(above) { above.wins[index].add(new_wins) } else { new_wins }
  })
}

// The weight of a mill's bids that fall short of a price, that equal it, and that reach it.
data Standing { short: Nat, equal: Nat, reaching: Nat }

fn Standing.out_of_reach(bidder: Mill) -> Standing {
  Standing {
    short: bidder.weight_between(no_bid, Int.max_value()),
    equal: nat(0),
    reaching: nat(0),
  }
}

// Moves each mill's standing down to the next price, which saves adding up all its bids again.
fn lowered(weights: [Map<Int, Nat>], higher: [Standing], price: Cents) -> List<Standing> {
  List.filled_by(weights.size, index => {
    equal = weights[index].get(price) else nat(0)
    short = higher[index].short.checked_sub(equal) else panic("those bids were short before")
    Standing { short, equal, reaching: higher[index].reaching.add(equal) }
  })
}

// The weight of all the draws, of those in which no mill reaches a price, and of those in which
// just one does.
data Counts { all: Nat, nobody: Nat, alone: Nat }

fn weigh_counts(mills: [Mill], shares: Shares, standings: [Standing], price: Cents) -> Counts {
  proved require are_shares(shares, mills.size), are_standings(standings, mills, price)
  claim result.all.value() == weight_of_counts(mills, price, 0, mills.size)
  claim result.nobody.value() == weight_of_counts(mills, price, 0, 0)
  claim result.alone.value() == weight_of_counts(mills, price, 1, 1)

  var all = shares.parts, nobody = shares.parts, alone = nat(0)
  for at, each in standings {
    invariant all.value() == shares.parts.value() * all_draws(standings[..at])
    invariant nobody.value() == shares.parts.value() * none_reach(standings[..at])
    invariant alone.value() == shares.parts.value() * one_reaches(standings[..at])

    all = all.mul(each.short.add(each.reaching))
    alone = alone.mul(each.short).add(nobody.mul(each.reaching))
    nobody = nobody.mul(each.short)
  }

  proof counting_by_mill(mills, standings, shares.parts, price)
  Counts { all, nobody, alone }
}

// Weighs the draws in which this mill bids `price` and none bids more, each by the mill's share.
fn wins_with(
  mills: [Mill],
  shares: Shares,
  standings: [Standing],
  winner: Size,
  price: Cents,
) -> Nat {
  proved require winner < mills.size, are_shares(shares, mills.size)
  proved require are_standings(standings, mills, price)
  claim result.value() == weight_won_with(mills, winner, price)

  if standings[winner].equal.is_zero() {
    proof never_wins_with(mills, winner, price)
    return nat(0)
  }

  splits = List.filled_by(mills.size, index => Split {
    short: if index == winner { nat(0) } else { standings[index].short },
    reaching: standings[index].equal,
  })

  proof mixing_shares(mills, splits, shares, winner, price)
  weigh(splits, shares.by_ties)
}

// A win is cut into so many parts that any number of tied mills can share them equally.
// `by_ties[k]` is what each of k tied mills gets.
data Shares { parts: Nat, by_ties: List<Nat> }

fn Shares.among(mill_count: Size) -> Shares {
  claim are_shares(result, mill_count)

  var parts = nat(1), by_ties: List<Nat> = [nat(0)]
  for ties in 1..mill_count + 1 {
    invariant are_shares(Shares { parts, by_ties }, ties - 1)

    by_ties = by_ties.map(share => share.mul(nat(ties))) + [parts]
    parts = parts.mul(nat(ties))
  }

  Shares { parts, by_ties }
}

// The weight of a mill's bids that fall short of some price, and of those that reach it. A bid
// that's in neither rules its draws out.
data Split { short: Nat, reaching: Nat }

// Adds up each draw's weight times `payoffs[k]`, where k of its mills reach the price.
fn weigh(splits: [Split], payoffs: [Nat]) -> Nat {
  require payoffs.size == splits.size + 1
  claim result.value() == mixed(splits, payoffs, 0)

  // `totals[k]` is the sum for the mills so far, supposing that k of the others reach the price.
  var totals = copy payoffs
  for at, split in splits {
    invariant every others in 0..totals.size {
      totals[others].value() == mixed(splits[..at], payoffs, others)
    }

    totals = List.filled_by(totals.size - 1, others => {
      split.short.mul(totals[others]).add(split.reaching.mul(totals[others + 1]))
    })
  }

  totals[0]
}
