// What a plan comes to over all of its attempts.
import big { Nat }
import ./auction { Offer, totals_one }
import ./beliefs { Beliefs }
import ./drawn_once
import ./fraction { nat }
import ./kept
import ./mill { Mill }
import ./plan { Attempt }
import ./series
import ./terms { Terms }

part proofs/outlook

// Each Nat is a numerator over `whole`.
pub data Outlook {
  whole: Nat,
  wins: List<Nat>,  // each mill's chance of getting the lot
  unsold: Nat,      // the chance that nobody does
  proceeds: Nat,    // the expected price, in cents
  waiting: Nat,     // the expected cost of waiting, in cents
}

// Its numbers are what comes of holding auctions at these minimums until the lot sells.
pub spec fn Outlook.is_exact(self, mills: [Mill], minimums: [Int], waiting_cost: Int) -> Bool {
  @has_sales_of(mills, minimums)
    and @waiting.value() == series.waiting(mills, minimums, waiting_cost)
}

pub spec fn Outlook.has_sales_of(self, mills: [Mill], minimums: [Int]) -> Bool {
  @whole.value() == series.whole(mills, minimums)
    and @unsold.value() == series.unsold(mills, minimums)
    and @proceeds.value() == series.proceeds(mills, minimums)
    and @wins.size == mills.size
    and every index in 0..mills.size { @wins[index].value() == series.wins(mills, minimums, index) }
}

// The same, if each mill's valuation is drawn only once.
pub spec fn Outlook.is_exact_if_kept(
  self,
  start: Beliefs,
  minimums: [Int],
  waiting_cost: Int,
) -> Bool {
  @has_kept_sales_of(start, minimums)
    and @waiting.value() == drawn_once.waiting(start, [], minimums, waiting_cost)
}

pub spec fn Outlook.has_kept_sales_of(self, start: Beliefs, minimums: [Int]) -> Bool {
  @whole.value() == drawn_once.whole(start, [], minimums.size)
    and @unsold.value() == drawn_once.unsold(start, [], minimums)
    and @proceeds.value() == drawn_once.proceeds(start, [], minimums)
    and @wins.size == start.present.size
    and every index in 0..@wins.size {
      @wins[index].value() == drawn_once.wins(start, [], minimums, index)
    }
}

// Follows the attempts until the plan gives up.
pub fn Outlook.of(mills: [Mill], attempts: [Attempt], terms: Terms) -> Outlook {
  spec cost = terms.waiting_cost
  proved require every attempt in attempts { attempt.is_exact(mills) }
  proved require plan.counts_trying_again(attempts, terms)
  claim totals_one(result.wins, result.unsold, result.whole)
  claim result.is_exact(mills, plan.minimums_asked(attempts, terms), cost)

  var outlook = Outlook.at_first(mills.size)
  spec var asked: List<Int> = []
  for at, attempt in attempts {
    invariant at < attempts.size
    invariant asked + plan.minimums_asked(attempts[at..], terms)
      == plan.minimums_asked(attempts, terms)
    invariant totals_one(outlook.wins, outlook.unsold, outlook.whole)
    invariant outlook.is_ready_after(mills, asked, cost)

    proof auction.exact_odds_total_one(mills, attempt.offer)
    spec before = outlook
    outlook = outlook.followed_by(attempt.offer, attempt.offer.takings.whole, outlook.unsold)
    proof following_is_exact(mills, asked, cost, before, attempt.offer, outlook)
    spec asked = asked + [attempt.minimum()]
    if not attempt.tries_again(terms) { break }
    outlook.waiting = outlook.waiting.add(outlook.unsold.mul(nat(terms.waiting_cost)))
  }

  outlook
}

// The same, for mills that keep their valuations.
pub fn Outlook.of_kept(start: Beliefs, attempts: [Attempt], terms: Terms) -> Outlook {
  spec cost = terms.waiting_cost
  spec minimums = plan.minimums_of(attempts)
  proved require kept.are_exact(attempts, start, minimums, terms)
  claim totals_one(result.wins, result.unsold, result.whole)
  claim result.is_exact_if_kept(start, plan.minimums_asked(attempts, terms), cost)

  season = start.season_weight()
  var outlook = Outlook.at_first(start.present.size)
  spec var asked: List<Int> = []
  for at, attempt in attempts {
    invariant at < attempts.size and asked.size == at
    invariant asked + plan.minimums_asked(attempts[at..], terms)
      == plan.minimums_asked(attempts, terms)
    invariant totals_one(outlook.wins, outlook.unsold, outlook.whole)
    invariant outlook.is_ready_if_kept(start, minimums, asked, cost)

    // A later offer's weights already count the chance of reaching it, unless there's none.
    scale = if at == 0 { attempt.offer.takings.whole } else { season }
    reached = nat(if outlook.unsold.is_zero() { 0 } else { 1 })
    spec before = outlook
    proof kept_scales_agree(start, minimums, asked, cost, before, attempt.offer)
    outlook = outlook.followed_by(attempt.offer, scale, reached)
    proof kept_following_is_exact(start, minimums, asked, cost, before, attempt.offer, outlook)
    spec asked = asked + [attempt.minimum()]
    if not attempt.tries_again(terms) { break }
    outlook.waiting = outlook.waiting.add(outlook.unsold.mul(nat(terms.waiting_cost)))
  }

  outlook
}

fn Outlook.at_first(mill_count: Size) -> Outlook {
  Outlook {
    whole: nat(1),
    wins: List.filled(mill_count, nat(0)),
    unsold: nat(1),
    proceeds: nat(0),
    waiting: nat(0),
  }
}

// Offers the lot once more, if it's still unsold. Multiplying the outlook's numbers by `scale`, and
// the offer's by `reached`, has to put them over one denominator.
fn Outlook.followed_by(self, offer: Offer, scale: Nat, reached: Nat) -> Outlook {
  require offer.wins.size == @wins.size
  proved require @unsold.value() * scale.value() == reached.value() * offer.takings.whole.value()
  proved require totals_one(@wins, @unsold, @whole),
    totals_one(offer.wins, offer.takings.unsold, offer.takings.whole)
  claim result.wins.size == @wins.size and totals_one(result.wins, result.unsold, result.whole)
  claim result.follows(self, offer, scale.value(), reached.value())

  wins = List.filled_by(@wins.size, index => {
    @wins[index].mul(scale).add(reached.mul(offer.wins[index]))
  })

  proof sum_of_blend(wins, @wins, scale.value(), offer.wins, reached.value())
  Outlook {
    whole: @whole.mul(scale),
    wins,
    unsold: reached.mul(offer.takings.unsold),
    proceeds: @proceeds.mul(scale).add(reached.mul(offer.takings.proceeds)),
    waiting: @waiting.mul(scale),
  }
}
