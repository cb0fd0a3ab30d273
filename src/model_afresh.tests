// A slow, plain model of the plan for mills that value the lot afresh each season. It shares no
// logic with the program.
import ./model { Market, Tally }

// `if_unsold` is out of `scale`, and `worth` is out of `scale` times the tally's whole.
pub data Step { minimum: Int, tally: Tally, scale: i128, if_unsold: i128, worth: i128 }

// Each season takes the officer's price for it, or the last. If none were given, then of the
// valuations that do best it takes the lowest that isn't below the value of trying again. The
// unsold value is a choice too, if it's above them all.
pub fn steps_of(
  market: Market,
  given: [Int],
  cost: Int,
  unsold_value: Int,
  seasons: Int,
) -> List<Step> {
  var steps = List<Step>(), scale: i128 = 1, if_unsold: i128 = unsold_value
  var choices = valuations_of(market)
  if choices.all(each => each < unsold_value) { choices.push(unsold_value) }

  for season in reverse 0..seasons {
    own = given.get(season) else given.last()
    minimums: List<Int> = if own is some(chosen) { [chosen] } else { choices }
    tried = minimums.map(minimum => {
      tally = market.tally(minimum)
      worth = scale * tally.proceeds + if_unsold * tally.unsold
      Step { minimum, tally, scale, if_unsold, worth }
    })

    best = tried.filter(each => tried.all(other => other.worth <= each.worth))
    step = best.first_where(each => own is not none or scale * each.minimum >= if_unsold)
      else panic("one of the best valuations reaches the value of trying again")
    scale *= step.tally.whole
    if_unsold = max(step.worth - scale * cost, scale * unsold_value)
    steps.insert(0, step)
  }

  steps
}

pub fn Step.tries_again(self, unsold_value: Int) -> Bool { @if_unsold > @scale * unsold_value }

fn valuations_of(market: Market) -> List<Int> {
  prices = market.bidders.flat_map(bidder => bidder.chances.filter_map(chance => chance.price))
  if prices.is_empty() { [0] } else { prices.map(price => price * model.cents_per_price).sorted() }
}

// Each number is out of `whole`.
pub data Totals { whole: i128, wins: List<i128>, unsold: i128, proceeds: i128, waiting: i128 }

// Holds the attempts in turn, until the lot sells or the plan gives up.
pub fn hold(steps: [Step], cost: Int, unsold_value: Int) -> Totals {
  whole = steps[0].scale * steps[0].tally.whole
  var wins = steps[0].tally.wins.map(_ => i128(0))
  var unsold = whole, proceeds: i128 = 0, waiting: i128 = 0
  for step in steps {
    reached = unsold / step.tally.whole
    for index, win in step.tally.wins { wins[index] += reached * win }
    proceeds += reached * step.tally.proceeds
    unsold = reached * step.tally.unsold
    if not step.tries_again(unsold_value) { break }
    waiting += unsold * cost
  }

  Totals { whole, wins, unsold, proceeds, waiting }
}

// What the forest expects to clear if it holds these auctions in turn until the lot sells, and
// keeps it if they all fail. It's out of `whole` to the power `seasons`.
pub fn net_value(auctions: [Tally], cost: Int, unsold_value: Int, seasons: Int) -> i128 {
  var net: i128 = 0, reaching: i128 = 1
  for season in 0..seasons {
    whole = auctions[0].whole
    net *= whole
    if season < auctions.size {
      net += reaching * (auctions[season].proceeds - if season > 0 { cost * whole } else { 0 })
      reaching *= auctions[season].unsold
    } else {
      reaching *= whole
    }
  }

  net + reaching * unsold_value
}

// The most that any list of minimums clears. A shorter list gives up early.
pub fn best_net_value(market: Market, cost: Int, unsold_value: Int, seasons: Int) -> i128 {
  choices = List.filled_by(model.top_cents + 2, minimum => market.tally(minimum))
  var schedules: List<List<Tally>> = [[]], most: i128 = 0
  for _ in 0..seasons {
    schedules = schedules.flat_map(earlier => choices.map(choice => earlier + [choice]))
    for schedule in schedules {
      most = max(most, net_value(schedule, cost, unsold_value, seasons))
    }
  }

  most
}
