// A slow, plain model of mills that keep their valuations. It lists every combination of
// valuations, and holds the attempts for each. It shares no logic with the program.
import ./model { Bidder, Chance, Market, Tally }

// A fraction in its lowest terms.
pub data Exact { above: i128, below: i128 }

pub fn exact(above: i128, below: i128 = 1) -> Exact {
  common = common_factor(above, below)
  Exact { above: above / common, below: below / common }
}

fn common_factor(first: i128, second: i128) -> i128 {
  var common = max(first, -first), rest = second
  while rest != 0 { common = replace(edit rest, common % rest) }
  common
}

pub fn Exact.plus(self, other: Exact) -> Exact {
  below = @below / common_factor(@below, other.below) * other.below
  exact(@above * (below / @below) + other.above * (below / other.below), below)
}

pub fn Exact.minus(self, other: Exact) -> Exact { @plus(exact(-other.above, other.below)) }

pub fn Exact.times(self, other: Exact) -> Exact {
  (first, second) = (exact(@above, other.below), exact(other.above, @below))
  exact(first.above * second.above, first.below * second.below)
}

pub fn Exact.is_above(self, other: Exact) -> Bool { @minus(other).above > 0 }

// One valuation for each mill, and the chance of that. `auctions[m]` is at a minimum of m cents.
pub data World { chance: Exact, valuations: List<Int>, auctions: Frozen<List<Tally>> }

pub fn worlds_of(market: Market) -> List<World> {
  var drawn: List<(Exact, List<Bidder>)> = [(exact(1), [])]
  for bidder in market.bidders {
    drawn = drawn.flat_map(((chance, earlier)) => {
      settled(bidder).map(((own, fixed)) => (chance.times(own), earlier + [fixed]))
    })
  }

  drawn.map(((chance, bidders)) => World {
    chance,
    valuations: bidders
      .flat_map(bidder => bidder.chances.filter_map(each => each.price))
      .map(price => price * model.cents_per_price),
    auctions: Frozen.of(
      List.filled_by(model.top_cents + 2, cents => Market { bidders }.tally(cents))
    ),
  })
}

// Returns the chance of each valuation, and the mill as it is once that's the one that it keeps.
fn settled(bidder: Bidder) -> List<(Exact, Bidder)> {
  present = bidder.chances.filter(chance => chance.price is not none)
  if present.is_empty() { return [(exact(1), bidder)] }

  present.map(kept => {
    chances = bidder.chances.map(each => {
      if each.price is none { each } else { Chance { price: kept.price, weight: each.weight } }
    })

    (exact(kept.weight, present.sum(each => Int(each.weight))), Bidder { chances })
  })
}

pub data Figures { wins: List<Exact>, unsold: Exact, proceeds: Exact, waiting: Exact }

// Holds auctions at these minimums until the lot sells, in every world.
pub fn hold(worlds: [World], minimums: [Int], cost: Int) -> Figures {
  var wins = worlds[0].auctions[0].wins.map(_ => exact(0))
  var unsold = exact(0), proceeds = exact(0), waiting = exact(0)
  for world in worlds {
    var reached = world.chance
    for season, minimum in minimums {
      tally = world.auctions[minimum]
      if season > 0 { waiting = waiting.plus(reached.times(exact(cost))) }
      for index, win in tally.wins {
        wins[index] = wins[index].plus(reached.times(exact(win, tally.whole)))
      }

      proceeds = proceeds.plus(reached.times(exact(tally.proceeds, tally.whole)))
      reached = reached.times(exact(tally.unsold, tally.whole))
    }

    unsold = unsold.plus(reached)
  }

  Figures { wins, unsold, proceeds, waiting }
}

// Returns the worlds' chances given that an attempt failed, unless it couldn't have.
fn given_failure(worlds: [World], minimum: Int) -> List<World> {
  unsold = hold(worlds, [minimum], 0).unsold
  if unsold == exact(0) { return worlds }

  worlds
    .map(world => {
      both = hold([world], [minimum], 0).unsold
      World { ..world, chance: both.times(exact(unsold.below, unsold.above)) }
    })
    .filter(world => world.chance != exact(0))
}

pub fn valuations_in(worlds: [World]) -> List<Int> {
  var valuations = worlds.flat_map(world => world.valuations).sorted()
  valuations.dedup()
  if valuations.is_empty() { [0] } else { valuations }
}

// The unsold value counts only where every auction has failed.
pub fn Figures.net_value(self, unsold_value: Int) -> Exact {
  @proceeds.minus(@waiting).plus(@unsold.times(exact(unsold_value)))
}

pub data Step { minimum: Int, figures: Figures, if_unsold: Exact, worth: Exact }

// Each season takes the officer's price for it, or the last. If none were given, it takes the best
// valuation, or the unsold value if that's above them all. Among equals it's the lowest that isn't
// below its own value of trying again, or the highest should they all be below it.
pub fn steps_of(
  worlds: [World],
  given: [Int],
  cost: Int,
  unsold_value: Int,
  seasons: Int,
) -> List<Step> {
  if seasons == 0 { return [] }

  var minimums: List<Int> = if given.is_empty() { valuations_in(worlds) } else { [given[0]] }
  if given.is_empty() and minimums.all(each => each < unsold_value) { minimums.push(unsold_value) }

  plans = minimums.map(minimum => {
    still_given = if given.size > 1 { given[1..] } else { given }
    later = steps_of(given_failure(worlds, minimum), still_given, cost, unsold_value, seasons - 1)
    gain = (later.first()?.worth else exact(0)).minus(exact(cost))
    if_unsold = if gain.is_above(exact(unsold_value)) { gain } else { exact(unsold_value) }
    figures = hold(worlds, [minimum], cost)
    worth = figures.proceeds.plus(figures.unsold.times(if_unsold))
    first: List<Step> = [Step { minimum, figures, if_unsold, worth }]
    first + later
  })

  best = plans.filter(each => not plans.any(other => other[0].worth.is_above(each[0].worth)))
  best.first_where(each => not each[0].if_unsold.is_above(exact(each[0].minimum)))
    else best[best.size - 1]
}

// The minimums up to the first attempt after which the plan gives up.
pub fn minimums_asked(steps: [Step], unsold_value: Int) -> List<Int> {
  last = steps.find_where(step => step.if_unsold == exact(unsold_value))
    else panic("the plan has to end")
  steps[..last + 1].map(step => step.minimum)
}
