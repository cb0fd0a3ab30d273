// The model's market as the officer would write it, and the report that should come back. Like the
// model, it shares no logic with the program.
import ./helpers
import ./model { Market }
import ./model_afresh { Totals }
import ./model_kept { Exact, Figures }

// The mills' rows are interleaved, and a valuation may be listed twice or have no chance.
pub fn table_of(market: Market) -> Text {
  var rows = List<(Int, Text)>()
  for index, bidder in market.bidders {
    present = bidder.chances.filter(chance => chance.price is not none)
    attends = present.sum(chance => Int(chance.weight))
    seasons = bidder.chances.sum(chance => Int(chance.weight))
    rows.push((0, "Mill {index},{attends}/{seasons},0.10,{if attends == 0 { 1 } else { 0 }}\n"))
    for at, chance in bidder.chances {
      price = chance.price else continue
      valuation = in_hundredths(price * model.cents_per_price)
      rows.push((at + 1, "MILL {index},,{valuation},{chance.weight}/{attends}\n"))
    }
  }

  rows.sort_by(((turn, _)) => turn)
  helpers.header + rows.map(((_, row)) => row).join("")
}

data Section { minimum: Int, tries_again: Bool, lines: List<Text> }

// Returns the lines that aren't blank, with one space between words.
pub fn lines_of(
  market: Market,
  cost: Int,
  unsold_value: Int,
  seasons: Int,
  given: [Int],
) -> List<Text> {
  steps = model_afresh.steps_of(market, given, cost, unsold_value, seasons)
  lay_out(
    whole_plan(model_afresh.hold(steps, cost, unsold_value), unsold_value),
    steps.map(step => {
      tally = step.tally
      lines = odds(tally.wins.map(win => i128(win)), tally.unsold, tally.whole) + [
        amount("Expected proceeds", tally.proceeds, tally.whole),
        amount(label_if_unsold(unsold_value), step.if_unsold, step.scale),
        amount("Expected net value", step.worth, step.scale * tally.whole),
      ]

      Section { minimum: step.minimum, tries_again: step.tries_again(unsold_value), lines }
    }),
  )
}

// The same, for mills that keep their valuations.
pub fn kept_lines_of(
  market: Market,
  cost: Int,
  unsold_value: Int,
  seasons: Int,
  given: [Int],
) -> List<Text> {
  worlds = model_kept.worlds_of(market)
  steps = model_kept.steps_of(worlds, given, cost, unsold_value, seasons)
  overall = model_kept.hold(worlds, model_kept.minimums_asked(steps, unsold_value), cost)
  var between: List<(Text, Exact)> = [("Expected cost of waiting", overall.waiting)]
  if unsold_value > 0 {
    between.push(("Expected unsold value", overall.unsold.times(model_kept.exact(unsold_value))))
  }

  opening: List<Text> = ["Mills keep their valuations from season to season."]
  opening + lay_out(
    kept_figures(overall, between, overall.net_value(unsold_value)),
    steps.map(step => Section {
      minimum: step.minimum,
      tries_again: step.if_unsold.is_above(model_kept.exact(unsold_value)),
      lines: kept_figures(
        step.figures,
        [(label_if_unsold(unsold_value), step.if_unsold)],
        step.worth,
      ),
    }),
  )
}

fn label_if_unsold(unsold_value: Int) -> Text {
  if unsold_value == 0 { "Value of trying again" } else { "Value if unsold" }
}

// The two kinds of section differ in the amounts that come between the proceeds and the net value.
fn kept_figures(figures: Figures, between: [(Text, Exact)], net: Exact) -> List<Text> {
  var sold = model_kept.exact(0), lines = List<Text>()
  for index, win in figures.wins {
    sold = sold.plus(win)
    lines.push(chance("to Mill {index}", win.above, win.below))
  }

  lines.insert(0, chance("Sale", sold.above, sold.below))
  lines += [
    chance("No sale", figures.unsold.above, figures.unsold.below),
    amount("Expected proceeds", figures.proceeds.above, figures.proceeds.below),
  ]

  for (label, value) in between { lines.push(amount(label, value.above, value.below)) }
  lines + [amount("Expected net value", net.above, net.below)]
}

fn lay_out(overall: [Text], sections: [Section]) -> List<Text> {
  var lines: List<Text> = ["Attempt Minimum If unsold"]
  for at, section in sections {
    next = if at == sections.size - 1 {
      "no attempts are left"
    } else if section.tries_again {
      "offer it again next season"
    } else {
      "give up, since waiting doesn't pay"
    }

    lines.push("{at + 1} {in_hundredths(section.minimum)} {next}")
  }

  lines.push("The whole plan")
  lines.extend(overall)
  for at, section in sections {
    anyway = sections[..at].any(earlier => not earlier.tries_again)
    aside = if anyway { ", if the lot is offered again anyway" } else { "" }
    lines.push("Attempt {at + 1}, at a minimum of {in_hundredths(section.minimum)}{aside}")
    lines += section.lines
  }

  lines
}

fn whole_plan(totals: Totals, unsold_value: Int) -> List<Text> {
  Totals { whole, wins, unsold, proceeds, waiting } = totals
  expected_unsold = unsold * unsold_value
  var lines = odds(wins, unsold, whole) + [
    amount("Expected proceeds", proceeds, whole),
    amount("Expected cost of waiting", waiting, whole),
  ]

  if unsold_value > 0 {
    lines.push(amount("Expected unsold value", expected_unsold, whole))
  }

  lines + [amount("Expected net value", proceeds - waiting + expected_unsold, whole)]
}

fn odds(wins: [i128], unsold: i128, whole: i128) -> List<Text> {
  var sold: i128 = 0, lines = List<Text>()
  for index, win in wins {
    sold += win
    lines.push(chance("to Mill {index}", win, whole))
  }

  lines.insert(0, chance("Sale", sold, whole))
  lines + [chance("No sale", unsold, whole)]
}

fn chance(label: Str, part: i128, whole: i128) -> Text {
  percent = if 0 < part * 20_000 < whole {
    "<0.01"
  } else if 0 < (whole - part) * 20_000 <= whole {
    ">99.99"
  } else {
    in_hundredths(nearest(part * 10_000, whole))
  }

  "{label} {percent}% exactly {reduced(part, whole)}"
}

fn amount(label: Str, cents: i128, whole: i128) -> Text {
  "{label} {in_hundredths(nearest(cents, whole))} exactly {reduced(cents, whole * 100)}"
}

fn nearest(above: i128, below: i128) -> Int { Int(above / below) + Int(above % below * 2 >= below) }

pub fn in_hundredths(count: Int) -> Text { "{count / 100}.{(count % 100).zero_pad(2)}" }

fn reduced(above: i128, below: i128) -> Text {
  var common = above, rest = below
  while rest != 0 { common = replace(edit rest, common % rest) }
  if common == below { "{above / common}" } else { "{above / common}/{below / common}" }
}
