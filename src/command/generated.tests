// Generated tables and options, whose reports are compared with the plain model's or each other.
import server/scenarios { CommandResult, run_command }
import ../model { Bidder, Chance, Cost, Market, Minimum, Price, Seasons, UnsoldValue }
import ../model_report { in_hundredths }
import ./tool { minimums_in, plain_lines, with_tool }

// An unsold value of 0 is left to the default.
fn options_for(cost: Int, unsold_value: Int, seasons: Int) -> Text {
  options = "-w {in_hundredths(cost)} -n {seasons}"
  if unsold_value == 0 { options } else { "{options} -u {in_hundredths(unsold_value)}" }
}

test "every line of the report is what the plain model says" (
  market: Market,
  cost: Cost,
  seasons: Seasons,
  minimums: [Minimum; 3],
  drawn_value: UnsoldValue,
) with scenarios {
  unsold_value = each(0, Int(drawn_value))
  with_tool(() => {
    for count in 0..=seasons {
      chosen = minimums[..count].map(minimum => Int(minimum))
      var options = options_for(cost, unsold_value, seasons)
      if count > 0 {
        options.add(" -m {chosen.map(cents => in_hundredths(cents)).join("/")}")
      }

      ran = run_command(options, input: model_report.table_of(market))
      if market.bidders.is_empty() {
        expect ran == CommandResult { exit_code: 1, stderr: "timber: no mills are listed\n" }
      } else {
        expect ran.exit_code == 0 and ran.stderr == ""
        expect plain_lines(ran.stdout)
          == model_report.lines_of(market, cost, unsold_value, seasons, chosen)

        keeping = run_command("{options} -k", input: model_report.table_of(market))
        expect keeping.exit_code == 0 and keeping.stderr == ""
        expect plain_lines(keeping.stdout)
          == model_report.kept_lines_of(market, cost, unsold_value, seasons, chosen)
      }
    }
  })
}

// Few generated markets have equally good minimums, but most do once two mills are sure to come.
test "of equally good minimums, the report has the one that the plain model chooses" (
  sure_price: Price,
  third: Bidder,
  fourth: Bidder,
  cost: Cost,
  seasons: Seasons,
  drawn_value: UnsoldValue,
) with scenarios {
  unsold_value = each(0, Int(drawn_value))
  sure = Bidder { chances: [Chance { price: sure_price, weight: 1 }] }
  market = Market { bidders: [sure, sure, third, fourth] }
  with_tool(() => {
    options = options_for(cost, unsold_value, seasons)
    ran = run_command(options, input: model_report.table_of(market))
    expect ran.exit_code == 0 and ran.stderr == ""
    expect plain_lines(ran.stdout) == model_report.lines_of(market, cost, unsold_value, seasons, [])

    keeping = run_command("{options} -k", input: model_report.table_of(market))
    expect keeping.exit_code == 0 and keeping.stderr == ""
    expect plain_lines(keeping.stdout)
      == model_report.kept_lines_of(market, cost, unsold_value, seasons, [])
  })
}

test "the recommended minimums, given back, print the same report" (
  market: Market,
  cost: Cost,
  seasons: Seasons,
  drawn_value: UnsoldValue,
) with scenarios {
  unsold_value = each(0, Int(drawn_value))
  if market.bidders.is_empty() { return }

  with_tool(() => {
    for keeps in ["", " -k"] {
      options = options_for(cost, unsold_value, seasons) + keeps
      best = run_command(options, input: model_report.table_of(market))
      prices = minimums_in(best.stdout).map(title => "{title.cut(',').0}").join("/")
      expect best.exit_code == 0
      expect run_command("{options} -m {prices}", input: model_report.table_of(market)) == best
    }
  })
}

test "with one attempt, or one valuation for each mill, -k changes only the opening lines" (
  market: Market,
  cost: Cost,
  seasons: Seasons,
  drawn_value: UnsoldValue,
) with scenarios {
  unsold_value = each(0, Int(drawn_value))
  if market.bidders.is_empty() { return }

  decided = Market {
    bidders: market.bidders.map(bidder => {
      only = bidder.chances.filter_map(chance => chance.price).first()
      Bidder {
        chances: bidder.chances.map(chance => {
          if chance.price is none { chance } else { Chance { ..chance, price: only } }
        }),
      }
    }),
  }

  with_tool(() => {
    for (mills, attempts) in [(market, 1), (decided, Int(seasons))] {
      options = options_for(cost, unsold_value, attempts)
      afresh = run_command(options, input: model_report.table_of(mills)).stdout
      expect run_command("{options} -k", input: model_report.table_of(mills)) == CommandResult {
        stdout: "Mills keep their valuations from season to season.\n\n{afresh}",
      }
    }
  })
}
