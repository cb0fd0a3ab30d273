// These tests run the real main on a simulated machine.
import server/scenarios { CommandResult, run_command, start_command, write_file }
import ./command/tool { minimums_in, plain_lines, two_mills, with_tool }
import ./helpers { header }
import ./model { Bidder, Chance, Cost, Market, Minimum, Price, Seasons, UnsoldValue }
import ./model_report { in_hundredths }

test "a table is read from a file or from standard input" with scenarios {
  expected = """
    Attempt  Minimum  If unsold
          1   100.00  no attempts are left

    The whole plan
      Sale                      75.00%  exactly 3/4
        to Alder                37.50%  exactly 3/8
        to Birch                37.50%  exactly 3/8
      No sale                   25.00%  exactly 1/4
      Expected proceeds          75.00  exactly 75
      Expected cost of waiting    0.00  exactly 0
      Expected net value         75.00  exactly 75

    Attempt 1, at a minimum of 100.00
      Sale                   75.00%  exactly 3/4
        to Alder             37.50%  exactly 3/8
        to Birch             37.50%  exactly 3/8
      No sale                25.00%  exactly 1/4
      Expected proceeds       75.00  exactly 75
      Value of trying again    0.00  exactly 0
      Expected net value      75.00  exactly 75

    """

  with_tool(() => {
    expect run_command("mills.csv -w 5 -n 1") == CommandResult { stdout: expected }
    expect run_command("-w 5 -n 1", input: two_mills) == CommandResult { stdout: expected }
    expect run_command("- -w 5 -n 1", input: two_mills) == CommandResult { stdout: expected }
  })
}

test "there are three attempts by default, and the waiting cost counts to the cent" with scenarios {
  with_tool(() => {
    text = run_command("mills.csv --waiting-cost 74.99").stdout
    expect text.contains("3   100.00  no attempts are left\n")
    expect text.contains("Value of trying again    0.01  exactly 1/100\n")
  })
}

test "--minimum shows what comes of the officer's own price" with scenarios {
  with_tool(() => {
    text = run_command("mills.csv -w 5 -n 1 --minimum 50.50").stdout
    expect text.contains("Attempt 1, at a minimum of 50.50\n")
    expect text.contains("Expected proceeds        65.25  exactly 261/4\n")
  })
}

test "an empty price, or more prices than attempts, is a wrong option" with scenarios {
  with_tool(() => {
    expect run_command("mills.csv -w 6000 -n 2 -m 52000/46000/40000") == CommandResult {
      exit_code: 2,
      stderr: "timber: --minimum has more prices than there are attempts (see --help)\n",
    }

    for prices in ["4/3/2/1", "60/", "/60", "60//50", "60/5,000", "60/5e1"] {
      refused = run_command("mills.csv -w 5 -m {prices}")
      expect refused.exit_code == 2 and refused.stdout == ""
      expect refused.stderr.starts_with("timber: --minimum has ")
    }
  })
}

// Alder and Birch always come, so any minimum up to 50,000 does equally well.
const sure_pair = "{header}Alder,1,50000,1\nBirch,1,50000,1\n"

const wavering_pair =
  "{header}Alder,1,50000,1/2\nAlder,,50000.01,1/2\nBirch,1,50000,1/2\nBirch,,50000.01,1/2\n"

const low_cedar = "Cedar,1/2,10000,1\n"
const varied_cedar = "Cedar,1/2,10000,1/2\nCedar,,44000,1/4\nCedar,,47000,1/4\n"

test "no recommended minimum is below the value of trying again" with scenarios {
  with_tool(() => {
    text = run_command("-w 6000 -n 3", input: sure_pair + low_cedar).stdout
    expect minimums_in(text) == ["50,000.00", "50,000.00", "10,000.00"]
    expect text.count("Value of trying again  44,000.00  exactly 44000\n") == 2
  })
}

test "a minimum may equal the exact value of trying again, but not the rounded one" with scenarios {
  with_tool(() => {
    equal = run_command("-w 6000 -n 2", input: sure_pair + varied_cedar).stdout
    expect equal.contains("Value of trying again  44,000.00  exactly 44000\n")
    expect minimums_in(equal) == ["44,000.00", "10,000.00"]

    above = run_command("-w 6000 -n 2", input: wavering_pair + varied_cedar).stdout
    expect above.contains("Value of trying again  44,000.00  exactly 17600001/400\n")
    expect minimums_in(above) == ["47,000.00", "10,000.00"]
  })
}

test "--minimum is used even if it's below the value of trying again" with scenarios {
  with_tool(() => {
    text = run_command("-w 6000 -n 2 -m 10000", input: sure_pair + low_cedar).stdout
    expect text.contains("Value of trying again  44,000.00  exactly 44000\n")
    expect minimums_in(text) == ["10,000.00", "10,000.00"]
  })
}

test "a mistake in the table exits with 1" with scenarios {
  with_tool(() => {
    expect run_command("-w 5", input: "{header}Alder,1,60,50%\n") == CommandResult {
      exit_code: 1,
      stderr: "timber: line 2: the chances for Alder total 1/2, and not 1\n",
    }

    write_file("latin.csv", concat([header, [0xe9], ",1,60,1\n"]))
    expect run_command("latin.csv -w 5")
      == CommandResult { exit_code: 1, stderr: "timber: the table isn't UTF-8\n" }
  })
}

test "a missing file or a wrong option exits with 2" with scenarios {
  with_tool(() => {
    expect run_command("x -w 5")
      == CommandResult { exit_code: 2, stderr: "timber: \"x\": no such file or folder\n" }

    for options in ["", "-w -1", "-w 0.001", "-w much", "-w 5 -n 0", "-w 5 -m -1"] {
      refused = run_command("mills.csv {options}")
      expect refused.exit_code == 2 and refused.stdout == ""
    }
  })
}

test "52.000 is refused, and not read as 52" with scenarios {
  with_tool(() => {
    expect run_command("-w 5", input: "{header}Alder,1,52.000,1\n").exit_code == 1
    expect run_command("mills.csv -w 5 -m 52.000").exit_code == 2
    expect run_command("mills.csv -w 52.000") == CommandResult {
      exit_code: 2,
      stderr: "timber: --waiting-cost has to be an amount such as 6000 or 6000.50 (see --help)\n",
    }
  })
}

test "a valuation with an exponent is a mistake in the table" with scenarios {
  with_tool(() => {
    expect run_command("-w 6000", input: "{header}Alder,1,50000,1\nBirch,1,1.23E+05,1\n")
      == CommandResult {
        exit_code: 1,
        stderr: "timber: line 3: the valuation has to be an amount such as 52000 or 52000.50, "
          + "but it's \"1.23E+05\"\n",
      }
  })
}

test "an amount with an exponent is a wrong option" with scenarios {
  misfit = "has to be an amount such as 6000 or 6000.50"
  with_tool(() => {
    expect run_command("mills.csv -w 6e3")
      == CommandResult { exit_code: 2, stderr: "timber: --waiting-cost {misfit} (see --help)\n" }
    expect run_command("mills.csv -w 6000 -m 5.2E+04") == CommandResult {
      exit_code: 2,
      stderr: "timber: --minimum {misfit}, or several with slashes between (see --help)\n",
    }
  })
}

test "the unsold value is read as the waiting cost is" with scenarios {
  with_tool(() => {
    for amount in ["4.5E+04", "-1", "0.001", "52.000", "45,000", "45/40", "much"] {
      expect run_command("mills.csv -w 6000 -u {amount}") == CommandResult {
        exit_code: 2,
        stderr: "timber: --unsold-value has to be an amount such as 6000 or 6000.50 (see --help)\n",
      }
    }

    expect run_command("--help").stdout.contains("-u, --unsold-value AMOUNT")
  })
}

test "no mill gets a lot that's worth more unsold than it would pay" with scenarios {
  with_tool(() => {
    text = run_command("mills.csv -w 0 -n 2 -u 100.01 {each("", "-k")}").stdout
    expect text.contains("1   100.01  give up, since waiting doesn't pay\n")
    expect minimums_in(text) == ["100.01", "100.01, if the lot is offered again anyway"]
    expect plain_lines(text).count(line => line == "No sale 100.00% exactly 1") == 3
    expect plain_lines(text).has("Expected unsold value 100.01 exactly 10001/100")
  })
}

test "an exponent in another column is ignored" with scenarios {
  with_tool(() => {
    noted = "mill,attendance,valuation,chance,note\nAlder,1,123456.50,1,1.23E+05\n"
    ran = run_command("-w 6000 -n 1", input: noted)
    expect ran.stdout.contains("1  123,456.50  no attempts are left\n")
    expect ran == run_command("-w 6000 -n 1", input: "{header}Alder,1,123456.50,1\n")
  })
}

// The waiting cost is so high that these would be quick to run, if they weren't refused.
test "a price that's given to -n in place of -m is refused" with scenarios {
  with_tool(() => {
    for attempts in [1001, 5200] {
      refused = run_command("mills.csv -w 500 -n {attempts}")
      expect refused.exit_code == 2 and refused.stdout == ""
    }
  })
}

test "a reader that goes away ends the tool with 141" with scenarios {
  with_tool(() => {
    process = start_command("mills.csv -w 5")
    process.close_output()
    expect process.wait_for_exit(1m) == 141
  })
}

// An unsold value of 0 is left to the default.
fn options_for(cost: Int, unsold_value: Int, seasons: Int) -> Text {
  options = "-w {in_hundredths(cost)} -n {seasons}"
  if unsold_value == 0 { options } else { "{options} -u {in_hundredths(unsold_value)}" }
}

test "every line of the report is what the plain model says" (
  market: Market,
  cost: Cost,
  seasons: Seasons,
  minimums: [Minimum; 3],
  drawn_value: UnsoldValue,
) with scenarios {
  unsold_value = each(0, Int(drawn_value))
  with_tool(() => {
    for count in 0..=seasons {
      chosen = minimums[..count].map(minimum => Int(minimum))
      var options = options_for(cost, unsold_value, seasons)
      if count > 0 {
        options.add(" -m {chosen.map(cents => in_hundredths(cents)).join("/")}")
      }

      ran = run_command(options, input: model_report.table_of(market))
      if market.bidders.is_empty() {
        expect ran == CommandResult { exit_code: 1, stderr: "timber: no mills are listed\n" }
      } else {
        expect ran.exit_code == 0 and ran.stderr == ""
        expect plain_lines(ran.stdout)
          == model_report.lines_of(market, cost, unsold_value, seasons, chosen)

        keeping = run_command("{options} -k", input: model_report.table_of(market))
        expect keeping.exit_code == 0 and keeping.stderr == ""
        expect plain_lines(keeping.stdout)
          == model_report.kept_lines_of(market, cost, unsold_value, seasons, chosen)
      }
    }
  })
}

// Few generated markets have equally good minimums, but most do once two mills are sure to come.
test "of equally good minimums, the report has the one that the plain model chooses" (
  sure_price: Price,
  third: Bidder,
  fourth: Bidder,
  cost: Cost,
  seasons: Seasons,
  drawn_value: UnsoldValue,
) with scenarios {
  unsold_value = each(0, Int(drawn_value))
  sure = Bidder { chances: [Chance { price: sure_price, weight: 1 }] }
  market = Market { bidders: [sure, sure, third, fourth] }
  with_tool(() => {
    options = options_for(cost, unsold_value, seasons)
    ran = run_command(options, input: model_report.table_of(market))
    expect ran.exit_code == 0 and ran.stderr == ""
    expect plain_lines(ran.stdout) == model_report.lines_of(market, cost, unsold_value, seasons, [])

    keeping = run_command("{options} -k", input: model_report.table_of(market))
    expect keeping.exit_code == 0 and keeping.stderr == ""
    expect plain_lines(keeping.stdout)
      == model_report.kept_lines_of(market, cost, unsold_value, seasons, [])
  })
}

test "the recommended minimums, given back, print the same report" (
  market: Market,
  cost: Cost,
  seasons: Seasons,
  drawn_value: UnsoldValue,
) with scenarios {
  unsold_value = each(0, Int(drawn_value))
  if market.bidders.is_empty() { return }

  with_tool(() => {
    for keeps in ["", " -k"] {
      options = options_for(cost, unsold_value, seasons) + keeps
      best = run_command(options, input: model_report.table_of(market))
      prices = minimums_in(best.stdout).map(title => "{title.cut(',').0}").join("/")
      expect best.exit_code == 0
      expect run_command("{options} -m {prices}", input: model_report.table_of(market)) == best
    }
  })
}

test "with one attempt, or one valuation for each mill, -k changes only the opening lines" (
  market: Market,
  cost: Cost,
  seasons: Seasons,
  drawn_value: UnsoldValue,
) with scenarios {
  unsold_value = each(0, Int(drawn_value))
  if market.bidders.is_empty() { return }

  decided = Market {
    bidders: market.bidders.map(bidder => {
      only = bidder.chances.filter_map(chance => chance.price).first()
      Bidder {
        chances: bidder.chances.map(chance => {
          if chance.price is none { chance } else { Chance { ..chance, price: only } }
        }),
      }
    }),
  }

  with_tool(() => {
    for (mills, attempts) in [(market, 1), (decided, Int(seasons))] {
      options = options_for(cost, unsold_value, attempts)
      afresh = run_command(options, input: model_report.table_of(mills)).stdout
      expect run_command("{options} -k", input: model_report.table_of(mills)) == CommandResult {
        stdout: "Mills keep their valuations from season to season.\n\n{afresh}",
      }
    }
  })
}
