import ./mill { Outcome }
import ./money { Cents }

test "amounts have two places, and commas between thousands" {
  expect [0, 5, 100, 123_456_789].map(cents => hundredths_text(nat(cents)))
    == ["0.00", "0.05", "1.00", "1,234,567.89"]
}

test "rounding never makes a chance look impossible or certain" {
  expect [0, 1, 5, 66_666, 99_994, 99_995, 100_000].map(
    n => percent_text(over(nat(n), nat(100_000)))
  ) == ["0.00%", "<0.01%", "0.01%", "66.67%", "99.99%", ">99.99%", "100.00%"]
}

// One mill, which turns up one time in three.
fn report_for(name: Str, waiting_cost: Cents) -> Text {
  outcomes: List<Outcome> = [
    Outcome { bid: mill.no_bid, weight: nat(2) },
    Outcome { bid: 100_000, weight: nat(1) },
  ]

  sale = Sale.afresh([Mill { name, outcomes }])
  terms = Terms { attempts: 2, waiting_cost }
  write(sale, sale.best(terms), terms)
}

test "the schedule comes first, and then the whole plan and each attempt" {
  expect report_for("Alder", 10_000) == """
    Attempt   Minimum  If unsold
          1  1,000.00  offer it again next season
          2  1,000.00  no attempts are left

    The whole plan
      Sale                      55.56%  exactly 5/9
        to Alder                55.56%  exactly 5/9
      No sale                   44.44%  exactly 4/9
      Expected proceeds         555.56  exactly 5000/9
      Expected cost of waiting   66.67  exactly 200/3
      Expected net value        488.89  exactly 4400/9

    Attempt 1, at a minimum of 1,000.00
      Sale                   33.33%  exactly 1/3
        to Alder             33.33%  exactly 1/3
      No sale                66.67%  exactly 2/3
      Expected proceeds      333.33  exactly 1000/3
      Value of trying again  233.33  exactly 700/3
      Expected net value     488.89  exactly 4400/9

    Attempt 2, at a minimum of 1,000.00
      Sale                   33.33%  exactly 1/3
        to Alder             33.33%  exactly 1/3
      No sale                66.67%  exactly 2/3
      Expected proceeds      333.33  exactly 1000/3
      Value of trying again    0.00  exactly 0
      Expected net value     333.33  exactly 1000/3

    """
}

test "a plan that gives up says so, and still has a minimum for each attempt" {
  text = report_for("Alder", 40_000)
  expect text.contains("1  1,000.00  give up, since waiting doesn't pay\n")
  expect text.contains("Attempt 2, at a minimum of 1,000.00, if the lot is offered again anyway\n")
}

test "a mill's name can't add lines or control the terminal" {
  text = report_for("A\n\u{1b}[2J", 0)
  expect text.lines().size == report_for("A", 0).lines().size
  expect not text.contains("\u{1b}")
}
