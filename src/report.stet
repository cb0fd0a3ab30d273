// Writes a plan for the sales officer to read. This is the only place where anything is rounded.
import big { Nat }
import unicode
import ./beliefs { Beliefs }
import ./drawn_once
import ./fraction { Fraction, nat }
import ./kept
import ./mill { Mill }
import ./money { Cents }
import ./outlook { Outlook }
import ./plan { Attempt }
import ./printed
import ./sale { Sale }
import ./series
import ./terms { Terms }

// A row of a section: a label, and a number both rounded and exact.
data Figure { label: Text, rounded: Text, exact: Fraction }

spec fn Figure.is_chance(self, label: [u8], numerator: Int, whole: Int) -> Bool {
  @label == label and @exact.equals(numerator, whole) and printed.is_percent(@rounded, @exact)
}

spec fn Figure.is_amount(self, label: [u8], cents: Int, whole: Int) -> Bool {
  @label == label and @exact.equals(cents, whole * 100) and printed.is_amount(@rounded, @exact)
}

// The figures begin with the chance of a sale, each mill's chance by its name, and no sale.
spec fn begin_with_odds(
  figures: [Figure],
  names: [Text],
  wins: fn(Int) -> Int,
  unsold: Int,
  whole: Int,
) -> Bool {
  figures.size >= names.size + 2
    and figures[0].is_chance("Sale", whole - unsold, whole)
    and (every at in 0..names.size {
      figures[at + 1].is_chance("  to " + names[at], wins(at), whole)
    })
    and figures[names.size + 1].is_chance("No sale", unsold, whole)
}

spec fn show_whole_plan(
  figures: [Figure],
  names: [Text],
  wins: fn(Int) -> Int,
  unsold: Int,
  proceeds: Int,
  waiting: Int,
  unsold_value: Int,
  whole: Int,
) -> Bool {
  expected_unsold = unsold_value * unsold
  last = if unsold_value > 0 { names.size + 5 } else { names.size + 4 }
  begin_with_odds(figures, names, wins, unsold, whole)
    and figures.size == last + 1
    and figures[names.size + 2].is_amount("Expected proceeds", proceeds, whole)
    and figures[names.size + 3].is_amount("Expected cost of waiting", waiting, whole)
    and (unsold_value <= 0
      or figures[last - 1].is_amount("Expected unsold value", expected_unsold, whole))
    and figures[last].is_amount("Expected net value", proceeds - waiting + expected_unsold, whole)
}

pub fn write(sale: Sale, attempts: [Attempt], terms: Terms) -> Text {
  proved require sale.is_planned_by(attempts, terms)

  match sale {
    :afresh(mills) => {
      overall = overall_figures(mills, attempts, terms)
      lay_out(mill.names_of(mills), attempts, terms, overall)
    }
    :kept(start) => {
      overall = kept_overall_figures(start, attempts, terms)
      sections = lay_out(start.names(), attempts, terms, overall)
      "Mills keep their valuations from season to season.\n\n{sections}"
    }
  }
}

fn lay_out(names: [Text], attempts: [Attempt], terms: Terms, overall: [Figure]) -> Text {
  var sections: List<Text> = [schedule(attempts, terms), section("The whole plan", overall)]
  for at, title in titles(attempts, terms) {
    sections.push(section(title, attempt_figures(names, attempts[at], terms.unsold_value)))
  }

  sections.join("\n")
}

fn titles(attempts: [Attempt], terms: Terms) -> List<Text> {
  // The whole plan's figures count this many attempts. The others say that they're no part of it.
  spec held = plan.minimums_asked(attempts, terms).size
  claim result.size == attempts.size
  claim every at in 0..result.size { is_title(result[at], at + 1, attempts[at], at < held) }

  var found = List<Text>(), is_given_up = false
  for at, attempt in attempts {
    invariant if is_given_up {
      held <= at
    } else {
      held == at + plan.minimums_asked(attempts[at..], terms).size
    }

    invariant found.size == at
      and every done in 0..at { is_title(found[done], done + 1, attempts[done], done < held) }

    aside = if is_given_up { ", if the lot is offered again anyway" } else { "" }
    found.push("Attempt {at + 1}, at a minimum of {minimum_text(attempt)}{aside}")
    is_given_up = is_given_up or not attempt.tries_again(terms)
  }

  found
}

spec fn is_title(text: [u8], number: Int, attempt: Attempt, is_held: Bool) -> Bool {
  plain =
    "Attempt " + decimal(number) + ", at a minimum of " + printed.hundredths(attempt.minimum())
  text == if is_held { plain } else { plain + ", if the lot is offered again anyway" }
}

fn schedule(attempts: [Attempt], terms: Terms) -> Text {
  var rows: List<List<Text>> = [["Attempt", "Minimum", "If unsold"]]
  for at, attempt in attempts {
    next_step = if attempt.tries_again(terms) {
      "offer it again next season"
    } else if at + 1 < attempts.size {
      "give up, since waiting doesn't pay"
    } else {
      "no attempts are left"
    }

    rows.push(["{at + 1}", minimum_text(attempt), next_step])
  }

  unicode.format_table(rows, [:right, :right, :left])
}

fn overall_figures(mills: [Mill], attempts: [Attempt], terms: Terms) -> List<Figure> {
  proved require every attempt in attempts { attempt.is_exact(mills) }
  proved require plan.counts_trying_again(attempts, terms)
  proved require plan.clears_its_worth(mills, attempts, terms)
  spec asked = plan.minimums_asked(attempts, terms)
  claim show_whole_plan(
    result,
    mill.names_of(mills),
    at => series.wins(mills, asked, at),
    series.unsold(mills, asked),
    series.proceeds(mills, asked),
    series.waiting(mills, asked, terms.waiting_cost),
    terms.unsold_value,
    series.whole(mills, asked),
  )

  overall = Outlook.of(mills, attempts, terms)
  outlook_figures(mill.names_of(mills), overall, terms.unsold_value, attempts[0].worth)
}

fn kept_overall_figures(start: Beliefs, attempts: [Attempt], terms: Terms) -> List<Figure> {
  proved require kept.are_exact(attempts, start, plan.minimums_of(attempts), terms)
  proved require kept.clears_its_worth(start, attempts, terms)
  spec asked = plan.minimums_asked(attempts, terms)
  claim show_whole_plan(
    result,
    start.names(),
    at => drawn_once.wins(start, [], asked, at),
    drawn_once.unsold(start, [], asked),
    drawn_once.proceeds(start, [], asked),
    drawn_once.waiting(start, [], asked, terms.waiting_cost),
    terms.unsold_value,
    drawn_once.whole(start, [], asked.size),
  )

  overall = Outlook.of_kept(start, attempts, terms)
  outlook_figures(start.names(), overall, terms.unsold_value, attempts[0].worth)
}

fn outlook_figures(
  names: [Text],
  overall: Outlook,
  unsold_value: Cents,
  worth: Fraction,
) -> List<Figure> {
  spec net =
    overall.proceeds.value() - overall.waiting.value() + unsold_value * overall.unsold.value()
  proved require worth.equals(net, overall.whole.value())
  claim show_whole_plan(
    result,
    names,
    at => overall.wins.get(at)?.value() else 0,
    overall.unsold.value(),
    overall.proceeds.value(),
    overall.waiting.value(),
    unsold_value,
    overall.whole.value(),
  )

  var figures = odds(names, overall.wins, overall.unsold, overall.whole) + [
    amount("Expected proceeds", over(overall.proceeds, overall.whole)),
    amount("Expected cost of waiting", over(overall.waiting, overall.whole)),
  ]

  if unsold_value > 0 {
    expected_unsold = overall.unsold.mul(nat(unsold_value))
    figures.push(amount("Expected unsold value", over(expected_unsold, overall.whole)))
  }

  figures + [amount("Expected net value", worth)]
}

// Each figure is the attempt's own, which `write` requires to be exact.
fn attempt_figures(names: [Text], attempt: Attempt, unsold_value: Cents) -> List<Figure> {
  require attempt.offer.wins.size == names.size
  spec whole = attempt.offer.takings.whole.value()
  spec proceeds = attempt.offer.takings.proceeds.value()
  spec again = attempt.if_unsold.ratio()
  spec worth = attempt.worth.ratio()
  claim begin_with_odds(
    result,
    names,
    at => attempt.offer.wins[at].value(),
    attempt.offer.takings.unsold.value(),
    whole,
  )
  claim result.size == names.size + 5
    and result[names.size + 2].is_amount("Expected proceeds", proceeds, whole)
    and result[names.size + 3].is_amount(
      if unsold_value > 0 { "Value if unsold" } else { "Value of trying again" },
      again.numerator,
      again.denominator,
    )
    and result[names.size + 4].is_amount("Expected net value", worth.numerator, worth.denominator)

  takings = attempt.offer.takings
  label = if unsold_value > 0 { "Value if unsold" } else { "Value of trying again" }
  odds(names, attempt.offer.wins, takings.unsold, takings.whole) + [
    amount("Expected proceeds", over(takings.proceeds, takings.whole)),
    amount(label, attempt.if_unsold),
    amount("Expected net value", attempt.worth),
  ]
}

fn odds(names: [Text], wins: [Nat], unsold: Nat, whole: Nat) -> List<Figure> {
  require wins.size == names.size
  claim result.size == names.size + 2
  claim begin_with_odds(result, names, at => wins[at].value(), unsold.value(), whole.value())

  sold = whole.checked_sub(unsold) else panic("a chance is at most one")
  var figures: List<Figure> = [chance("Sale", over(sold, whole))]
  for at, name in names { figures.push(chance("  to {name}", over(wins[at], whole))) }

  figures + [chance("No sale", over(unsold, whole))]
}

fn section(title: Str, figures: [Figure]) -> Text {
  rows = figures.map(figure => figure.cells())
  "{title}\n{unicode.format_table(rows, [:left, :right, :left])}"
}

fn Figure.cells(self) -> List<Text> {
  claim result.size == 3 and result[0] == "  " + @label and result[1] == @rounded
  claim result[2].starts_with("exactly ") and @exact.is_written_as(result[2].bytes[8..])

  ["  {@label}", @rounded, "exactly {@exact.exact_text()}"]
}

fn chance(label: Str, exact: Fraction) -> Figure {
  claim result.is_chance(label, exact.numerator.value(), exact.denominator.value())

  Figure { label, rounded: percent_text(exact), exact }
}

fn amount(label: Str, cents: Fraction) -> Figure {
  claim result.is_amount(label, cents.numerator.value(), cents.denominator.value())

  exact = over(cents.numerator, cents.denominator.mul(nat(100)))
  Figure { label, rounded: hundredths_text(cents.rounded()), exact }
}

// Only what's impossible is shown as 0.00%, and only what's certain as 100.00%.
fn percent_text(exact: Fraction) -> Text {
  claim printed.is_percent(result, exact)

  hundredths = over(exact.numerator.mul(nat(10_000)), exact.denominator).rounded()
  proof hundredths.equals_by_value(nat(10_000))
  proof exact.numerator.equals_by_value(exact.denominator)
  if hundredths.is_zero() and not exact.is_zero() { return "<0.01%" }
  if hundredths == nat(10_000) and exact.numerator != exact.denominator { return ">99.99%" }
  "{hundredths_text(hundredths)}%"
}

fn minimum_text(attempt: Attempt) -> Text {
  claim result == printed.hundredths(attempt.minimum())

  hundredths_text(nat(attempt.minimum()))
}

// Writes 123456 as 1,234.56.
fn hundredths_text(hundredths: Nat) -> Text {
  claim result == printed.hundredths(hundredths.value())

  division = hundredths.div_rem(nat(100)) else panic("100 isn't zero")
  whole = division.quotient.decimal().with_commas()
  "{whole}.{division.remainder.decimal().pad_start(2, '0')}"
}

fn over(numerator: Nat, denominator: Nat) -> Fraction { Fraction { numerator, denominator } }
