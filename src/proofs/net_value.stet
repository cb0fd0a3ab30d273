// Why an attempt's worth, which is worked out from the last attempt back, is the net value of the
// series that starts with it.
part of plan

proof fn worth_is_net_value(mills: [Mill], attempts: [Attempt], terms: Terms) {
  require counts_trying_again(attempts, terms),
    every attempt in attempts { attempt.is_exact(mills) }
  claim clears_its_worth(mills, attempts, terms)

  first = attempts[0]
  asked = minimums_asked(attempts, terms)
  later = asked[1..]
  series.net_value_by_first(mills, asked, terms)
  if not is_at_most(first.if_unsold, terms.unsold_value) {
    worth_is_net_value(mills, attempts[1..], terms)
    whole = series.whole(mills, later)
    net = series.net_value(mills, later, terms)
    if_unsold_is_gain(first.if_unsold, attempts[1].worth, terms, net, whole)
    worth_with_gain(mills, first, net - terms.waiting_cost * whole, whole)
  } else {
    can_give_up(attempts, terms)
    worth_with_gain(mills, first, terms.unsold_value, 1)
  }
}

pub proof fn can_give_up(attempts: [Attempt], terms: Terms) {
  require counts_trying_again(attempts, terms)
  claim every at in 0..attempts.size {
    is_at_least(attempts[at].if_unsold, terms.unsold_value)
  } by {
    if at + 1 < attempts.size {
      if_unsold_is_at_least(attempts[at].if_unsold, attempts[at + 1].worth, terms)
    }
  }
}

proof fn if_unsold_is_at_least(if_unsold: Fraction, worth: Fraction, terms: Terms) {
  require follows_from(if_unsold, worth, terms)
  claim is_at_least(if_unsold, terms.unsold_value)
}

proof fn same_follows(if_unsold: Fraction, same: Fraction, worth: Fraction, terms: Terms) {
  require follows_from(if_unsold, worth, terms)
  require if_unsold.equals(same.numerator.value(), same.denominator.value())
  claim follows_from(same, worth, terms)
}

pub proof fn if_unsold_is_gain(
  if_unsold: Fraction,
  worth: Fraction,
  terms: Terms,
  net: Int,
  whole: Int,
) {
  require follows_from(if_unsold, worth, terms), not is_at_most(if_unsold, terms.unsold_value)
  require worth.equals(net, whole)
  claim if_unsold.equals(net - terms.waiting_cost * whole, whole)
}

proof fn worth_with_gain(mills: [Mill], attempt: Attempt, gain: Int, whole: Int) {
  require attempt.is_exact(mills), attempt.if_unsold.equals(gain, whole)
  claim attempt.worth.equals(
    expected.proceeds(mills, attempt.minimum()) * whole
      + expected.unsold(mills, attempt.minimum()) * gain,
    expected.whole(mills) * whole,
  )
}

spec fn Attempt.is_unbeaten(self, mills: [Mill]) -> Bool {
  @is_exact(mills) and every other: Cents {
    worth_at(mills, other, @if_unsold) <= @worth.numerator.value()
  }
}

// A plan that's best at each attempt is best as a whole.
proof fn no_better_plan(mills: [Mill], attempts: [Attempt], terms: Terms) {
  require counts_trying_again(attempts, terms),
    every attempt in attempts { attempt.is_unbeaten(mills) }
  claim every other: List<Cents> {
    if 1 <= other.size <= attempts.size { clears_at_most(mills, other, terms, attempts[0].worth) }
  } by {
    if 1 <= other.size <= attempts.size { no_better_series(mills, attempts, terms, other) }
  }
}

proof fn no_better_series(mills: [Mill], attempts: [Attempt], terms: Terms, other: [Int]) {
  require counts_trying_again(attempts, terms),
    every attempt in attempts { attempt.is_unbeaten(mills) }
  require 1 <= other.size <= attempts.size,
    every minimum in other { 0 <= minimum <= Int.max_value() }
  decreases other.size
  claim clears_at_most(mills, other, terms, attempts[0].worth)

  first = attempts[0]
  later = other[1..]
  series.net_value_by_first(mills, other, terms)
  if later.size > 0 {
    no_better_series(mills, attempts[1..], terms, later)
    series.whole_is_positive(mills, later)
    whole = series.whole(mills, later)
    net = series.net_value(mills, later, terms)
    if_unsold_covers_gain(first.if_unsold, attempts[1].worth, terms, net, whole)
    less_gain_is_no_better(mills, first, other[0], net - terms.waiting_cost * whole, whole)
  } else {
    can_give_up(attempts, terms)
    less_gain_is_no_better(mills, first, other[0], terms.unsold_value, 1)
  }
}

pub proof fn if_unsold_covers_gain(
  if_unsold: Fraction,
  worth: Fraction,
  terms: Terms,
  net: Int,
  whole: Int,
) {
  require follows_from(if_unsold, worth, terms), whole > 0
  require net * worth.denominator.value() <= worth.numerator.value() * whole
  claim (net - terms.waiting_cost * whole) * if_unsold.denominator.value()
    <= if_unsold.numerator.value() * whole
}

proof fn less_gain_is_no_better(
  mills: [Mill],
  attempt: Attempt,
  other: Cents,
  gain: Int,
  whole: Int,
) {
  require attempt.is_unbeaten(mills), whole > 0
  require gain * attempt.if_unsold.denominator.value()
    <= attempt.if_unsold.numerator.value() * whole
  claim (expected.proceeds(mills, other) * whole + expected.unsold(mills, other) * gain)
      * attempt.worth.denominator.value()
    <= attempt.worth.numerator.value() * expected.whole(mills) * whole

  expected.proceeds_are_in_range(mills, other, Int.max_value())
  scale = attempt.if_unsold.denominator.value()
  unsold = expected.unsold(mills, other)
  net = expected.proceeds(mills, other) * whole + unsold * gain
  prove unsold * (gain * scale) <= unsold * (attempt.if_unsold.numerator.value() * whole)
  prove net * scale <= attempt.worth.numerator.value() * whole
}
