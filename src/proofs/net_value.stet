// Why an attempt's worth, which is worked out from the last attempt back, is the net value of the
// series that starts with it.
part of plan

proof fn later_attempts_count(attempts: [Attempt], cost: Int) {
  require attempts.size > 1, counts_trying_again(attempts, cost)
  claim counts_trying_again(attempts[1..], cost)
  claim is_left_after(attempts[0].if_unsold, attempts[1].worth, cost)
}

proof fn worth_is_net_value(mills: [Mill], attempts: [Attempt], cost: Int) {
  require counts_trying_again(attempts, cost), every attempt in attempts { attempt.is_exact(mills) }
  claim clears_its_worth(mills, attempts, cost)

  first = attempts[0]
  asked = minimums_asked(attempts)
  later = asked[1..]
  prove expected.whole(mills) > 0
  series.net_value_by_first(mills, asked, cost)
  series.whole_is_positive(mills, asked)
  if first.if_unsold.numerator.value() > 0 {
    later_attempts_count(attempts, cost)
    worth_is_net_value(mills, attempts[1..], cost)
    prove later == minimums_asked(attempts[1..])
    whole = series.whole(mills, later)
    net = series.net_value(mills, later, cost)
    gain_is_left(first.if_unsold, attempts[1].worth, cost, net, whole)
    worth_with_gain(mills, first, net - cost * whole, whole)
  } else {
    worth_with_gain(mills, first, 0, 1)
  }
}

proof fn gain_is_left(left: Fraction, worth: Fraction, cost: Int, net: Int, whole: Int) {
  require is_left_after(left, worth, cost), left.numerator.value() > 0, worth.equals(net, whole)
  claim left.equals(net - cost * whole, whole)
}

proof fn worth_with_gain(mills: [Mill], attempt: Attempt, gain: Int, whole: Int) {
  require attempt.is_exact(mills), attempt.if_unsold.equals(gain, whole)
  claim attempt.worth.equals(
    expected.proceeds(mills, attempt.offer.minimum) * whole
      + expected.unsold(mills, attempt.offer.minimum) * gain,
    expected.whole(mills) * whole,
  )
}
