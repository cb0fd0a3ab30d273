// Why a plan's figures follow from its minimums alone.
part of plan

proof fn same_minimums_same_figures(
  mills: [Mill],
  first: [Attempt],
  second: [Attempt],
  terms: Terms,
) {
  require are_alike_plans(mills, first, second, terms)
  claim every at in 0..first.size { first[at].has_figures_of(second[at]) } by {
    same_from(mills, first, second, terms, at)
  }
}

spec fn are_alike_plans(mills: [Mill], first: [Attempt], second: [Attempt], terms: Terms) -> Bool {
  first.size == second.size
    and counts_trying_again(first, terms)
    and counts_trying_again(second, terms)
    and every at in 0..first.size {
      first[at].is_exact(mills)
        and second[at].is_exact(mills)
        and first[at].minimum() == second[at].minimum()
    }
}

proof fn same_from(mills: [Mill], first: [Attempt], second: [Attempt], terms: Terms, at: Int) {
  require are_alike_plans(mills, first, second, terms), 0 <= at < first.size
  decreases first.size - at
  claim first[at].has_figures_of(second[at])

  if at + 1 < first.size {
    same_from(mills, first, second, terms, at + 1)
    same_after_waiting(
      first[at].if_unsold,
      first[at + 1].worth,
      second[at].if_unsold,
      second[at + 1].worth,
      terms,
    )
  }

  same_worth(mills, first[at], second[at])
}

proof fn same_after_waiting(
  if_unsold: Fraction,
  worth: Fraction,
  other_if_unsold: Fraction,
  other: Fraction,
  terms: Terms,
) {
  require follows_from(if_unsold, worth, terms), follows_from(other_if_unsold, other, terms)
  require worth.ratio().equals(other.ratio())
  claim if_unsold.ratio().equals(other_if_unsold.ratio())

  whole = other.denominator.value()
  own = worth.denominator.value()
  gain = other.numerator.value() - terms.waiting_cost * whole
  own_gain = worth.numerator.value() - terms.waiting_cost * own
  same_greater(own_gain, own, gain, whole, terms.unsold_value)
  same_value(
    if_unsold,
    max(own_gain, terms.unsold_value * own),
    own,
    other_if_unsold,
    max(gain, terms.unsold_value * whole),
    whole,
  )
}

proof fn same_greater(gain: Int, whole: Int, other: Int, other_whole: Int, floor: Int) {
  require whole > 0, other_whole > 0, gain * other_whole == other * whole
  claim max(gain, floor * whole) * other_whole == max(other, floor * other_whole) * whole
}

proof fn same_value(
  first: Fraction,
  part: Int,
  whole: Int,
  second: Fraction,
  other: Int,
  other_whole: Int,
) {
  require first.equals(part, whole), second.equals(other, other_whole)
  require part * other_whole == other * whole
  claim first.ratio().equals(second.ratio())

  prove first.equals(other, other_whole)
}

proof fn same_worth(mills: [Mill], first: Attempt, second: Attempt) {
  require first.is_exact(mills), second.is_exact(mills), first.minimum() == second.minimum()
  require first.if_unsold.ratio().equals(second.if_unsold.ratio())
  claim first.has_figures_of(second)
}
