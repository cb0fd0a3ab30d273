// Lemmas about a series of auctions.
part of series

pub proof fn one_more(mills: [Mill], earlier: [Int], last: Int) {
  claim whole(mills, earlier + [last]) == whole(mills, earlier) * expected.whole(mills)
  claim unsold(mills, earlier + [last]) == unsold(mills, earlier) * expected.unsold(mills, last)
  claim proceeds(mills, earlier + [last])
    == proceeds(mills, earlier) * expected.whole(mills)
      + unsold(mills, earlier) * expected.proceeds(mills, last)

  if earlier.size > 0 {
    one_more(mills, earlier[1..], last)
    prove (earlier + [last])[1..] == earlier[1..] + [last]
  }
}

pub proof fn one_more_win(mills: [Mill], earlier: [Int], last: Int, index: Int) {
  claim wins(mills, earlier + [last], index)
    == wins(mills, earlier, index) * expected.whole(mills)
      + unsold(mills, earlier) * expected.wins(mills, last, index)

  if earlier.size > 0 {
    one_more_win(mills, earlier[1..], last, index)
    one_more(mills, earlier[1..], last)
    prove (earlier + [last])[1..] == earlier[1..] + [last]
  }
}

pub proof fn one_more_wait(mills: [Mill], earlier: [Int], last: Int, cost: Int) {
  require earlier.size > 0
  claim waiting(mills, earlier + [last], cost)
    == (waiting(mills, earlier, cost) + unsold(mills, earlier) * cost) * expected.whole(mills)

  prove (earlier + [last])[1..] == earlier[1..] + [last]

  one_more(mills, earlier[1..], last)
  if earlier.size > 1 { one_more_wait(mills, earlier[1..], last, cost) }
}

pub proof fn net_value_by_first(mills: [Mill], minimums: [Int], terms: Terms) {
  require minimums.size > 0

  spec later = minimums[1..]
  spec gain = if later.size == 0 {
    terms.unsold_value
  } else {
    net_value(mills, later, terms) - terms.waiting_cost * whole(mills, later)
  }

  claim net_value(mills, minimums, terms)
    == expected.proceeds(mills, minimums[0]) * whole(mills, later)
      + expected.unsold(mills, minimums[0]) * gain
}

pub proof fn whole_is_positive(mills: [Mill], minimums: [Int]) {
  require expected.whole(mills) > 0
  claim whole(mills, minimums) > 0

  if minimums.size > 0 { whole_is_positive(mills, minimums[1..]) }
}
