// What comes of holding an auction at each of some minimums in turn, a season apart, until the lot
// sells. Each figure is a numerator over `whole`. Nothing here runs.
import ./expected
import ./mill { Mill }
import ./terms { Terms }

part proofs/series

pub spec fn whole(mills: [Mill], minimums: [Int]) -> Int {
  if minimums.size == 0 { 1 } else { expected.whole(mills) * whole(mills, minimums[1..]) }
}

pub spec fn unsold(mills: [Mill], minimums: [Int]) -> Int {
  first = minimums.first() else return 1
  expected.unsold(mills, first) * unsold(mills, minimums[1..])
}

// A mill wins the first auction, or that one fails and it wins a later one.
pub spec fn wins(mills: [Mill], minimums: [Int], index: Int) -> Int {
  first = minimums.first() else return 0
  later = minimums[1..]
  expected.wins(mills, first, index) * whole(mills, later)
    + expected.unsold(mills, first) * wins(mills, later, index)
}

pub spec fn proceeds(mills: [Mill], minimums: [Int]) -> Int {
  first = minimums.first() else return 0
  later = minimums[1..]
  expected.proceeds(mills, first) * whole(mills, later)
    + expected.unsold(mills, first) * proceeds(mills, later)
}

// The cost is paid whenever an auction fails and another is to follow.
pub spec fn waiting(mills: [Mill], minimums: [Int], cost: Int) -> Int {
  if minimums.size <= 1 { return 0 }
  later = minimums[1..]
  expected.unsold(mills, minimums[0]) * (cost * whole(mills, later) + waiting(mills, later, cost))
}

// The unsold value counts once, and only if every auction fails.
pub spec fn net_value(mills: [Mill], minimums: [Int], terms: Terms) -> Int {
  proceeds(mills, minimums)
    - waiting(mills, minimums, terms.waiting_cost)
    + terms.unsold_value * unsold(mills, minimums)
}
