// What one auction's odds and proceeds should be: the rules, applied to every draw. Each is a
// numerator over `whole`. Nothing here runs.
import ./draws
import ./mill { Mill, no_bid }
import ./rules

part proofs/expected

pub spec fn whole(mills: [Mill]) -> Int { draws.total(mills, _ => rules.parts(mills.size)) }

pub spec fn wins(mills: [Mill], minimum: Int, index: Int) -> Int {
  draws.total(mills, bids => rules.share(bids, minimum, bids.get(index) else no_bid))
}

pub spec fn unsold(mills: [Mill], minimum: Int) -> Int {
  draws.total(mills, bids => if rules.is_sold(bids, minimum) { 0 } else { rules.parts(mills.size) })
}

pub spec fn proceeds(mills: [Mill], minimum: Int) -> Int {
  draws.total(mills, bids => rules.parts(mills.size) * rules.price(bids, minimum))
}

pub proof fn chances_total_one(mills: [Mill], minimum: Int) {
  require minimum >= 0
  claim range_list(0, mills.size).sum(index => wins(mills, minimum, index)) + unsold(mills, minimum)
    == whole(mills)

  first_wins(mills, minimum, mills.size)
  draws.all_are_possible(mills)
  prove every draw in draws.all(mills) {
    first_shares(draw.bids, minimum, mills.size)
      == if rules.is_sold(draw.bids, minimum) { rules.parts(mills.size) } else { 0 }
  } by {
    all_shares(draw.bids, minimum)
  }
}
