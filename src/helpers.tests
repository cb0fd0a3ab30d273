// Mills, tables and summaries that the tests of several modules use.
import ./fraction { nat }
import ./mill { Bid, Mill, Outcome }
import ./plan { Attempt }

pub const header = "mill,attendance,valuation,chance\n"

// A mill that makes each of these bids equally often.
pub fn bidding(bids: [Bid]) -> Mill {
  Mill { name: "mill", outcomes: bids.map(bid => Outcome { bid, weight: nat(1) }) }
}

pub fn mills_bidding(bids: [List<Bid>]) -> List<Mill> { bids.map(own => bidding(own)) }

pub fn summary(attempts: [Attempt]) -> List<Text> {
  attempts.map(each => {
    "ask {each.minimum()}, else {each.if_unsold.exact_text()}, worth {each.worth.exact_text()}"
  })
}
