// Why following the attempts one at a time gives the figures for the whole series.
part of outlook

// These auctions have been held, and the wait for the next one has been paid for.
spec fn Outlook.is_ready_after(self, mills: [Mill], asked: [Int], cost: Int) -> Bool {
  @has_sales_of(mills, asked)
    and @waiting.value()
      == if asked.size == 0 {
        0
      } else {
        series.waiting(mills, asked, cost) + series.unsold(mills, asked) * cost
      }
}

spec fn Outlook.follows(self, before: Outlook, offer: Offer, scale: Int, reached: Int) -> Bool {
  @whole.value() == before.whole.value() * scale
    and @unsold.value() == reached * offer.unsold.value()
    and @proceeds.value() == before.proceeds.value() * scale + reached * offer.proceeds.value()
    and @waiting.value() == before.waiting.value() * scale
    and @wins.size == before.wins.size
    and @wins.size == offer.wins.size
    and every index in 0..@wins.size {
      @wins[index].value()
        == before.wins[index].value() * scale + reached * offer.wins[index].value()
    }
}

proof fn following_is_exact(
  mills: [Mill],
  asked: [Int],
  cost: Int,
  before: Outlook,
  offer: Offer,
  after: Outlook,
) {
  require before.is_ready_after(mills, asked, cost),
    offer.is_exact(mills),
    after.follows(before, offer, offer.whole.value(), before.unsold.value())
  claim after.is_exact(mills, asked + [offer.minimum], cost)

  series.one_more(mills, asked, offer.minimum)
  if asked.size > 0 { series.one_more_wait(mills, asked, offer.minimum, cost) }
  prove every index in 0..mills.size {
    after.wins[index].value() == series.wins(mills, asked + [offer.minimum], index)
  } by {
    series.one_more_win(mills, asked, offer.minimum, index)
  }
}

proof fn sum_of_blend(
  blend: [Nat],
  first: [Nat],
  first_factor: Int,
  second: [Nat],
  second_factor: Int,
) {
  require blend.size == first.size, blend.size == second.size
  require every at in 0..blend.size {
    blend[at].value() == first[at].value() * first_factor + second[at].value() * second_factor
  }

  claim blend.sum(each => each.value())
    == first.sum(each => each.value()) * first_factor
      + second.sum(each => each.value()) * second_factor

  if blend.size > 0 {
    last = blend.size - 1
    sum_of_blend(blend[..last], first[..last], first_factor, second[..last], second_factor)
  }
}
