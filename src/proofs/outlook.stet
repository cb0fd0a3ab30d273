// Why following the attempts one at a time gives the figures for the whole series.
part of outlook

// These auctions have been held, and the wait for the next one has been paid for.
spec fn Outlook.is_ready_after(self, mills: [Mill], asked: [Int], cost: Int) -> Bool {
  @has_sales_of(mills, asked)
    and @waiting.value()
      == if asked.size == 0 {
        0
      } else {
        series.waiting(mills, asked, cost) + series.unsold(mills, asked) * cost
      }
}

spec fn Outlook.follows(self, before: Outlook, offer: Offer, scale: Int, reached: Int) -> Bool {
  @whole.value() == before.whole.value() * scale
    and @unsold.value() == reached * offer.takings.unsold.value()
    and @proceeds.value()
      == before.proceeds.value() * scale + reached * offer.takings.proceeds.value()
    and @waiting.value() == before.waiting.value() * scale
    and @wins.size == before.wins.size
    and @wins.size == offer.wins.size
    and every index in 0..@wins.size {
      @wins[index].value()
        == before.wins[index].value() * scale + reached * offer.wins[index].value()
    }
}

proof fn following_is_exact(
  mills: [Mill],
  asked: [Int],
  cost: Int,
  before: Outlook,
  offer: Offer,
  after: Outlook,
) {
  require before.is_ready_after(mills, asked, cost),
    offer.is_exact(mills),
    after.follows(before, offer, offer.takings.whole.value(), before.unsold.value())
  claim after.is_exact(mills, asked + [offer.takings.minimum], cost)

  series.one_more(mills, asked, offer.takings.minimum)
  if asked.size > 0 {
    series.one_more_wait(mills, asked, offer.takings.minimum, cost)
  }

  prove every index in 0..mills.size {
    after.wins[index].value() == series.wins(mills, asked + [offer.takings.minimum], index)
  } by {
    series.one_more_win(mills, asked, offer.takings.minimum, index)
  }
}

proof fn sum_of_blend(
  blend: [Nat],
  first: [Nat],
  first_factor: Int,
  second: [Nat],
  second_factor: Int,
) {
  require blend.size == first.size, blend.size == second.size
  require every at in 0..blend.size {
    blend[at].value() == first[at].value() * first_factor + second[at].value() * second_factor
  }

  claim blend.sum(each => each.value())
    == first.sum(each => each.value()) * first_factor
      + second.sum(each => each.value()) * second_factor

  if blend.size > 0 {
    last = blend.size - 1
    sum_of_blend(blend[..last], first[..last], first_factor, second[..last], second_factor)
  }
}

// These auctions have been held, and the wait for the next one has been paid for. If the lot may
// still be unsold, the next offer is given all of their failures.
spec fn Outlook.is_ready_if_kept(
  self,
  start: Beliefs,
  minimums: [Int],
  asked: [Int],
  cost: Int,
) -> Bool {
  if asked.size == 0 {
    return @whole.value() == 1
      and @unsold.value() == 1
      and @proceeds.value() == 0
      and @waiting.value() == 0
      and @wins.size == start.present.size
      and every win in @wins { win.value() == 0 }
  }

  @has_kept_sales_of(start, asked)
    and @waiting.value() == drawn_once.waiting(start, [], asked, cost) + cost * @unsold.value()
    and @has_learned(start, minimums, asked)
}

spec fn Outlook.has_learned(self, start: Beliefs, minimums: [Int], asked: [Int]) -> Bool {
  (every minimum in asked { minimum >= 0 })
    and (@unsold.value() == 0 or drawn_once.lessons(start, minimums, asked.size) == asked)
}

spec fn kept_scale(start: Beliefs, asked: [Int], offer: Offer) -> Int {
  if asked.size == 0 {
    offer.takings.whole.value()
  } else {
    drawn_once.seasons(start.attendances, 1)
  }
}

proof fn kept_scales_agree(
  start: Beliefs,
  minimums: [Int],
  asked: [Int],
  cost: Int,
  before: Outlook,
  offer: Offer,
) {
  require before.is_ready_if_kept(start, minimums, asked, cost)
  require kept.is_exact(offer, start, minimums, asked.size)
  claim before.unsold.value() * kept_scale(start, asked, offer)
    == min(before.unsold.value(), 1) * offer.takings.whole.value()

  drawn_once.split_whole(start, [], asked, 1)
}

proof fn kept_following_is_exact(
  start: Beliefs,
  minimums: [Int],
  asked: [Int],
  cost: Int,
  before: Outlook,
  offer: Offer,
  after: Outlook,
) {
  require before.is_ready_if_kept(start, minimums, asked, cost)
  require kept.is_exact(offer, start, minimums, asked.size)
  require after.follows(
    before,
    offer,
    kept_scale(start, asked, offer),
    min(before.unsold.value(), 1),
  )
  claim after.is_exact_if_kept(start, asked + [offer.takings.minimum], cost)
  claim after.has_learned(start, minimums, asked + [offer.takings.minimum])

  next = [offer.takings.minimum]
  drawn_once.one_has_no_wait(start, asked, offer.takings.minimum, cost)
  if asked.size > 0 {
    drawn_once.split_whole(start, [], asked, 1)
    drawn_once.split_unsold(start, [], asked, next)
    drawn_once.split_proceeds(start, [], asked, next)
    drawn_once.split_waiting(start, [], asked, next, cost)
    if before.unsold.value() == 0 {
      drawn_once.split_whole(start, [], asked, 0)
      drawn_once.never_reached(start, asked, next, cost)
    }

    prove every index in 0..start.present.size {
      after.wins[index].value() == drawn_once.wins(start, [], asked + next, index)
    } by {
      drawn_once.split_wins(start, [], asked, next, index)
    }
  }
}
