// The two kinds of sale, and which planner each goes to.
import ./beliefs { Beliefs }
import ./kept
import ./mill { Mill }
import ./money { Cents }
import ./plan { Attempt }
import ./terms { Terms }

// The mills either value the lot afresh each season, or keep their valuations.
pub type Sale = afresh(mills: List<Mill>) | kept(start: Beliefs)

pub fn Sale.of(take mills: List<Mill>, keeps_valuations: Bool) -> Sale {
  if keeps_valuations { :kept(Beliefs.of(mills)) } else { :afresh(mills) }
}

// The attempts' figures are exact for this kind of sale, and the first one's worth is the whole
// plan's net value.
pub spec fn Sale.is_planned_by(self, attempts: [Attempt], terms: Terms) -> Bool {
  match self {
    :afresh(mills) => (every attempt in attempts { attempt.is_exact(mills) })
      and plan.counts_trying_again(attempts, terms)
      and plan.clears_its_worth(mills, attempts, terms)
    :kept(start) => kept.are_exact(attempts, start, plan.minimums_of(attempts), terms)
      and kept.clears_its_worth(start, attempts, terms)
  }
}

// Fails with `kept.TooLarge` if there are too many plans to search.
pub fn Sale.best(self, terms: Terms) -> List<Attempt> {
  claim if succeeds { @is_planned_by(result, terms) }

  match self {
    :afresh(mills) => plan.best(mills, terms)
    :kept(start) => {
      kept.refuse_large_search(start, terms.attempts)
      kept.best(start, terms)
    }
  }
}

pub fn Sale.with_minimums(self, terms: Terms, prices: [Cents]) -> List<Attempt> {
  require 1 <= prices.size <= terms.attempts
  claim @is_planned_by(result, terms)

  match self {
    :afresh(mills) => plan.with_minimums(mills, terms, prices)
    :kept(start) => kept.with_minimums(start, terms, prices)
  }
}
