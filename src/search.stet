// Finds the best minimums for mills that keep their valuations. What's best later depends on what
// has failed, so this tries each valuation at each attempt. It never asks which mill would win.
import big { Nat }
import ./auction { Takings }
import ./beliefs { Beliefs }
import ./drawn_once
import ./expected
import ./fraction { Fraction, nat }
import ./mill { Mill }
import ./money { Cents }
import ./plan
import ./terms { Terms }

part proofs/search

// A minimum for each attempt that's left, and the net value of the first of those attempts. The
// plan holds `held` of them before it gives up.
pub data Best { minimums: List<Cents>, worth: Fraction, held: ProofOnly<Int> }

// The plan clears its worth, which is at least the unsold value, and no list of minimums clears
// more.
pub spec fn Best.is_best(self, now: Beliefs, terms: Terms, attempts_left: Int) -> Bool {
  @worth.denominator.value() == drawn_once.whole(now, [], attempts_left)
    and fraction.is_at_least(@worth, terms.unsold_value)
    and reaches(now, @minimums, @held, terms, attempts_left, @worth.numerator.value())
    and every other: List<Cents> {
      if 1 <= other.size <= attempts_left {
        drawn_once.cleared(now, other, terms, attempts_left) <= @worth.numerator.value()
      }
    }
}

spec fn reaches(
  now: Beliefs,
  minimums: [Int],
  held: Int,
  terms: Terms,
  attempts_left: Int,
  most: Int,
) -> Bool {
  1 <= held <= attempts_left
    and minimums.size == attempts_left
    and drawn_once.cleared(now, minimums[..held], terms, attempts_left) == most
}

// The same failures lead to the same beliefs in any order, so most answers are already known. The
// keys are the beliefs, and the number of attempts that are left.
type Known = Map<(Beliefs, Int), Best>

spec fn is_right(known: Known, terms: Terms) -> Bool {
  every key, found in known { found.is_best(key.0, terms, key.1) }
}

pub fn best(start: Beliefs, terms: Terms) -> Best {
  claim result.is_best(start, terms, terms.attempts)

  var known: Known = Map()
  look_up(edit known, start, terms, terms.attempts)
}

fn look_up(edit known: Known, now: Beliefs, terms: Terms, attempts_left: Int) -> Best {
  proved require attempts_left >= 1, is_right(known, terms)
  claim result.is_best(now, terms, attempts_left) and is_right(known, terms)

  if known.get((now, attempts_left)) is some(found) { return found }

  found = try_each_minimum(edit known, now, terms, attempts_left)
  known[(now, attempts_left)] = found
  found
}

// Goes from the highest valuation down. Of those that do equally well this takes the last that
// isn't below its own value of trying again, or else the first.
fn try_each_minimum(edit known: Known, now: Beliefs, terms: Terms, attempts_left: Int) -> Best {
  proved require attempts_left >= 1, is_right(known, terms)
  claim result.is_best(now, terms, attempts_left) and is_right(known, terms)

  mills = now.mills()
  candidates = auction.candidate_takings(mills, terms.unsold_value)
  scale = now.season_weight().pow(attempts_left - 1)
  proof seasons_are_a_power(now.attendances, attempts_left - 1)
  var minimums = List<Cents>(), most = nat(0)
  spec var held = 0
  for at, takings in candidates {
    invariant at == 0 or reaches(now, minimums, held, terms, attempts_left, most.value())

    // No list that begins with one of the minimums so far does better.
    invariant every done in 0..at {
      is_covered(now, candidates[done].minimum, terms, attempts_left, most.value())
    }

    sequel = look_ahead(edit known, mills, now, takings, terms, attempts_left)
    numerator = worth_numerator(takings, sequel.if_unsold, terms, scale)
    if at == 0 or plan.beats_higher(numerator, most, takings.minimum, sequel.if_unsold) {
      spec held = sequel.held + 1
      minimums = [takings.minimum] + sequel.minimums
      most = numerator
    }
  }

  proof giving_up_is_covered(mills, candidates, now, terms, attempts_left, most.value())
  proof valuations_are_enough(mills, candidates, now, terms, attempts_left, most)
  worth = Fraction { numerator: most, denominator: candidates[0].whole.mul(scale) }
  Best { minimums, worth, held: proof_only(held) }
}

// What follows if an attempt fails: a minimum for each later attempt, and the value of trying
// again. The plan holds `held` of those attempts.
data Sequel { minimums: List<Cents>, if_unsold: Fraction, held: ProofOnly<Int> }

// Returns the best that can follow the attempt that has these takings.
fn look_ahead(
  edit known: Known,
  mills: [Mill],
  now: Beliefs,
  takings: Takings,
  terms: Terms,
  attempts_left: Int,
) -> Sequel {
  proved require attempts_left >= 1, is_right(known, terms)
  proved require beliefs.are_bidding(mills, now.attendances, now.present), takings.is_exact(mills)
  claim result.is_best_after(takings, now, terms, attempts_left) and is_right(known, terms)

  if attempts_left == 1 {
    proof best_if_last(mills, now, takings, terms)
    if_unsold = Fraction.whole(terms.unsold_value)
    return Sequel { minimums: [], if_unsold, held: proof_only(0) }
  }

  next = now.after_failure(takings.minimum, takings.unsold)
  later = look_up(edit known, next, terms, attempts_left - 1)
  if_unsold = plan.after_waiting(later.worth, terms)
  proof best_with_first(mills, now, takings, next, later, if_unsold, terms, attempts_left)
  spec held: Int = if waits(takings, if_unsold, terms) { later.held } else { 0 }
  Sequel { minimums: later.minimums, if_unsold, held: proof_only(held) }
}

// Returns the attempt's net value, over its `whole` times `scale`, which is the weight of the later
// seasons. So all the minimums for one attempt can be compared without a division.
fn worth_numerator(takings: Takings, if_unsold: Fraction, terms: Terms, scale: Nat) -> Nat {
  claim result.value() == scaled_worth(takings, if_unsold, terms, scale.value())

  if takings.unsold.is_zero() or not terms.pays_to_wait(if_unsold) {
    return takings.proceeds.add(takings.unsold.mul(nat(terms.unsold_value))).mul(scale)
  }

  // The later attempts' worth is over `unsold` times `scale`, so it already counts the chance of
  // reaching them.
  takings.proceeds.mul(scale).add(if_unsold.numerator)
}
