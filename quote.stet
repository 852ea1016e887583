// Compares plans by what they can promise at an accepted risk.

must only panic explicitly

import ./candidates { Candidate, Candidates, has_kept }
import ./chance { Millionths, are_chances, million }
import ./forecast { Promise, rounded_amount, stated_risk }
import ./hazards
import ./odds { Odds, odds_of }
import ./plan { Estimate, Plan }
import ./unit { Unit }

part proofs/quote

// A plan, and what it can promise.
pub data Quote { plan: Frozen<Plan>, promise: Promise }

// Each promise is rounded to the unit. The lowest wins, then the lower risk, and then the plan that
// was returned first.
pub fn best_of(
  estimates: ProofOnly<List<Estimate>>,
  returned: Candidates,
  chances: [Int],
  accepted: Millionths,
  unit: Unit,
) -> Quote {
  proved require are_chances(estimates.size, chances)
  proved require returned.answers.size > 0, returned.are_priced_by(estimates)
  claim result.is_rounded_for(estimates, chances, accepted, unit)
  claim if unit == 1 { result.is_right_for(estimates, chances, accepted) }
  claim any candidate in returned.kept { candidate.plan.elements == result.plan.elements }
  claim result.is_first_best_of(estimates, chances, accepted, unit, returned.answers)
  claim every answer in returned.answers {
    not result.loses_to_rounded(odds_of(estimates, chances, answer), accepted, unit)
  }

  order = scattered(returned)
  var best = quote_for(estimates, order[0].plan, chances, accepted, unit), call = order[0].call
  for at in 1..order.size {
    // The best so far is the candidate from that call.
    invariant any candidate in order {
      candidate.call == call and candidate.plan.elements == best.plan.elements
    }

    invariant every candidate in order[..at] {
      best.is_ahead_of(call, candidate, estimates, chances, accepted, unit)
    }

    // A plan that was returned later has to have a lower risk to win with the same figure.
    candidate = order[at]
    risk = best.promise.risk - Int(candidate.call > call)
    if forecast.is_sure_to_exceed(
      candidate.plan, chances, accepted, unit, best.promise.amount, risk,
    ) {
      continue
    }

    next = quote_for(estimates, candidate.plan, chances, accepted, unit)
    if (next.promise.amount, Int(next.promise.risk)) <= (best.promise.amount, risk) {
      (best, call) = (next, candidate.call)
    }
  }

  proof the_best_kept_is_the_first_best(estimates, returned, chances, accepted, unit, best, call)
  best
}

// Each plan that beats the best so far takes a forecast, and a search's answers often get better a
// little at a time. So this jumps about among them, by the golden ratio. It starts from the last,
// which is at average costs and is often the best.
fn scattered(returned: Candidates) -> List<Candidate> {
  claim is_permutation(result, returned.kept)

  var order = copy returned.kept
  order.sort_by_int(
    candidate => Int(u32.wrap(returned.calls - 1 - candidate.call) *% 2_654_435_769)
  )
  order
}

fn quote_for(
  estimates: ProofOnly<List<Estimate>>,
  plan: Frozen<Plan>,
  chances: [Int],
  accepted: Millionths,
  unit: Unit,
) -> Quote {
  proved require are_chances(estimates.size, chances), plan.is_priced_by(estimates)
  claim result.plan.elements == plan.elements
  claim result.is_rounded_for(estimates, chances, accepted, unit)
  claim if unit == 1 { result.is_right_for(estimates, chances, accepted) }
  claim result.promise.amount
    == rounded_amount(odds_of(estimates, chances, plan.elements), accepted, unit)
  claim result.promise.risk
    == stated_risk(odds_of(estimates, chances, plan.elements), result.promise.amount)

  promise = forecast.rounded_promise_of(forecast.of_checked(plan, chances), accepted, unit)
  Quote { plan, promise }
}

// The promise is the plan's own, and is broken no more often than was accepted.
pub spec fn Quote.is_right_for(self, estimates: [Estimate], chances: [Int], accepted: Int) -> Bool {
  opaque

  exact = odds_of(estimates, chances, @plan.elements)
  @plan.is_priced_by(estimates)
    and @promise.is_right_for(exact, accepted)
    and exact.true_risk(@promise.amount) <= accepted
}

// The same, for a promise that's rounded to the unit.
pub spec fn Quote.is_rounded_for(
  self,
  estimates: [Estimate],
  chances: [Int],
  accepted: Int,
  unit: Int,
) -> Bool {
  opaque

  exact = odds_of(estimates, chances, @plan.elements)
  @plan.is_priced_by(estimates)
    and @promise.is_rounded_for(exact, accepted, unit)
    and exact.true_risk(@promise.amount) <= accepted
}

// No plan in the list is better, and every one before the chosen plan is worse.
pub spec fn Quote.is_first_best_of(
  self,
  estimates: [Estimate],
  chances: [Int],
  accepted: Int,
  unit: Int,
  plans: [List<Int>],
) -> Bool {
  opaque

  (every rival in plans {
    not @loses_to_rounded(odds_of(estimates, chances, rival), accepted, unit)
  })
    and any at in 0..plans.size {
      plans[at] == @plan.elements and every rival in plans[..at] {
        @beats_rounded(odds_of(estimates, chances, rival), accepted, unit)
      }
    }
}

// The rival's figure in this unit is higher, or is the same with a higher risk.
pub spec fn Quote.beats_rounded(self, rival: Odds, accepted: Int, unit: Int) -> Bool {
  amount = rounded_amount(rival, accepted, unit)
  @promise.amount < amount
    or (@promise.amount == amount and @promise.risk < stated_risk(rival, amount))
}

// The rival's figure in this unit is lower, or is the same with a lower risk.
pub spec fn Quote.loses_to_rounded(self, rival: Odds, accepted: Int, unit: Int) -> Bool {
  amount = rounded_amount(rival, accepted, unit)
  @promise.amount > amount
    or (@promise.amount == amount and @promise.risk > stated_risk(rival, amount))
}

// The same two with no rounding, which an importer's claims may name.
pub spec fn Quote.beats(self, rival: Odds, accepted: Int) -> Bool {
  @beats_rounded(rival, accepted, 1)
}

pub spec fn Quote.loses_to(self, rival: Odds, accepted: Int) -> Bool {
  @loses_to_rounded(rival, accepted, 1)
}
