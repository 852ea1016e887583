// Compares plans by what they can promise at an accepted risk.

must only panic explicitly

import ./chance { Millionths, are_chances, million }
import ./forecast { Promise, rounded_amount, stated_risk }
import ./odds { Odds, odds_of }
import ./plan { Estimate, Plan }
import ./solver { are_possible }
import ./unit { Unit }

// A plan, and what it can promise.
pub data Quote { plan: Frozen<Plan>, promise: Promise }

// Each element's usual cost plus its overrun times its chance, rounded down.
pub fn average_costs(estimates: [Estimate], chances: [Int]) -> List<Int> {
  proved require are_chances(estimates.size, chances)
  claim are_average(estimates, chances, result) and are_possible(estimates, result)

  List.filled_by(estimates.size, at => {
    estimates[at].usual + Int(i128(estimates[at].overrun) * chances[at] / million)
  })
}

// Each promise is rounded to the unit. The lowest wins, then the lower risk, and then the earlier
// candidate.
pub fn best_of(
  estimates: ProofOnly<List<Estimate>>,
  candidates: [Frozen<Plan>],
  usual_plan: Frozen<Plan>,
  chances: [Int],
  accepted: Millionths,
  unit: Unit,
) -> Quote {
  proved require are_chances(estimates.size, chances), usual_plan.is_priced_by(estimates)
  proved require candidates.size > 0, every plan in candidates { plan.is_priced_by(estimates) }
  claim result.is_rounded_for(estimates, chances, accepted, unit)
  claim if unit == 1 { result.is_right_for(estimates, chances, accepted) }
  claim result.promise.amount
    <= rounded_amount(odds_of(estimates, chances, usual_plan.elements), accepted, unit)
  claim every plan in candidates {
    not result.loses_to_rounded(odds_of(estimates, chances, plan.elements), accepted, unit)
  }

  // It's the first candidate that's as good, unless it promises less than any of them.
  claim (any at in 0..candidates.size {
    result.plan.elements == candidates[at].elements and every plan in candidates[..at] {
      result.beats_rounded(odds_of(estimates, chances, plan.elements), accepted, unit)
    }
  })
    or (result.plan.elements == usual_plan.elements and every plan in candidates {
      result.promise.amount
        < rounded_amount(odds_of(estimates, chances, plan.elements), accepted, unit)
    })

  var best = quote_for(estimates, candidates[0], chances, accepted, unit)
  spec var winner = 0
  for at in 1..candidates.size {
    // The best so far is the candidate at `winner`.
    invariant 0 <= winner < at and best.plan.elements == candidates[winner].elements
    invariant every plan in candidates[..at] {
      not best.loses_to_rounded(odds_of(estimates, chances, plan.elements), accepted, unit)
    }

    // Only a better one replaces it, so it beats all of those before it.
    invariant every plan in candidates[..winner] {
      best.beats_rounded(odds_of(estimates, chances, plan.elements), accepted, unit)
    }

    if is_among(candidates[..at], candidates[at]) { continue }

    next = quote_for(estimates, candidates[at], chances, accepted, unit)
    if (next.promise.amount, next.promise.risk) < (best.promise.amount, best.promise.risk) {
      best = next
      spec winner = at
    }
  }

  // A solver that isn't exact can leave the plan that ignores overruns out of the candidates. The
  // promise still mustn't be above that plan's.
  if not is_among(candidates[..1], usual_plan) {
    usual = quote_for(estimates, usual_plan, chances, accepted, unit)
    if usual.promise.amount < best.promise.amount { best = usual }
  }

  best
}

fn quote_for(
  estimates: ProofOnly<List<Estimate>>,
  plan: Frozen<Plan>,
  chances: [Int],
  accepted: Millionths,
  unit: Unit,
) -> Quote {
  proved require are_chances(estimates.size, chances), plan.is_priced_by(estimates)
  claim result.plan.elements == plan.elements
  claim result.is_rounded_for(estimates, chances, accepted, unit)
  claim if unit == 1 { result.is_right_for(estimates, chances, accepted) }
  claim result.promise.amount
    == rounded_amount(odds_of(estimates, chances, plan.elements), accepted, unit)
  claim result.promise.risk
    == stated_risk(odds_of(estimates, chances, plan.elements), result.promise.amount)

  promise = forecast.rounded_promise_of(forecast.of_checked(plan, chances), accepted, unit)
  Quote { plan, promise }
}

// A forecast is slow, and a long run of levels can share a plan. So this looks from the end.
fn is_among(plans: [Frozen<Plan>], plan: Plan) -> Bool {
  claim result == any known in plans { known.elements == plan.elements }

  plans.find_last_where(known => known.elements == plan.elements) is not none
}

pub spec fn are_average(estimates: [Estimate], chances: [Int], costs: [Int]) -> Bool {
  costs.size == estimates.size and every at, estimate in estimates {
    costs[at] == estimate.usual + estimate.overrun * (chances.get(at) else 0) / million
  }
}

// The promise is the plan's own, and is broken no more often than was accepted.
pub spec fn Quote.is_right_for(self, estimates: [Estimate], chances: [Int], accepted: Int) -> Bool {
  opaque

  exact = odds_of(estimates, chances, @plan.elements)
  @plan.is_priced_by(estimates)
    and @promise.is_right_for(exact, accepted)
    and exact.true_risk(@promise.amount) <= accepted
}

// The same, for a promise that's rounded to the unit.
pub spec fn Quote.is_rounded_for(
  self,
  estimates: [Estimate],
  chances: [Int],
  accepted: Int,
  unit: Int,
) -> Bool {
  opaque

  exact = odds_of(estimates, chances, @plan.elements)
  @plan.is_priced_by(estimates)
    and @promise.is_rounded_for(exact, accepted, unit)
    and exact.true_risk(@promise.amount) <= accepted
}

// The rival's figure in this unit is higher, or is the same with a higher risk.
pub spec fn Quote.beats_rounded(self, rival: Odds, accepted: Int, unit: Int) -> Bool {
  amount = rounded_amount(rival, accepted, unit)
  @promise.amount < amount
    or (@promise.amount == amount and @promise.risk < stated_risk(rival, amount))
}

// The rival's figure in this unit is lower, or is the same with a lower risk.
pub spec fn Quote.loses_to_rounded(self, rival: Odds, accepted: Int, unit: Int) -> Bool {
  amount = rounded_amount(rival, accepted, unit)
  @promise.amount > amount
    or (@promise.amount == amount and @promise.risk > stated_risk(rival, amount))
}

// The same two with no rounding, which an importer's claims may name.
pub spec fn Quote.beats(self, rival: Odds, accepted: Int) -> Bool {
  @beats_rounded(rival, accepted, 1)
}

pub spec fn Quote.loses_to(self, rival: Odds, accepted: Int) -> Bool {
  @loses_to_rounded(rival, accepted, 1)
}
