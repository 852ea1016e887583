// Compares plans by what they can promise at an accepted risk.

must only panic explicitly

import ./chance { Millionths, are_chances, million }
import ./forecast { Promise }
import ./plan { Estimate, Plan }

// A plan, and what it can promise.
pub data Quote { plan: Frozen<Plan>, promise: Promise }

// Each element's usual cost plus its overrun times its chance, rounded down.
pub fn average_costs(estimates: [Estimate], chances: [Int]) -> List<Int> {
  proved require are_chances(estimates.size, chances)

  List.filled_by(estimates.size, at => {
    estimates[at].usual + Int(i128(estimates[at].overrun) * chances[at] / million)
  })
}

// The lowest promise wins, then the lower risk, and then the earlier candidate.
pub fn best_of(
  candidates: [Frozen<Plan>],
  usual_plan: Frozen<Plan>,
  chances: [Int],
  accepted: Millionths,
) -> Quote {
  proved require candidates.size > 0, are_chances(usual_plan.estimate_count, chances)
  proved require every plan in candidates { plan.estimate_count == chances.size }

  var best = quote_for(candidates[0], chances, accepted)
  for at in 1..candidates.size {
    if is_among(candidates[..at], candidates[at]) { continue }

    next = quote_for(candidates[at], chances, accepted)
    if (next.promise.amount, next.promise.risk) < (best.promise.amount, best.promise.risk) {
      best = next
    }
  }

  // A solver that isn't exact can leave the plan that ignores overruns out of the candidates. The
  // promise still mustn't be above that plan's.
  if not is_among(candidates[..1], usual_plan) {
    usual = quote_for(usual_plan, chances, accepted)
    if usual.promise.amount < best.promise.amount { best = usual }
  }

  best
}

fn quote_for(plan: Frozen<Plan>, chances: [Int], accepted: Millionths) -> Quote {
  proved require are_chances(plan.estimate_count, chances)

  Quote { plan, promise: forecast.promise_of(forecast.of_checked(plan, chances), accepted) }
}

// A forecast is slow, and a long run of levels can share a plan. So this looks from the end.
fn is_among(plans: [Frozen<Plan>], plan: Plan) -> Bool {
  plans.find_last_where(known => known.elements == plan.elements) is not none
}
