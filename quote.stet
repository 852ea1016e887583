// Compares plans by what they can promise at an accepted risk.

must only panic explicitly

import ./candidates { Candidate, Candidates, are_average }
import ./chance { Millionths, are_chances }
import ./floor { Floor }
import ./floor_table { Stride }
import ./forecast { Promise, rounded_amount, stated_risk }
import ./hazards
import ./odds { Odds, odds_of, odds_of_plan }
import ./plan { BadPlan, Estimate, Plan }
import ./search { levels_up_to, usual_costs }
import ./solver { answers, ask, can_return, has_answered }
import ./unit { Unit }

part proofs/quote

// A plan, and what it can promise.
pub data Quote { plan: Frozen<Plan>, promise: Promise }

// The lowest rank wins. That's the lowest figure, then the lower risk, and then the plan that was
// returned first.
data Rank { figure: Int, risk: Millionths, call: Size }

Rank is Ordered

// This isn't a Size, so that `Int.max_value()` can stand for every level.
pub type HighestLevel = Int where it >= 0

// Both ways of choosing by risk, once their input is checked. It has no claims, since the proofs of
// the public calls read through it.
pub fn best_quote<E>(
  estimates: [Estimate],
  chances: [Int],
  accepted: Millionths,
  highest_level: HighestLevel,
  unit: Unit,
  solve: fn([Int]) -> List<Int> fails E,
) -> Quote fails BadPlan | E {
  proved require are_chances(estimates.size, chances)

  levels = levels_up_to(min(highest_level, estimates.size))
  returned = candidates.collect(estimates, chances, levels, solve)
  best_of(proof_only(estimates), returned, chances, accepted, unit)
}

// The candidate with the lowest rank, once each promise is rounded to the unit.
fn best_of(
  estimates: ProofOnly<List<Estimate>>,
  returned: Candidates,
  chances: [Int],
  accepted: Millionths,
  unit: Unit,
) -> Quote {
  proved require are_chances(estimates.size, chances)
  proved require returned.answers.size > 0, returned.are_priced_by(estimates)
  claim result.is_rounded_for(estimates, chances, accepted, unit)
  claim if unit == 1 { result.is_right_for(estimates, chances, accepted) }
  claim any candidate in returned.kept { candidate.plan.elements == result.plan.elements }
  claim result.is_first_best_of(estimates, chances, accepted, unit, returned.answers)

  order = scattered(returned)
  var best = quote_for(estimates, order[0].plan, chances, accepted, unit), call = order[0].call
  for at in 1..order.size {
    // The best so far is the candidate from that call.
    invariant any candidate in order {
      candidate.call == call and candidate.plan.elements == best.plan.elements
    }

    invariant every candidate in order[..at] {
      best.is_ahead_of(call, candidate, estimates, chances, accepted, unit)
    }

    candidate = order[at]
    if is_sure_to_lose(candidate, best.rank(call), chances, accepted, unit) { continue }
    next = quote_for(estimates, candidate.plan, chances, accepted, unit)
    if next.rank(candidate.call) < best.rank(call) { (best, call) = (next, candidate.call) }
  }

  proof the_best_kept_is_the_first_best(estimates, returned, chances, accepted, unit, best, call)
  best
}

fn Quote.rank(self, call: Size) -> Rank {
  Rank { figure: @promise.amount, risk: @promise.risk, call }
}

// Each plan that beats the best so far takes a forecast, and a search's answers often get better a
// little at a time. So this jumps about among them, by the golden ratio. It starts from the last,
// which is at average costs and is often the best.
fn scattered(returned: Candidates) -> List<Candidate> {
  claim is_permutation(result, returned.kept)

  var order = copy returned.kept
  order.sort_by_int(
    candidate => Int(u32.wrap(returned.calls - 1 - candidate.call) *% 2_654_435_769)
  )
  order
}

// Each of these gives a floor that's closer than the one before, and slower. The last is nearly
// always exact.
const strides: List<Stride> = [256, 16, 4, 1]

// Whether a floor shows that the candidate ranks behind the best so far. For a large plan this
// takes a small part of a forecast's time. If it's false, only a forecast can tell.
fn is_sure_to_lose(
  candidate: Candidate,
  best: Rank,
  chances: [Int],
  accepted: Millionths,
  unit: Unit,
) -> Bool {
  spec exact = odds_of_plan(candidate.plan, chances)
  spec figure = rounded_amount(exact, accepted, unit)

  proved require are_chances(chances.size, chances)
  proved require every element in candidate.plan.elements { 0 <= element < chances.size }
  claim if result {
    (figure, stated_risk(exact, figure), candidate.call) > (best.figure, best.risk, best.call)
  }

  ascending = hazards.ascending(candidate.plan, chances)
  for stride in strides {
    floor = Floor(proof_only(exact), candidate.plan, ascending, stride)
    least = floor.least_figure(accepted, unit)
    if Rank { figure: least, risk: floor.least_risk(least), call: candidate.call } > best {
      return true
    }
  }

  false
}

fn quote_for(
  estimates: ProofOnly<List<Estimate>>,
  plan: Frozen<Plan>,
  chances: [Int],
  accepted: Millionths,
  unit: Unit,
) -> Quote {
  proved require are_chances(estimates.size, chances), plan.is_priced_by(estimates)
  claim result.plan.elements == plan.elements
  claim result.is_rounded_for(estimates, chances, accepted, unit)
  claim if unit == 1 { result.is_right_for(estimates, chances, accepted) }
  claim result.promise.amount
    == rounded_amount(odds_of(estimates, chances, plan.elements), accepted, unit)
  claim result.promise.risk
    == stated_risk(odds_of(estimates, chances, plan.elements), result.promise.amount)

  promise = forecast.rounded_promise_of(forecast.of_checked(plan, chances), accepted, unit)
  Quote { plan, promise }
}

// The solver's last call had the average costs, and the plan is one that it returned. No other
// answer is better, not even the plan that ignores overruns, and of those that tie it's the first.
pub spec fn is_best_answer(
  estimates: [Estimate],
  chances: [Int],
  accepted: Int,
  unit: Int,
  chosen: Quote,
) -> Bool {
  (last ask(given, _) returned _ and are_average(estimates, chances, given))
    and has_answered(chosen.plan.elements)
    and chosen.is_first_best_of(estimates, chances, accepted, unit, answers())
}

// As much of that as an importer's proof can use. The figure is no higher than that of the plan
// that ignores overruns, and the plan is one that the solver can return.
pub spec fn is_best_from<E>(
  solve: fn([Int]) -> List<Int> fails E,
  estimates: [Estimate],
  chances: [Int],
  accepted: Int,
  unit: Int,
  chosen: Quote,
) -> Bool {
  solve(usual_costs(estimates)) returns usual
    and chosen.promise.amount <= rounded_amount(odds_of(estimates, chances, usual), accepted, unit)
    and can_return(solve, chosen.plan.elements)
}

// The promise is the plan's own, and is broken no more often than was accepted.
pub spec fn Quote.is_right_for(self, estimates: [Estimate], chances: [Int], accepted: Int) -> Bool {
  opaque

  exact = odds_of(estimates, chances, @plan.elements)
  @plan.is_priced_by(estimates)
    and @promise.is_right_for(exact, accepted)
    and exact.true_risk(@promise.amount) <= accepted
}

// The same, for a promise that's rounded to the unit.
pub spec fn Quote.is_rounded_for(
  self,
  estimates: [Estimate],
  chances: [Int],
  accepted: Int,
  unit: Int,
) -> Bool {
  opaque

  exact = odds_of(estimates, chances, @plan.elements)
  @plan.is_priced_by(estimates)
    and @promise.is_rounded_for(exact, accepted, unit)
    and exact.true_risk(@promise.amount) <= accepted
}

// No plan in the list is better, and every one before the chosen plan is worse.
pub spec fn Quote.is_first_best_of(
  self,
  estimates: [Estimate],
  chances: [Int],
  accepted: Int,
  unit: Int,
  plans: [List<Int>],
) -> Bool {
  opaque

  (every rival in plans {
    not @loses_to_rounded(odds_of(estimates, chances, rival), accepted, unit)
  })
    and any at in 0..plans.size {
      plans[at] == @plan.elements and every rival in plans[..at] {
        @beats_rounded(odds_of(estimates, chances, rival), accepted, unit)
      }
    }
}

// The rival's figure in this unit is higher, or is the same with a higher risk.
pub spec fn Quote.beats_rounded(self, rival: Odds, accepted: Int, unit: Int) -> Bool {
  amount = rounded_amount(rival, accepted, unit)
  @promise.amount < amount
    or (@promise.amount == amount and @promise.risk < stated_risk(rival, amount))
}

// The rival's figure in this unit is lower, or is the same with a lower risk.
pub spec fn Quote.loses_to_rounded(self, rival: Odds, accepted: Int, unit: Int) -> Bool {
  amount = rounded_amount(rival, accepted, unit)
  @promise.amount > amount
    or (@promise.amount == amount and @promise.risk > stated_risk(rival, amount))
}

// The same two with no rounding, which an importer's claims may name.
pub spec fn Quote.beats(self, rival: Odds, accepted: Int) -> Bool {
  @beats_rounded(rival, accepted, 1)
}

pub spec fn Quote.loses_to(self, rival: Odds, accepted: Int) -> Bool {
  @loses_to_rounded(rival, accepted, 1)
}
