// The calls of the user's solver, and the terms that claims use for them.
//
// A claim that calls the solver itself only covers one that edits nothing and uses no ports. A
// claim about the calls of `ask` covers any solver, since it's about what was really passed and
// returned.

must only panic explicitly

import ./plan { Estimate, fits, is_plan, total_at }

// Always call the solver through this, because the claims can't see a call that goes around it.
pub fn ask<E>(costs: [Int], solve: fn([Int]) -> List<Int> fails E) -> List<Int> fails E {
  claim if succeeds { solve(costs) returns answer and answer == result }

  solve(costs)
}

// There's a cost for each element, which is its usual cost.
pub spec fn are_usual(estimates: [Estimate], costs: [Int]) -> Bool {
  costs.size == estimates.size and every at, estimate in estimates { costs[at] == estimate.usual }
}

// Each element's cost is between its usual cost and that plus its overrun.
pub spec fn are_possible(estimates: [Estimate], costs: [Int]) -> Bool {
  costs.size == estimates.size and every at, estimate in estimates {
    estimate.usual <= costs[at] <= estimate.usual + estimate.overrun
  }
}

// The solver has returned exactly these elements, in this order.
pub spec fn has_answered(elements: [Int]) -> Bool {
  any ask(_, _) returned answer { answer == elements }
}

// The solver's answers so far, in order. A call that failed counts as an empty one.
pub spec fn answers() -> [List<Int>] { ask.calls.map(call => call.result else []) }

// The rival was never cheaper than the solver's answer, at the costs that the solver was passed.
// For an exact solver, that's true of each plan that it can choose.
pub spec fn has_never_missed(rival: [Int]) -> Bool {
  every ask(costs, _) returned answer { total_at(costs, answer) <= total_at(costs, rival) }
}

// The solver hasn't failed, and each of its answers was a plan whose total fits in an Int.
pub spec fn has_given_only_plans(estimates: [Estimate]) -> Bool {
  ask never failed and every ask(_, _) returned answer {
    is_plan(estimates.size, answer) and fits(estimates, answer)
  }
}
