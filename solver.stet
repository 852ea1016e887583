// The calls of the user's solver, and the terms that claims use for them.
//
// A claim that calls the solver itself only covers one that edits nothing and uses no ports. A
// claim about the calls of `ask` covers any solver, since it's about what was really passed and
// returned.

must only panic explicitly

import ./plan { Estimate }

// Always call the solver through this, because the claims can't see a call that goes around it.
pub fn ask<E>(costs: [Int], solve: fn([Int]) -> List<Int> fails E) -> List<Int> fails E {
  claim if succeeds { solve(costs) returns answer and answer == result }

  solve(costs)
}

// There's a cost for each element, which is its usual cost.
pub spec fn are_usual(estimates: [Estimate], costs: [Int]) -> Bool {
  costs.size == estimates.size and every at, estimate in estimates { costs[at] == estimate.usual }
}

// Each element's cost is between its usual cost and that plus its overrun.
pub spec fn are_possible(estimates: [Estimate], costs: [Int]) -> Bool {
  costs.size == estimates.size and every at, estimate in estimates {
    estimate.usual <= costs[at] <= estimate.usual + estimate.overrun
  }
}
