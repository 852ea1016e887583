// The calls of the user's solver, and the terms that claims use for them.
//
// A claim that calls the solver itself only covers one that edits nothing and uses no ports. A
// claim about the calls of `ask` covers any solver, since it's about what was really passed and
// returned.

must only panic explicitly

import ./plan { BadPlan, Estimate, Plan, fits, is_plan, total_at }

// Always call the solver through this, because the claims can't see a call that goes around it.
pub fn ask<E>(costs: [Int], solve: fn([Int]) -> List<Int> fails E) -> List<Int> fails E {
  claim if succeeds { solve(costs) returns answer and answer == result }

  solve(costs)
}

// Calls the solver, and prices its answer.
pub fn ask_for_plan<E>(
  estimates: [Estimate],
  costs: [Int],
  solve: fn([Int]) -> List<Int> fails E,
) -> Frozen<Plan> fails BadPlan | E {
  Frozen.of(Plan(estimates, ask(costs, solve)))
}

// There's a cost for each element, which is its usual cost.
pub spec fn are_usual(estimates: [Estimate], costs: [Int]) -> Bool {
  costs.size == estimates.size and every at, estimate in estimates { costs[at] == estimate.usual }
}

// Each element's cost is between its usual cost and that plus its overrun.
pub spec fn are_possible(estimates: [Estimate], costs: [Int]) -> Bool {
  costs.size == estimates.size and every at, estimate in estimates {
    estimate.usual <= costs[at] <= estimate.usual + estimate.overrun
  }
}

// The solver has returned exactly these elements, in this order.
pub spec fn has_answered(elements: [Int]) -> Bool {
  any ask(_, _) returned answer { answer == elements }
}

// The solver's answers so far, in order. A call that failed counts as an empty one.
pub spec fn answers() -> [List<Int>] { ask.calls.map(call => call.result else []) }

// The rival was never cheaper than the solver's answer, at the costs that the solver was passed.
// For an exact solver, that's true of each plan that it can choose.
pub spec fn has_never_missed(rival: [Int]) -> Bool {
  every ask(costs, _) returned answer { total_at(costs, answer) <= total_at(costs, rival) }
}

// The solver hasn't failed, and each of its answers was a plan whose total fits in an Int.
pub spec fn has_given_only_plans(estimates: [Estimate]) -> Bool {
  ask never failed and every ask(_, _) returned answer {
    is_plan(estimates.size, answer) and fits(estimates, answer)
  }
}

// The solver may be called now, with these costs. It gets the usual ones first, never gets one that
// couldn't occur, and isn't called again once it has failed or given an answer that isn't a plan.
pub spec fn may_ask(estimates: [Estimate], costs: [Int]) -> Bool {
  (ask called or are_usual(estimates, costs))
    and are_possible(estimates, costs)
    and has_given_only_plans(estimates)
}

// The rest call the solver itself, so they're only for one that just computes. An importer's proof
// can't name `ask`, but can build on these.

// The solver returns exactly these elements for some costs.
pub spec fn can_return<E>(solve: fn([Int]) -> List<Int> fails E, elements: [Int]) -> Bool {
  any costs: List<Int> { solve(costs) returns answer and answer == elements }
}

// The rival is never cheaper than the solver's answer, at any costs that could occur. For an exact
// solver, that's true of each plan that it can choose.
pub spec fn never_misses<E>(
  solve: fn([Int]) -> List<Int> fails E,
  estimates: [Estimate],
  rival: [Int],
) -> Bool {
  every costs: List<Int> {
    if are_possible(estimates, costs) and solve(costs) returns answer {
      total_at(costs, answer) <= total_at(costs, rival)
    }
  }
}

// At any costs that could occur, the solver returns a plan whose total fits in an Int.
pub spec fn gives_only_plans<E>(
  solve: fn([Int]) -> List<Int> fails E,
  estimates: [Estimate],
) -> Bool {
  every costs: List<Int> {
    if are_possible(estimates, costs) {
      solve(costs) returns answer and is_plan(estimates.size, answer) and fits(estimates, answer)
    }
  }
}
