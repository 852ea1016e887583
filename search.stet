// Finds the plans with the lowest worst costs, by the method of Bertsimas and Sim.
//
// At a threshold, each element costs its usual cost plus the part of its overrun that's above the
// threshold. For each level of caution, the cheapest plan at some threshold is the best one, and
// that threshold is 0 or one of the overruns.

must only panic explicitly

import ./plan { BadPlan, Estimate, Plan }

// The plan for one level of caution, and the most that it costs if up to `allowed` of its estimates
// go wrong. Levels that have the same plan share it.
pub data Choice { allowed: Size, plan: Frozen<Plan>, worst_cost: Int }

// Returns a choice for each of `levels`, in their order.
pub fn best_choices<E>(
  estimates: [Estimate],
  levels: [Size],
  solve: fn([Int]) -> List<Int> fails E,
) -> List<Choice> fails BadPlan | E {
  usual_plan = Frozen.of(Plan(estimates, solve(estimates.map(estimate => estimate.usual))))
  var choices = levels.map(allowed => Choice(usual_plan, allowed))
  for threshold in thresholds_of(estimates) {
    costs = estimates.map(estimate => estimate.usual + max(estimate.overrun - threshold, 0))
    offer(edit choices, Frozen.of(Plan(estimates, solve(costs))))
  }

  choices
}

fn Choice.new(plan: Frozen<Plan>, allowed: Size) -> Choice {
  Choice { allowed, plan, worst_cost: plan.worst_cost(allowed) }
}

// Gives the plan to each level at which it's better. In a tie, the earlier plan stays.
fn offer(edit choices: [Choice], plan: Frozen<Plan>) {
  for edit choice in choices {
    if plan.worst_cost(choice.allowed) < choice.worst_cost { choice = Choice(plan, choice.allowed) }
  }
}

// Returns 0 and each different overrun, in ascending order.
fn thresholds_of(estimates: [Estimate]) -> List<Int> {
  var thresholds: List<Int> = estimates.map(estimate => estimate.overrun)
  thresholds.push(0)
  thresholds.sort()
  thresholds.dedup()
  thresholds
}
