// Finds the plans with the lowest worst costs, by the method of Bertsimas and Sim.
//
// The search moves up through the thresholds a range at a time. It skips a range whose lower bound
// can't improve any level's choice, and splits any other. thresholds.stet explains the bound.

must only panic explicitly

import ./plan { BadPlan, Estimate, Plan }
import ./thresholds { Range }

// The plan for one level of caution, and the most that it costs if up to `allowed` of its estimates
// go wrong. Levels that have the same plan share it.
pub data Choice { allowed: Size, plan: Frozen<Plan>, worst_cost: Int }

// A range that's waiting its turn. It starts where the one before it ends. The plan is the solver's
// answer for a wider range around it.
data Pending { high: Int, plan: Frozen<Plan> }

// Returns a choice for each of `levels`, in their order.
pub fn best_choices<E>(
  estimates: [Estimate],
  levels: [Size],
  solve: fn([Int]) -> List<Int> fails E,
) -> List<Choice> fails BadPlan | E {
  var costs = estimates.map(estimate => estimate.usual)
  usual_plan = Frozen.of(Plan(estimates, solve(costs)))
  var choices = levels.map(allowed => Choice(usual_plan, allowed))

  candidates = thresholds.all_of(estimates)
  var low = 0
  var pending: List<Pending> = [Pending { high: candidates[candidates.size - 1], plan: usual_plan }]

  // No plan's usual cost is below the usual plan's, so that bounds all of the remaining thresholds.
  while not rules_out(choices, low, usual_plan.usual_cost) {
    next = pending.pop() else panic("the usual plan rules out the largest overrun")
    range = Range { low, high: next.high }
    var plan = next.plan

    // The solver's answer can't cost more than a plan that's already known. So if that one is too
    // cheap to rule the range out, the call would be wasted.
    if rules_out(choices, low, range.cost_of(plan)) {
      range.write_costs(estimates, edit costs)
      plan = Frozen.of(Plan(estimates, solve(costs)))
      offer(edit choices, plan)
      if rules_out(choices, low, range.cost_of(plan)) {
        low = range.high
        continue
      }
    }

    middle = range.split_point(candidates, plan) else panic("a single threshold's bound is exact")
    pending.push(Pending { high: range.high, plan })
    pending.push(Pending { high: middle, plan })
  }

  choices
}

fn Choice.new(plan: Frozen<Plan>, allowed: Size) -> Choice {
  Choice { allowed, plan, worst_cost: plan.worst_cost(allowed) }
}

// Gives the plan to each level at which it's better. In a tie, the earlier plan stays.
fn offer(edit choices: [Choice], plan: Frozen<Plan>) {
  for edit choice in choices {
    if plan.worst_cost(choice.allowed) < choice.worst_cost { choice = Choice(plan, choice.allowed) }
  }
}

// Whether no level can gain from a range that starts at `low`, if no plan costs under `cost` there.
fn rules_out(choices: [Choice], low: Int, cost: i128) -> Bool {
  choices.all(choice => choice.worst_cost - i128(choice.allowed) * low <= cost)
}
