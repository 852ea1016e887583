// Finds the plans with the lowest worst costs, by the method of Bertsimas and Sim.
//
// The search moves up through the thresholds a range at a time. It skips a range whose lower bound
// can't improve any level's choice, and splits any other. thresholds.stet explains the bound.

must only panic explicitly

import ./candidates { Candidates }
import ./largest { excess, largest_total, next_largest }
import ./plan { BadPlan, Estimate, Plan, overruns_of, total_at, usual_total, worst_case }
import ./solver {
  answers, are_possible, ask, can_return, gives_only_plans, has_answered, has_given_only_plans,
  has_never_missed, may_ask, never_misses,
}
import ./thresholds { Range, different_overruns, is_overrun }

part proofs/search

// The plan for one level of caution, and the most that it costs if up to `allowed` of its estimates
// go wrong. Levels that have the same plan share it.
pub data Choice { allowed: Size, plan: Frozen<Plan>, worst_cost: Int }

// The choices, and the solver's answers if they were asked for.
pub data Found { choices: List<Choice>, returned: Candidates }

// A range that's waiting its turn, with the solver's answer for a wider range around it.
data Pending { range: Range, plan: Frozen<Plan> }

// Returns a choice for each of `levels`, in their order. Keeping the solver's answers takes time
// and memory, and only choosing by risk needs them.
pub fn best_choices<E>(
  estimates: [Estimate],
  levels: [Size],
  keeps_answers: Bool,
  solve: fn([Int]) -> List<Int> fails E,
) -> Found fails BadPlan | E {
  claim ask called
  claim before ask(given, _) { may_ask(estimates, given) }
  claim ask.calls.size <= most_calls(estimates)
  claim if succeeds { are_priced(estimates, levels, result.choices) }
  claim if succeeds and keeps_answers {
    result.returned.are_priced_by(estimates) and result.returned.answers == answers()
  }

  claim if succeeds { rise_with_caution(result.choices) }
  claim succeeds == has_given_only_plans(estimates)
  claim if succeeds {
    every choice in result.choices { has_answered(choice.plan.elements) }
  }

  claim if succeeds {
    every candidate in result.returned.kept { has_answered(candidate.plan.elements) }
  }

  claim if succeeds {
    every choice in result.choices { choice.is_no_worse_than_any_answer(estimates) }
  }

  claim if succeeds {
    every choice in result.choices { choice.is_first_best_of(estimates, answers()) }
  }

  claim every rival: List<Int> {
    if succeeds and has_never_missed(rival) {
      every choice in result.choices { choice.is_no_worse_than(estimates, rival) }
    }
  }

  // These are for a solver that only computes.
  claim if succeeds {
    solve(usual_costs(estimates)) returns usual
      and (not keeps_answers or result.returned.answers.first() == usual)
      and every choice in result.choices { choice.is_no_worse_than(estimates, usual) }
  }

  claim every rival: List<Int> {
    if succeeds and never_misses(solve, estimates, rival) {
      every choice in result.choices { choice.is_no_worse_than(estimates, rival) }
    }
  }

  claim if succeeds {
    every choice in result.choices { can_return(solve, choice.plan.elements) }
  }

  claim if succeeds {
    every candidate in result.returned.kept { can_return(solve, candidate.plan.elements) }
  }

  claim if gives_only_plans(solve, estimates) { succeeds }

  var costs = usual_costs(estimates)
  prove are_possible(estimates, costs)
  usual_plan = Frozen.of(Plan(estimates, ask(costs, solve)))
  var returned = Candidates()
  if keeps_answers { returned.add(usual_plan) }
  var choices = levels.map(allowed => Choice(usual_plan, allowed))
  proof first_choices_rise(choices, usual_plan)
  proof nothing_is_below_zero(estimates, choices)

  // This is a stack, with the lowest range on top.
  var pending = List<Pending>()
  candidates = thresholds.all_of(estimates)
  if thresholds.span(candidates) is some(range) {
    pending.push(Pending { range, plan: usual_plan })
  }

  spec top = pending.first()?.range.high else 0
  spec var low = 0
  prove every estimate in estimates { estimate.overrun <= top }

  while pending.pop() is some(next) {
    decreases (top - low, (pending.last()?.range.high else low) - low)
    invariant costs.size == estimates.size
    invariant are_priced(estimates, levels, choices) and rise_with_caution(choices)
    invariant match_or_beat(choices, usual_plan)
    invariant every waiting in pending {
      waiting.plan.is_priced_by(estimates) and match_or_beat(choices, waiting.plan)
    }

    invariant 0 <= low <= top and reach(pending, low, top)

    // Each range ends at a different overrun, which limits how many there can be.
    invariant every waiting in pending { is_overrun(estimates, waiting.range.high) }
    invariant different_overruns(estimates, low) + pending.size
        <= different_overruns(estimates, Int.max_value()) by {
      each_range_has_an_overrun(estimates, pending, low, top)
    }

    // After each call, either a skip passes at least one overrun, or a split adds a range.
    invariant if pending.size > 0 {
      ask.calls.size <= 2 * different_overruns(estimates, low) + pending.size
    }

    invariant ask.calls.size <= most_calls(estimates)
    invariant has_given_only_plans(estimates)
    invariant any ask(given, _) returned answer {
      given == usual_costs(estimates) and answer == usual_plan.elements
    }

    invariant if keeps_answers { returned.answers.first() == usual_plan.elements }
    invariant every candidate in returned.kept { has_answered(candidate.plan.elements) }
    invariant if keeps_answers {
      returned.are_priced_by(estimates) and returned.answers == answers()
    }

    invariant every choice in choices { has_answered(choice.plan.elements) }
    invariant every choice in choices { choice.is_no_worse_than_any_answer(estimates) }
    invariant every choice in choices { choice.is_first_best_of(estimates, answers()) }
    invariant every rival: List<Int> {
      if has_never_missed(rival) { is_beaten_below(estimates, choices, rival, low) }
    }

    invariant every choice in choices { can_return(solve, choice.plan.elements) }

    invariant every candidate in returned.kept { can_return(solve, candidate.plan.elements) }

    invariant every rival: List<Int> {
      if never_misses(solve, estimates, rival) { is_beaten_below(estimates, choices, rival, low) }
    }

    range = next.range
    var plan = next.plan
    proof more_overruns_by(estimates, range.low, range.high)

    // No plan's usual cost is below the usual plan's, so that bounds this range and all above it.
    if rules_out(choices, range.low, usual_plan.usual_cost) { break }

    // The solver's answer can't cost more than a plan that's already known. So if that one is too
    // cheap to rule the range out, the call would be wasted.
    if rules_out(choices, range.low, range.cost_of(plan)) {
      range.write_costs(estimates, edit costs)
      prove are_possible(estimates, costs)
      spec earlier = answers()
      plan = Frozen.of(Plan(estimates, ask(costs, solve)))
      if keeps_answers { returned.add(plan) }
      spec before = choices
      offer(edit choices, plan)
      proof offering_keeps_the_rules(estimates, levels, before, plan, choices)
      proof offering_keeps_the_first_best(estimates, earlier, before, plan, choices)

      // That call added just this plan to the answers.
      prove answers() == earlier + [plan.elements]
      prove every choice in choices { choice.is_first_best_of(estimates, answers()) }
      proof offering_keeps_rivals_beaten(estimates, before, plan, choices, low)
      if rules_out(choices, range.low, range.cost_of(plan)) {
        proof skipping_a_range_is_safe(estimates, choices, range, costs, plan)
        spec low = range.high
        continue
      }
    }

    proof single_threshold_is_ruled_out(estimates, choices, plan, range.low, range.high)

    // There's a threshold to split at, so the panic can't be reached.
    prove not every threshold in candidates { threshold <= range.low or threshold >= range.high }
    (lower, upper) = range.split(candidates, plan) else panic("a single threshold's bound is exact")
    pending.push(Pending { range: upper, plan })
    pending.push(Pending { range: lower, plan })
  }

  proof top_is_ruled_out(estimates, choices, usual_plan, low)
  proof skipping_the_rest_is_safe(estimates, choices, low, usual_costs(estimates), usual_plan)
  Found { choices, returned }
}

pub fn usual_costs(estimates: [Estimate]) -> List<Int> {
  claim result.size == estimates.size
  claim every at, cost in result { cost == estimates[at].usual }

  estimates.map(estimate => estimate.usual)
}

fn Choice.new(plan: Frozen<Plan>, allowed: Size) -> Choice {
  Choice { allowed, plan, worst_cost: plan.worst_cost(allowed) }
}

// Gives the plan to each level at which it's better. In a tie, the earlier plan stays.
fn offer(edit choices: [Choice], plan: Frozen<Plan>) {
  claim is_offered(old choices, plan, choices)

  for edit choice in choices {
    if plan.worst_cost(choice.allowed) < choice.worst_cost { choice = Choice(plan, choice.allowed) }
  }
}

// Whether no level can gain from a range that starts at `low`, if no plan costs under `cost` there.
fn rules_out(choices: [Choice], low: Int, cost: i128) -> Bool {
  claim result == cannot_gain(choices, low, cost)

  choices.all(choice => choice.worst_cost - i128(choice.allowed) * low <= cost)
}

// The worst cost is exactly the plan's usual cost plus its largest overruns, up to the allowed
// number.
pub spec fn Choice.is_priced_by(self, estimates: [Estimate]) -> Bool {
  @plan.is_priced_by(estimates) and @worst_cost == worst_case(estimates, @plan.elements, @allowed)
}

pub spec fn Choice.is_no_worse_than(self, estimates: [Estimate], rival: [Int]) -> Bool {
  @worst_cost <= worst_case(estimates, rival, @allowed)
}

pub spec fn Choice.is_no_worse_than_any_answer(self, estimates: [Estimate]) -> Bool {
  every ask(_, _) returned answer { @is_no_worse_than(estimates, answer) }
}

// No plan in the list is better at this level, and every one before the chosen plan is worse.
pub spec fn Choice.is_first_best_of(self, estimates: [Estimate], plans: [List<Int>]) -> Bool {
  opaque

  (every rival in plans { @is_no_worse_than(estimates, rival) })
    and plans.find_where(rival => worst_case(estimates, rival, @allowed) <= @worst_cost) is some(at)
    and plans[at] == @plan.elements
}

// Two calls for each different overrun above 0, or just the first call if there's none.
pub spec fn most_calls(estimates: [Estimate]) -> Int {
  max(1, 2 * different_overruns(estimates, Int.max_value()))
}

pub spec fn are_priced(estimates: [Estimate], levels: [Size], choices: [Choice]) -> Bool {
  choices.size == levels.size and every at, choice in choices {
    choice.allowed == levels[at] and choice.is_priced_by(estimates)
  }
}

pub spec fn rise_with_caution(choices: [Choice]) -> Bool {
  every bold in choices {
    every wary in choices {
      if bold.allowed <= wary.allowed { bold.worst_cost <= wary.worst_cost }
    }
  }
}
