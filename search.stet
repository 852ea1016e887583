// Finds the plans with the lowest worst costs, by the method of Bertsimas and Sim.
//
// The search moves up through the thresholds a range at a time. It skips a range whose lower bound
// can't improve any level's choice, and splits any other. thresholds.stet explains the bound.
//
// A `Search` never calls the solver. It says which costs it needs an answer for, and is then told
// the answer, so each caller has a short loop of its own and keeps what it wants.

must only panic explicitly

import ./largest { excess, largest_total, next_largest }
import ./plan { BadPlan, Estimate, Plan, overruns_of, total_at, usual_total, worst_case }
import ./solver {
  answers, ask, ask_for_plan, can_return, gives_only_plans, has_answered, has_given_only_plans,
  has_never_missed, may_ask, never_misses,
}
import ./thresholds { Range, are_thresholds, different_overruns, is_overrun }

part proofs/search

// The plan for one level of caution, and the most that it costs if up to `allowed` of its estimates
// go wrong. Levels that have the same plan share it.
pub data Choice { allowed: Size, plan: Frozen<Plan>, worst_cost: Int }

// A range that's waiting its turn, with the solver's answer for a wider range around it.
data Pending { range: Range, plan: Frozen<Plan> }

// A search that's under way. Its claims hold between any two calls of the solver.
pub type Search {
  pub readonly estimates: [Estimate],
  // The best so far for each level.
  pub readonly choices: List<Choice>,
  usual_plan: Frozen<Plan>,
  thresholds: List<Int>,
  // This is a stack, with the lowest range on top.
  pending: List<Pending>,
  pub readonly levels: ProofOnly<List<Size>>,
  // The answers that it has been told, in order.
  pub readonly answers: ProofOnly<List<List<Int>>>,
}
  claim are_priced(@estimates, @levels, @choices) and rise_with_caution(@choices)
  claim every choice in @choices { choice.is_first_best_of(@estimates, @answers) }
  claim @answers.size <= most_calls(@estimates)
  claim @usual_plan.is_priced_by(@estimates) and match_or_beat(@choices, @usual_plan)
  claim are_thresholds(@estimates, @thresholds)
  claim are_pending(@estimates, @thresholds, @choices, @pending, @answers.size)

// Returns a choice for each of `levels`, in their order.
pub fn best_choices<E>(
  estimates: [Estimate],
  levels: [Size],
  solve: fn([Int]) -> List<Int> fails E,
) -> List<Choice> fails BadPlan | E {
  claim ask called and ask.calls.size <= most_calls(estimates)
  claim before ask(given, _) { may_ask(estimates, given) }
  claim succeeds == has_given_only_plans(estimates)
  claim if succeeds {
    are_priced(estimates, levels, result) and rise_with_caution(result)
  }

  claim if succeeds {
    every choice in result { is_best_answer(estimates, choice) }
  }

  claim if succeeds {
    every choice in result { is_best_from(solve, estimates, choice) }
  }

  claim if gives_only_plans(solve, estimates) { succeeds }

  var costs = usual_costs(estimates)
  var search = Search(estimates, levels, ask_for_plan(estimates, costs, solve))
  while search.next_range() is some(range) {
    decreases most_calls(estimates) - search.answers.size
    invariant search.answers == answers() and has_given_only_plans(estimates)
    invariant every rival: List<Int> {
      if has_never_missed(rival) { search.has_covered(rival) }
    }

    invariant every rival: List<Int> {
      if never_misses(solve, estimates, rival) { search.has_covered(rival) }
    }

    range.write_costs(estimates, edit costs)
    proof totals_in_range(estimates, range, costs)
    search.tell(range, ask_for_plan(estimates, costs, solve))
  }

  prove every answer in search.answers { has_answered(answer) }
  prove every ask(_, _) returned answer { search.answers.has(answer) }
  prove every answer in search.answers { can_return(solve, answer) }
  prove solve(usual_costs(estimates)) returns usual and search.answers.first() == usual
  proof the_first_best_is_a_best(estimates, search.choices, search.answers)
  take search.choices
}

// Starts from the solver's answer at the usual costs.
pub fn Search.new(estimates: [Estimate], levels: [Size], usual_plan: Frozen<Plan>) -> Search {
  from estimates

  proved require usual_plan.is_priced_by(estimates)
  claim result.estimates == estimates and result.levels == levels
  claim result.answers == [usual_plan.elements]
  claim every rival: List<Int> {
    costs = usual_costs(estimates)
    if total_at(costs, usual_plan.elements) <= total_at(costs, rival) { result.has_covered(rival) }
  }

  choices = levels.map(allowed => Choice(usual_plan, allowed))
  proof first_choices_rise(choices, usual_plan)
  proof nothing_is_below_zero(estimates, choices)
  all = thresholds.all_of(estimates)
  var pending = List<Pending>()
  if thresholds.span(all) is some(range) { pending.push(Pending { range, plan: usual_plan }) }
  Search {
    estimates,
    choices,
    usual_plan,
    thresholds: all,
    pending,
    levels: proof_only(levels),
    answers: proof_only([usual_plan.elements]),
  }
}

// Returns the next range that needs an answer from the solver, or none if the choices are final.
pub fn Search.next_range(edit self) -> Range? {
  claim @low() == (old self).low()
  claim if result is some(range) {
    @is_waiting_for(range) and @answers.size < most_calls(@estimates)
  }

  claim every rival: List<Int> {
    if result is none and @has_covered(rival) {
      every choice in @choices { choice.is_no_worse_than(@estimates, rival) }
    }
  }

  proof top_is_ruled_out(@estimates, @choices, @usual_plan, @low())
  proof skipping_the_rest_is_safe(@estimates, @choices, @low(), @usual_plan.usual_cost)
  next = try @pending.last()
  var range = next.range

  // No plan's usual cost is below the usual plan's, so that bounds this range and all above it.
  if rules_out(@choices, range.low, @usual_plan.usual_cost) { return none }

  // The solver's answer can't cost more than a plan that's already known. So while that one is too
  // cheap to rule the range out, a call would be wasted.
  while not rules_out(@choices, range.low, range.cost_of(next.plan)) {
    decreases range.high - range.low
    invariant @is_waiting_for(range) and @low() == (old self).low()
    invariant are_pending(@estimates, @thresholds, @choices, @pending, @answers.size)

    proof single_threshold_is_ruled_out(@estimates, @choices, next.plan, range.low, range.high)
    range = split_top(edit @pending, range, @thresholds, next.plan)
  }

  proof each_range_has_an_overrun(@estimates, @pending, @low(), top_of(@thresholds))
  range
}

// Takes the solver's answer at the costs of the range that `next_range` returned.
pub fn Search.tell(edit self, range: Range, plan: Frozen<Plan>) {
  proved require @is_waiting_for(range), plan.is_priced_by(@estimates)
  claim @answers == old @answers + [plan.elements]
  claim every rival: List<Int> {
    if (old self).has_covered(rival)
        and range.total(@estimates, plan.elements) <= range.total(@estimates, rival) {
      @has_covered(rival)
    }
  }

  spec before = @choices
  offer(edit @choices, plan)
  proof offering_keeps_the_rules(@estimates, @levels, before, plan, @choices)
  proof offering_keeps_the_first_best(@estimates, @answers, before, plan, @choices)
  @answers = proof_only(@answers + [plan.elements])
  if rules_out(@choices, range.low, range.cost_of(plan)) {
    proof skipping_a_range_is_safe(@estimates, @choices, range, plan)
    proof more_overruns_by(@estimates, range.low, range.high)
    @pending.pop()
  } else {
    proof single_threshold_is_ruled_out(@estimates, @choices, plan, range.low, range.high)
    _ = split_top(edit @pending, range, @thresholds, plan)
  }

  proof each_range_has_an_overrun(@estimates, @pending, @low(), top_of(@thresholds))
}

// Replaces the range on top with its two parts, for which this plan is now the nearest answer.
// Returns the lower part.
fn split_top(
  edit pending: List<Pending>,
  range: Range,
  thresholds: [Int],
  plan: Frozen<Plan>,
) -> Range {
  proved require thresholds.is_sorted()

  // There's a threshold to split at, so the panic can't be reached.
  proved require any threshold in thresholds { range.low < threshold < range.high }
  claim result.low == range.low and result.high < range.high

  (lower, upper) = range.split(thresholds, plan) else panic("a single threshold's bound is exact")
  pending.pop()
  pending.push(Pending { range: upper, plan })
  pending.push(Pending { range: lower, plan })
  lower
}

pub fn levels_up_to(max_allowed: Size) -> List<Size> {
  List.filled_by(max_allowed + 1, allowed => Size(allowed))
}

pub fn usual_costs(estimates: [Estimate]) -> List<Int> {
  claim result.size == estimates.size
  claim every at, cost in result { cost == estimates[at].usual }

  estimates.map(estimate => estimate.usual)
}

fn Choice.new(plan: Frozen<Plan>, allowed: Size) -> Choice {
  Choice { allowed, plan, worst_cost: plan.worst_cost(allowed) }
}

// Gives the plan to each level at which it's better. In a tie, the earlier plan stays.
fn offer(edit choices: [Choice], plan: Frozen<Plan>) {
  claim is_offered(old choices, plan, choices)

  for edit choice in choices {
    if plan.worst_cost(choice.allowed) < choice.worst_cost { choice = Choice(plan, choice.allowed) }
  }
}

// Whether no level can gain from a range that starts at `low`, if no plan costs under `cost` there.
fn rules_out(choices: [Choice], low: Int, cost: i128) -> Bool {
  claim result == cannot_gain(choices, low, cost)

  choices.all(choice => choice.worst_cost - i128(choice.allowed) * low <= cost)
}

// The plan is one that the solver returned. It's no worse than any other, such as the plan that
// ignores overruns, and of those that tie it's the first. If the solver is exact, no plan is
// better.
pub spec fn is_best_answer(estimates: [Estimate], choice: Choice) -> Bool {
  has_answered(choice.plan.elements)
    and choice.is_no_worse_than_any_answer(estimates)
    and choice.is_first_best_of(estimates, answers())
    and every rival: List<Int> {
      if has_never_missed(rival) { choice.is_no_worse_than(estimates, rival) }
    }
}

// The same, apart from ties, in terms that an importer's proof can use.
pub spec fn is_best_from<E>(
  solve: fn([Int]) -> List<Int> fails E,
  estimates: [Estimate],
  choice: Choice,
) -> Bool {
  solve(usual_costs(estimates)) returns usual
    and choice.is_no_worse_than(estimates, usual)
    and (every rival: List<Int> {
      if never_misses(solve, estimates, rival) { choice.is_no_worse_than(estimates, rival) }
    })
    and can_return(solve, choice.plan.elements)
}

// The worst cost is exactly the plan's usual cost plus its largest overruns, up to the allowed
// number.
pub spec fn Choice.is_priced_by(self, estimates: [Estimate]) -> Bool {
  @plan.is_priced_by(estimates) and @worst_cost == worst_case(estimates, @plan.elements, @allowed)
}

pub spec fn Choice.is_no_worse_than(self, estimates: [Estimate], rival: [Int]) -> Bool {
  @worst_cost <= worst_case(estimates, rival, @allowed)
}

pub spec fn Choice.is_no_worse_than_any_answer(self, estimates: [Estimate]) -> Bool {
  every ask(_, _) returned answer { @is_no_worse_than(estimates, answer) }
}

// No plan in the list is better at this level, and every one before the chosen plan is worse.
pub spec fn Choice.is_first_best_of(self, estimates: [Estimate], plans: [List<Int>]) -> Bool {
  opaque

  (every rival in plans { @is_no_worse_than(estimates, rival) })
    and plans.find_where(rival => worst_case(estimates, rival, @allowed) <= @worst_cost) is some(at)
    and plans[at] == @plan.elements
}

// Two calls for each different overrun above 0, or just the first call if there's none.
pub spec fn most_calls(estimates: [Estimate]) -> Int {
  max(1, 2 * different_overruns(estimates, Int.max_value()))
}

// This is the range that `next_range` returned.
pub spec fn Search.is_waiting_for(self, range: Range) -> Bool { @pending.last()?.range == range }

pub spec fn are_priced(estimates: [Estimate], levels: [Size], choices: [Choice]) -> Bool {
  choices.size == levels.size and every at, choice in choices {
    choice.allowed == levels[at] and choice.is_priced_by(estimates)
  }
}

pub spec fn rise_with_caution(choices: [Choice]) -> Bool {
  every bold in choices {
    every wary in choices {
      if bold.allowed <= wary.allowed { bold.worst_cost <= wary.worst_cost }
    }
  }
}
