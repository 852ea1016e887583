// The terms and lemmas behind the search's claims.

part of search

spec fn worst_of(plan: Plan, allowed: Int) -> Int {
  plan.usual_cost + largest_total(plan.overruns, allowed)
}

spec fn match_or_beat(choices: [Choice], plan: Plan) -> Bool {
  every choice in choices { choice.worst_cost <= worst_of(plan, choice.allowed) }
}

spec fn cannot_gain(choices: [Choice], low: Int, cost: Int) -> Bool {
  every choice in choices { choice.worst_cost <= choice.allowed * low + cost }
}

// Taken from the end of the list, the pending ranges lead from `low` up to `top`.
spec fn reach(pending: [Pending], low: Int, top: Int) -> Bool {
  (pending.last()?.range.low else top) == low and every at, waiting in pending {
    waiting.range.high <= top
      and waiting.range.high == if at == 0 { top } else { pending[at - 1].range.low }
  }
}

spec fn top_of(thresholds: [Int]) -> Int { thresholds.last() else 0 }

// The lowest threshold that hasn't been ruled out.
spec fn low_of(thresholds: [Int], pending: [Pending]) -> Int {
  pending.last()?.range.low else top_of(thresholds)
}

spec fn Search.low(self) -> Int { low_of(@thresholds, @pending) }

// What holds of the ranges that are left, after this many calls of the solver.
spec fn are_pending(
  estimates: [Estimate],
  thresholds: [Int],
  choices: [Choice],
  pending: [Pending],
  calls: Int,
) -> Bool {
  low = low_of(thresholds, pending)
  reach(pending, low, top_of(thresholds))
    and (every waiting in pending {
      waiting.plan.is_priced_by(estimates) and match_or_beat(choices, waiting.plan)
    })
    // Each range ends at a different overrun, which limits how many there can be.
    and (every waiting in pending { is_overrun(estimates, waiting.range.high) })
    // After each call, either a skip passes at least one overrun, or a split adds a range.
    and (pending.size == 0 or calls <= 2 * different_overruns(estimates, low) + pending.size)
}

// Nothing that has been skipped so far could have hidden this rival.
spec fn Search.has_covered(self, rival: [Int]) -> Bool {
  @usual_plan.usual_cost <= usual_total(@estimates, rival)
    and is_beaten_below(@estimates, @choices, rival, @low())
}

spec fn is_offered(before: [Choice], plan: Frozen<Plan>, after: [Choice]) -> Bool {
  after.size == before.size and every at, choice in after {
    choice.allowed == before[at].allowed
      and choice.worst_cost == min(before[at].worst_cost, worst_of(plan, choice.allowed))
      and identical(
        choice.plan,
        if choice.worst_cost < before[at].worst_cost { plan } else { before[at].plan },
      )
  }
}

proof fn worst_rises(plan: Plan) {
  claim every fewer: Size {
    every more: Size {
      if fewer <= more { worst_of(plan, fewer) <= worst_of(plan, more) }
    }
  }
}

proof fn first_choices_rise(choices: [Choice], plan: Plan) {
  require every choice in choices { choice.worst_cost == worst_of(plan, choice.allowed) }
  claim rise_with_caution(choices)

  worst_rises(plan)
}

proof fn offering_keeps_the_rules(
  estimates: [Estimate],
  levels: [Size],
  before: [Choice],
  plan: Frozen<Plan>,
  after: [Choice],
) {
  require is_offered(before, plan, after), plan.is_priced_by(estimates)
  require are_priced(estimates, levels, before), rise_with_caution(before)
  claim are_priced(estimates, levels, after)
  claim rise_with_caution(after)
  claim match_or_beat(after, plan)

  worst_rises(plan)
}

proof fn offering_keeps_the_first_best(
  estimates: [Estimate],
  earlier: [List<Int>],
  before: [Choice],
  plan: Frozen<Plan>,
  after: [Choice],
) {
  require is_offered(before, plan, after), plan.is_priced_by(estimates)
  require every choice in before { choice.is_first_best_of(estimates, earlier) }
  claim every choice in after {
    choice.is_first_best_of(estimates, earlier + [plan.elements])
  }
}

proof fn the_first_best_is_a_best(estimates: [Estimate], choices: [Choice], plans: [List<Int>]) {
  require every choice in choices { choice.is_first_best_of(estimates, plans) }
  claim every choice in choices { plans.has(choice.plan.elements) }
  claim every choice in choices {
    every rival in plans { choice.is_no_worse_than(estimates, rival) }
  }
}

proof fn single_threshold_is_ruled_out(
  estimates: [Estimate],
  choices: [Choice],
  plan: Plan,
  low: Int,
  high: Int,
) {
  require plan.is_priced_by(estimates), match_or_beat(choices, plan), 0 <= low <= high
  claim if (every estimate in estimates { estimate.overrun <= low or estimate.overrun >= high }) {
    cannot_gain(choices, low, plan.usual_cost + excess(plan.overruns, low, high))
  }

  if (every estimate in estimates { estimate.overrun <= low or estimate.overrun >= high }) {
    prove every choice in choices {
      largest_total(plan.overruns, choice.allowed)
        <= choice.allowed * low + excess(plan.overruns, low, high)
    } by {
      largest.threshold_bounds_from_above(plan.overruns, choice.allowed, low, high)
    }
  }
}

proof fn top_is_ruled_out(estimates: [Estimate], choices: [Choice], plan: Plan, low: Int) {
  require plan.is_priced_by(estimates), match_or_beat(choices, plan), 0 <= low
  claim if (every estimate in estimates { estimate.overrun <= low }) {
    cannot_gain(choices, low, plan.usual_cost)
  }

  if (every estimate in estimates { estimate.overrun <= low }) {
    single_threshold_is_ruled_out(estimates, choices, plan, low, low + 1)
  }
}

// The rival has been matched or beaten at each level where its threshold is below `low`.
spec fn is_beaten_below(estimates: [Estimate], choices: [Choice], rival: [Int], low: Int) -> Bool {
  every choice in choices {
    if next_largest(overruns_of(estimates, rival), choice.allowed) < low {
      choice.is_no_worse_than(estimates, rival)
    }
  }
}

proof fn totals_in_range(estimates: [Estimate], range: Range, costs: [Int]) {
  require range.has_costs(estimates, costs)
  claim every elements: List<Int> {
    total_at(costs, elements) == range.total(estimates, elements)
  }
}

proof fn rival_bound(estimates: [Estimate], rival: [Int], allowed: Int, low: Int, high: Int) {
  require allowed >= 0, 0 <= low <= next_largest(overruns_of(estimates, rival), allowed) < high
  claim allowed * low
      + usual_total(estimates, rival)
      + excess(overruns_of(estimates, rival), low, high)
    <= worst_case(estimates, rival, allowed)
  claim excess(overruns_of(estimates, rival), low, high) >= 0

  largest.range_bounds_from_below(overruns_of(estimates, rival), allowed, low, high)
}

proof fn range_beats_rival(estimates: [Estimate], choices: [Choice], range: Range, rival: [Int]) {
  require cannot_gain(choices, range.low, range.total(estimates, rival))
  require is_beaten_below(estimates, choices, rival, range.low)
  claim is_beaten_below(estimates, choices, rival, range.high)

  // The rival's total at the range's costs gives a lower bound on its own worst cost.
  overruns = overruns_of(estimates, rival)
  prove every choice in choices {
    if range.low <= next_largest(overruns, choice.allowed) < range.high {
      choice.is_no_worse_than(estimates, rival)
    }
  } by {
    rival_bound(estimates, rival, choice.allowed, range.low, range.high)
  }
}

proof fn rest_beats_rival(
  estimates: [Estimate],
  choices: [Choice],
  low: Int,
  usual_cost: Int,
  rival: [Int],
) {
  require low >= 0,
    cannot_gain(choices, low, usual_cost),
    usual_cost <= usual_total(estimates, rival)
  require is_beaten_below(estimates, choices, rival, low)
  claim every choice in choices { choice.is_no_worse_than(estimates, rival) }

  overruns = overruns_of(estimates, rival)

  // The thresholds from `low` up are one more range, whose excess is at least 0.
  prove every choice in choices {
    if low <= next_largest(overruns, choice.allowed) { choice.is_no_worse_than(estimates, rival) }
  } by {
    high = next_largest(overruns, choice.allowed) + 1
    rival_bound(estimates, rival, choice.allowed, low, high)
  }
}

proof fn nothing_is_below_zero(estimates: [Estimate], choices: [Choice]) {
  claim every rival: List<Int> { is_beaten_below(estimates, choices, rival, 0) }
}

proof fn skipping_a_range_is_safe(
  estimates: [Estimate],
  choices: [Choice],
  range: Range,
  plan: Plan,
) {
  spec bound = range.total(estimates, plan.elements)

  require cannot_gain(choices, range.low, bound)

  claim every rival: List<Int> {
    if bound <= range.total(estimates, rival)
        and is_beaten_below(estimates, choices, rival, range.low) {
      is_beaten_below(estimates, choices, rival, range.high)
    }
  } by {
    range_beats_rival(estimates, choices, range, rival)
  }
}

proof fn skipping_the_rest_is_safe(
  estimates: [Estimate],
  choices: [Choice],
  low: Int,
  usual_cost: Int,
) {
  require low >= 0
  claim every rival: List<Int> {
    if cannot_gain(choices, low, usual_cost)
        and usual_cost <= usual_total(estimates, rival)
        and is_beaten_below(estimates, choices, rival, low) {
      every choice in choices { choice.is_no_worse_than(estimates, rival) }
    }
  } by {
    rest_beats_rival(estimates, choices, low, usual_cost, rival)
  }
}

proof fn more_overruns_by(estimates: [Estimate], low: Int, high: Int) {
  require 0 <= low <= high
  claim different_overruns(estimates, low)
      + (if low < high and is_overrun(estimates, high) { 1 } else { 0 })
    <= different_overruns(estimates, high)

  if estimates.size > 0 { more_overruns_by(estimates[..estimates.size - 1], low, high) }
}

proof fn each_range_has_an_overrun(estimates: [Estimate], pending: [Pending], low: Int, top: Int) {
  require reach(pending, low, top), 0 <= low <= Int.max_value()
  require every waiting in pending { is_overrun(estimates, waiting.range.high) }
  claim different_overruns(estimates, low) + pending.size
    <= different_overruns(estimates, Int.max_value())

  if pending.last() is some(next) {
    // Each range ends at an overrun that no lower range reaches.
    more_overruns_by(estimates, low, next.range.high)
    each_range_has_an_overrun(estimates, pending[..pending.size - 1], next.range.high, top)
  }
}
