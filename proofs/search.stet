// The terms and lemmas behind the search's claims.

part of search

spec fn worst_of(plan: Plan, allowed: Int) -> Int {
  plan.usual_cost + largest_total(plan.overruns, allowed)
}

spec fn match_or_beat(choices: [Choice], plan: Plan) -> Bool {
  every choice in choices { choice.worst_cost <= worst_of(plan, choice.allowed) }
}

spec fn cannot_gain(choices: [Choice], low: Int, cost: Int) -> Bool {
  every choice in choices { choice.worst_cost <= choice.allowed * low + cost }
}

// Taken from the end of the list, the pending ranges lead from `low` up to `top`.
spec fn reach(pending: [Pending], low: Int, top: Int) -> Bool {
  (pending.last()?.range.low else top) == low and every at, waiting in pending {
    waiting.range.high <= top
      and waiting.range.high == if at == 0 { top } else { pending[at - 1].range.low }
  }
}

spec fn is_offered(before: [Choice], plan: Frozen<Plan>, after: [Choice]) -> Bool {
  after.size == before.size and every at, choice in after {
    choice.allowed == before[at].allowed
      and choice.worst_cost == min(before[at].worst_cost, worst_of(plan, choice.allowed))
      and identical(
        choice.plan,
        if choice.worst_cost < before[at].worst_cost { plan } else { before[at].plan },
      )
  }
}

proof fn worst_rises(plan: Plan) {
  claim every fewer: Size {
    every more: Size {
      if fewer <= more { worst_of(plan, fewer) <= worst_of(plan, more) }
    }
  } by {
    largest.taking_more_never_lowers(plan.overruns, fewer, more)
  }
}

proof fn first_choices_rise(choices: [Choice], plan: Plan) {
  require every choice in choices { choice.worst_cost == worst_of(plan, choice.allowed) }
  claim rise_with_caution(choices)

  worst_rises(plan)
}

proof fn offering_keeps_the_rules(
  estimates: [Estimate],
  levels: [Size],
  before: [Choice],
  plan: Frozen<Plan>,
  after: [Choice],
) {
  require is_offered(before, plan, after), plan.is_priced_by(estimates)
  require are_priced(estimates, levels, before), rise_with_caution(before)
  claim are_priced(estimates, levels, after)
  claim rise_with_caution(after)
  claim match_or_beat(after, plan)

  worst_rises(plan)
}

proof fn single_threshold_is_ruled_out(
  estimates: [Estimate],
  choices: [Choice],
  plan: Plan,
  low: Int,
  high: Int,
) {
  require plan.is_priced_by(estimates), match_or_beat(choices, plan), 0 <= low <= high
  claim if (every estimate in estimates { estimate.overrun <= low or estimate.overrun >= high }) {
    cannot_gain(choices, low, plan.usual_cost + excess(plan.overruns, low, high))
  }

  if (every estimate in estimates { estimate.overrun <= low or estimate.overrun >= high }) {
    prove every overrun in plan.overruns { overrun <= low or overrun >= high }
    prove every choice in choices {
      largest_total(plan.overruns, choice.allowed)
        <= choice.allowed * low + excess(plan.overruns, low, high)
    } by {
      largest.threshold_bounds_from_above(plan.overruns, choice.allowed, low, high)
    }
  }
}
