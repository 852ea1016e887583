// This file is only here for its proofs. It has no "pub module" line, so the package's users can't
// import it.
import ./largest { excess, largest_total, next_largest }
import ./overruns { Choice }
import ./plan { Estimate, Plan, overruns_of, total_at, usual_total }
import ./solver { has_never_missed }

// Whatever the elements really cost, if none is beyond its overrun and no more than `allowed` are
// above their usual cost, then the bill is within the plan's worst cost.
pub proof fn the_bill_is_never_higher(
  estimates: [Estimate],
  plan: Plan,
  allowed: Size,
  actual: [Int],
) {
  require plan.is_priced_by(estimates), actual.size == estimates.size
  require every at, estimate in estimates { actual[at] <= estimate.usual + estimate.overrun }
  require late_count(estimates, plan.elements, actual) <= allowed
  claim total_at(actual, plan.elements) <= plan.worst_cost(allowed)

  threshold = next_largest(plan.overruns, allowed)
  largest.range_bounds_from_below(plan.overruns, allowed, threshold, threshold + 1)
  bill_at_threshold(estimates, plan.elements, actual, threshold)
}

spec fn late_count(estimates: [Estimate], elements: [Int], actual: [Int]) -> Int {
  elements.count(element => (actual.get(element) else 0) > (estimates.get(element)?.usual else 0))
}

proof fn bill_at_threshold(estimates: [Estimate], elements: [Int], actual: [Int], threshold: Int) {
  require threshold >= 0, actual.size == estimates.size
  require every at, estimate in estimates { actual[at] <= estimate.usual + estimate.overrun }
  claim total_at(actual, elements)
    <= usual_total(estimates, elements)
      + late_count(estimates, elements, actual) * threshold
      + excess(overruns_of(estimates, elements), threshold, threshold + 1)

  if elements.size > 0 {
    bill_at_threshold(estimates, elements[..elements.size - 1], actual, threshold)
  }
}

// Allowing more overruns never lowers the worst cost, even in separate calls, which don't share the
// solver's answers. That takes an exact solver: the bold call mustn't have missed the wary plan.
pub fn choose_bold_and_wary(
  estimates: [Estimate],
  fewer: Size,
  more: Size,
  solve: fn([Int]) -> List<Int>,
) -> (Choice, Choice) {
  claim if succeeds and fewer <= more and has_never_missed(result.1.plan.elements) {
    result.0.worst_cost <= result.1.worst_cost
  }

  bold = overruns.choose(estimates, fewer, solve)
  wary = overruns.choose(estimates, more, solve)
  prove if has_never_missed(wary.plan.elements) {
    bold.is_no_worse_than(estimates, wary.plan.elements)
  }

  proof more_is_never_cheaper(wary.plan, fewer, more)
  (bold, wary)
}

proof fn more_is_never_cheaper(plan: Plan, fewer: Size, more: Size) {
  claim if fewer <= more {
    largest_total(plan.overruns, fewer) <= largest_total(plan.overruns, more)
  }
}
