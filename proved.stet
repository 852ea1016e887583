// This file is only here for its proofs. It has no "pub module" line, so the package's users can't
// import it.
import ./chance { Millionths }
import ./forecast { Forecast }
import ./largest { excess, next_largest }
import ./plan { Estimate, Plan, overruns_of, total_at, usual_total, worst_case }
import ./search { Choice }

// Whatever the elements really cost, if none is beyond its overrun and no more than `allowed` are
// above their usual cost, then the bill is within the plan's worst cost.
pub proof fn the_bill_is_never_higher(
  estimates: [Estimate],
  plan: Plan,
  allowed: Size,
  actual: [Int],
) {
  require plan.is_priced_by(estimates), actual.size == estimates.size
  require every at, estimate in estimates { actual[at] <= estimate.usual + estimate.overrun }
  require late_count(estimates, plan.elements, actual) <= allowed
  claim total_at(actual, plan.elements) <= plan.worst_cost(allowed)

  threshold = next_largest(plan.overruns, allowed)
  largest.range_bounds_from_below(plan.overruns, allowed, threshold, threshold + 1)
  bill_at_threshold(estimates, plan.elements, actual, threshold)
}

spec fn late_count(estimates: [Estimate], elements: [Int], actual: [Int]) -> Int {
  elements.count(element => (actual.get(element) else 0) > (estimates.get(element)?.usual else 0))
}

proof fn bill_at_threshold(estimates: [Estimate], elements: [Int], actual: [Int], threshold: Int) {
  require threshold >= 0, actual.size == estimates.size
  require every at, estimate in estimates { actual[at] <= estimate.usual + estimate.overrun }
  claim total_at(actual, elements)
    <= usual_total(estimates, elements)
      + late_count(estimates, elements, actual) * threshold
      + excess(overruns_of(estimates, elements), threshold, threshold + 1)

  if elements.size > 0 {
    bill_at_threshold(estimates, elements[..elements.size - 1], actual, threshold)
  }
}

// Allowing more overruns never lowers the worst cost, even in separate calls of `choose`, which
// don't share the solver's answers. What this requires of the choices is what `choose` claims for
// an exact solver.
pub proof fn separate_choices_rise(estimates: [Estimate], bold: Choice, wary: Choice) {
  require bold.allowed <= wary.allowed, wary.is_priced_by(estimates)
  require bold.is_no_worse_than(estimates, wary.plan.elements)
  claim bold.worst_cost <= wary.worst_cost
}

// The claims compare a choice with every rival, and a proof's lists can be longer than code's. So
// the terms that price a rival mustn't pass it to ordinary code, or an importer can't rely on those
// claims. This project's other proofs would let that by, but a joined list doesn't.
pub proof fn a_rival_of_any_size_has_a_price(
  estimates: [Estimate],
  costs: [Int],
  allowed: Size,
  front: [Int],
  back: [Int],
) {
  claim usual_total(estimates, front + back) <= worst_case(estimates, front + back, allowed)
  claim total_at(costs, front + back) == total_at(costs, front) + total_at(costs, back)
}

// A risk never rises as the amount rises.
pub proof fn risks_fall(outlook: Forecast, lower: Int, higher: Int) {
  require lower <= higher
  claim outlook.risk(higher) <= outlook.risk(lower)

  forecast.stated_risk_falls(outlook.odds, lower, higher)
}

// Accepting less risk never lowers the promise.
pub proof fn promises_rise(outlook: Forecast, less: Millionths, more: Millionths) {
  require less <= more
  claim outlook.promise(less).amount >= outlook.promise(more).amount
}
