// This file is only here for its proofs. It has no "pub module" line, so the package's users can't
// import it.
import ./chance { Millionths }
import ./forecast { Forecast }
import ./largest { excess, next_largest }
import ./plan { Estimate, Plan, overruns_of, total_at, usual_total, worst_case }
import ./search { Choice }
import ./unit { Unit }

// Whatever the elements really cost, if none is beyond its overrun and no more than `allowed` are
// above their usual cost, then the bill is within the plan's worst cost.
pub proof fn the_bill_is_never_higher(
  estimates: [Estimate],
  plan: Plan,
  allowed: Size,
  actual: [Int],
) {
  require plan.is_priced_by(estimates), actual.size == estimates.size
  require every at, estimate in estimates { actual[at] <= estimate.usual + estimate.overrun }
  require late_count(estimates, plan.elements, actual) <= allowed
  claim total_at(actual, plan.elements) <= plan.worst_cost(allowed)

  threshold = next_largest(plan.overruns, allowed)
  largest.range_bounds_from_below(plan.overruns, allowed, threshold, threshold + 1)
  bill_at_threshold(estimates, plan.elements, actual, threshold)
}

spec fn late_count(estimates: [Estimate], elements: [Int], actual: [Int]) -> Int {
  elements.count(element => (actual.get(element) else 0) > (estimates.get(element)?.usual else 0))
}

proof fn bill_at_threshold(estimates: [Estimate], elements: [Int], actual: [Int], threshold: Int) {
  require threshold >= 0, actual.size == estimates.size
  require every at, estimate in estimates { actual[at] <= estimate.usual + estimate.overrun }
  claim total_at(actual, elements)
    <= usual_total(estimates, elements)
      + late_count(estimates, elements, actual) * threshold
      + excess(overruns_of(estimates, elements), threshold, threshold + 1)

  if elements.size > 0 {
    bill_at_threshold(estimates, elements[..elements.size - 1], actual, threshold)
  }
}

// Allowing more overruns never lowers the worst cost, even in separate calls of `choose`, which
// don't share the solver's answers. What this requires of the choices is what `choose` claims for
// an exact solver.
pub proof fn separate_choices_rise(estimates: [Estimate], bold: Choice, wary: Choice) {
  require bold.allowed <= wary.allowed, wary.is_priced_by(estimates)
  require bold.is_no_worse_than(estimates, wary.plan.elements)
  claim bold.worst_cost <= wary.worst_cost
}

// The claims compare a choice with every rival, and a proof's lists can be longer than code's. So
// the terms that price a rival mustn't pass it to ordinary code, or an importer can't rely on those
// claims. This project's other proofs would let that by, but a joined list doesn't.
pub proof fn a_rival_of_any_size_has_a_price(
  estimates: [Estimate],
  costs: [Int],
  allowed: Size,
  front: [Int],
  back: [Int],
) {
  claim usual_total(estimates, front + back) <= worst_case(estimates, front + back, allowed)
  claim total_at(costs, front + back) == total_at(costs, front) + total_at(costs, back)
}

// A risk never rises as the amount rises.
pub proof fn risks_fall(outlook: Forecast, lower: Int, higher: Int) {
  require lower <= higher
  claim outlook.risk(higher) <= outlook.risk(lower)

  forecast.stated_risk_falls(outlook.odds, lower, higher)
}

// A plan's risks don't depend on the unit that it's counted in.
pub proof fn risks_have_no_unit(dollars: Forecast, cents: Forecast, factor: Int, amount: Int) {
  require factor >= 1, cents.odds == dollars.odds.times(factor)
  require Int.min_value() <= factor * amount <= Int.max_value()
  claim cents.risk(factor * amount) == dollars.risk(amount)

  forecast.stated_risk_scales(dollars.odds, factor, factor * amount)
}

// So its promise is the same sum of money in either unit, with the same risk.
pub proof fn promises_scale(dollars: Forecast, cents: Forecast, factor: Int, accepted: Millionths) {
  require factor >= 1, cents.odds == dollars.odds.times(factor)
  claim cents.promise(accepted).amount == factor * dollars.promise(accepted).amount
  claim cents.promise(accepted).risk == dollars.promise(accepted).risk

  (in_dollars, in_cents) = (dollars.promise(accepted).amount, cents.promise(accepted).amount)
  forecast.stated_risk_scales(dollars.odds, factor, factor * in_dollars)
  forecast.stated_risk_scales(dollars.odds, factor, in_cents)

  // Each promise is accepted in the other unit, so neither can be the higher.
  prove in_cents <= factor * in_dollars and in_cents.floor_div(factor) >= in_dollars
}

// Accepting less risk never lowers the promise.
pub proof fn promises_rise(outlook: Forecast, less: Millionths, more: Millionths) {
  require less <= more
  claim outlook.promise(less).amount >= outlook.promise(more).amount
}

// Nor does it lower a round figure, even if only one of the two promises can be rounded.
pub proof fn round_figures_rise(outlook: Forecast, less: Millionths, more: Millionths, unit: Unit) {
  require less <= more
  claim outlook.promise_rounded(less, unit).amount >= outlook.promise_rounded(more, unit).amount

  wary = outlook.promise_rounded(less, unit).amount
  bold = outlook.promise_rounded(more, unit).amount

  // The unrounded promises are in this order.
  promises_rise(outlook, less, more)
  forecast.rounded_is_a_multiple(outlook.odds, less, unit)

  // A multiple that I can promise at less risk, I can promise at more, so `bold` needn't pass it.
  if wary % unit == 0 { forecast.rounded_is_closest(outlook.odds, more, unit, wary) }

  // And if `bold` was rounded up past both promises, there was a multiple for `wary` too.
  if bold % unit == 0 and bold >= outlook.promise(less).amount {
    risks_fall(outlook, outlook.promise(less).amount, bold)
    forecast.rounded_is_closest(outlook.odds, less, unit, bold)
  }
}

// A figure that isn't round is the unrounded promise, and a unit of 1 changes nothing.
pub proof fn round_or_unchanged(outlook: Forecast, accepted: Millionths, unit: Unit) {
  spec rounded = outlook.promise_rounded(accepted, unit)
  claim if unit == 1 or rounded.amount % unit != 0 { rounded == outlook.promise(accepted) }
}

// If any multiple fits in an Int and has a risk that's accepted, the figure is a multiple too. It's
// closer than that one to the unrounded promise, or as close and no lower.
pub proof fn no_multiple_is_closer(
  outlook: Forecast,
  accepted: Millionths,
  unit: Unit,
  other: Int,
) {
  require other % unit == 0 and outlook.risk(other) <= accepted
  require Int.min_value() <= other <= Int.max_value()

  spec unrounded = outlook.promise(accepted).amount
  spec figure = outlook.promise_rounded(accepted, unit).amount
  claim figure % unit == 0
  claim (figure - unrounded).abs() <= (other - unrounded).abs()
  claim if (figure - unrounded).abs() == (other - unrounded).abs() { figure >= other }

  forecast.rounded_is_closest(outlook.odds, accepted, unit, other)
}

// A promise is only rounded down if every risk is accepted.
pub proof fn it_rounds_up(outlook: Forecast, accepted: Millionths, unit: Unit) {
  require accepted < 1_000_000
  claim outlook.promise_rounded(accepted, unit).amount >= outlook.promise(accepted).amount
}
