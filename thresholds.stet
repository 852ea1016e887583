// Ranges of thresholds: the costs that bound one, and where to split it.
//
// A plan's own threshold is the largest of its overruns that's left once the allowed number have
// been taken, or 0 if none is left. Bertsimas and Sim showed that its worst cost is
//
//     allowed * threshold + usual cost + the part of each overrun that's above the threshold.
//
// If all that's known is a range that holds the threshold, then the overruns above that range are
// sure to be taken, and the rest of those that are taken each cost at least its low end. That gives
// a lower bound of the same form, so one call of the solver bounds every plan in the range.

must only panic explicitly

import ./largest { excess }
import ./plan { Estimate, Plan, overruns_of, usual_total }

// The thresholds from `low` up to, but not including, `high`.
pub data Range { low: Int, high: Int } where 0 <= low < high

// What an overrun adds to its element's cost. If no overrun is strictly inside the range, this is
// exactly the part that's above the threshold `low`.
fn Range.surcharge(self, overrun: Int) -> Int {
  if overrun >= @high { overrun - @low } else { 0 }
}

// Writes the costs that the solver is given for this range.
pub fn Range.write_costs(self, estimates: [Estimate], edit costs: [Int]) {
  require costs.size == estimates.size
  claim @has_costs(estimates, costs)

  for at, estimate in estimates { costs[at] = estimate.usual + @surcharge(estimate.overrun) }
}

pub spec fn Range.has_costs(self, estimates: [Estimate], costs: [Int]) -> Bool {
  costs.size == estimates.size and every at, estimate in estimates {
    costs[at]
      == estimate.usual + if estimate.overrun >= @high { estimate.overrun - @low } else { 0 }
  }
}

// What the elements add up to at those costs.
pub spec fn Range.total(self, estimates: [Estimate], elements: [Int]) -> Int {
  usual_total(estimates, elements) + excess(overruns_of(estimates, elements), @low, @high)
}

// The plan's total at those costs.
pub fn Range.cost_of(self, plan: Plan) -> i128 {
  claim result == plan.usual_cost + excess(plan.overruns, @low, @high)

  plan.usual_cost + plan.overruns.sum(overrun => i128(@surcharge(overrun)))
}

// Returns 0 and each different overrun, in ascending order.
pub fn all_of(estimates: [Estimate]) -> List<Int> {
  claim are_thresholds(estimates, result)

  var thresholds: List<Int> = estimates.map(estimate => estimate.overrun)
  thresholds.push(0)
  thresholds.sort_by_int(threshold => threshold)
  thresholds.dedup()
  thresholds
}

pub spec fn are_thresholds(estimates: [Estimate], thresholds: [Int]) -> Bool {
  thresholds.sorted((a, b) => a < b)
    and thresholds.has(0)
    and (every estimate in estimates { thresholds.has(estimate.overrun) })
    and every threshold in thresholds { threshold == 0 or is_overrun(estimates, threshold) }
}

pub spec fn is_overrun(estimates: [Estimate], amount: Int) -> Bool {
  any estimate in estimates { estimate.overrun == amount }
}

// How many different overruns there are from 1 to `limit`. Each is counted where it first appears.
pub spec fn different_overruns(estimates: [Estimate], limit: Int) -> Int {
  opaque

  claim result >= 0

  last = estimates.last() else return 0
  earlier = estimates[..estimates.size - 1]
  is_new = 0 < last.overrun <= limit and not is_overrun(earlier, last.overrun)
  different_overruns(earlier, limit) + if is_new { 1 } else { 0 }
}

// The range from 0 to the largest of the thresholds, or none if that would be empty.
pub fn span(thresholds: [Int]) -> Range? {
  proved require thresholds.is_sorted()
  claim if result is some(range) { range.low == 0 and thresholds.has(range.high) }
  claim every threshold in thresholds { threshold <= (result?.high else 0) }

  high = try thresholds.last()
  if high > 0 { Range { low: 0, high } } else { none }
}

// Cuts the range in two at a threshold that's strictly inside it, if there is one.
//
// A bound is loose only because of its plan's overruns inside the range, so one of those is the
// best place to cut. But it has to be in the middle half, or the cuts could peel off one threshold
// at a time, with a call of the solver for each.
pub fn Range.split(self, thresholds: [Int], plan: Plan) -> (Range, Range)? {
  proved require thresholds.is_sorted()
  claim if result is some((lower, upper)) {
    lower.low == @low
      and lower.high == upper.low
      and upper.high == @high
      and (thresholds.has(lower.high) or plan.overruns.has(lower.high))
  } else {
    every threshold in thresholds { threshold <= @low or threshold >= @high }
  }

  above = thresholds[thresholds.partition_point(threshold => threshold <= @low)..]
  inside = above[..above.partition_point(threshold => threshold < @high)]
  if inside.is_empty() { return none }

  quarter = inside.size / 4
  middle = inside[inside.size / 2]
  central = plan.overruns.filter(overrun => {
    inside[quarter] <= overrun <= inside[inside.size - 1 - quarter]
  })

  cut = central.min_by(overrun => (i128(overrun) - middle).abs()) else middle
  (Range { low: @low, high: cut }, Range { low: cut, high: @high })
}
