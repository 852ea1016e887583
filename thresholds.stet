// Ranges of thresholds: the costs that bound one, and where to split it.
//
// A plan's own threshold is the largest of its overruns that's left once the allowed number have
// been taken, or 0 if none is left. Bertsimas and Sim showed that its worst cost is
//
//     allowed * threshold + usual cost + the part of each overrun that's above the threshold.
//
// If all that's known is a range that holds the threshold, then the overruns above that range are
// sure to be taken, and the rest of those that are taken each cost at least its low end. That gives
// a lower bound of the same form, so one call of the solver bounds every plan in the range.

must only panic explicitly

import ./plan { Estimate, Plan }

// The thresholds from `low` up to, but not including, `high`.
pub data Range { low: Int, high: Int } where 0 <= low < high

// What an overrun adds to its element's cost. If no overrun is strictly inside the range, this is
// exactly the part that's above the threshold `low`.
fn Range.surcharge(self, overrun: Int) -> Int {
  if overrun >= @high { overrun - @low } else { 0 }
}

// Writes the costs that the solver is given for this range.
pub fn Range.write_costs(self, estimates: [Estimate], edit costs: [Int]) {
  require costs.size == estimates.size

  for at, estimate in estimates { costs[at] = estimate.usual + @surcharge(estimate.overrun) }
}

// The plan's total at those costs.
pub fn Range.cost_of(self, plan: Plan) -> i128 {
  plan.usual_cost + plan.overruns.sum(overrun => i128(@surcharge(overrun)))
}

// Returns 0 and each different overrun, in ascending order.
pub fn all_of(estimates: [Estimate]) -> List<Int> {
  var thresholds: List<Int> = estimates.map(estimate => estimate.overrun)
  thresholds.push(0)
  thresholds.sort_by_int(threshold => threshold)
  thresholds.dedup()
  thresholds
}

// Picks a threshold strictly inside the range, if there is one.
//
// A bound is loose only because of its plan's overruns inside the range, so one of those is the
// best place to split. But it has to be in the middle half, or the splits could peel off one
// threshold at a time, with a call of the solver for each.
pub fn Range.split_point(self, thresholds: [Int], plan: Plan) -> Int? {
  above = thresholds[thresholds.partition_point(threshold => threshold <= @low)..]
  inside = above[..above.partition_point(threshold => threshold < @high)]
  if inside.is_empty() { return none }

  quarter = inside.size / 4
  middle = inside[inside.size / 2]
  central = plan.overruns.filter(overrun => {
    inside[quarter] <= overrun <= inside[inside.size - 1 - quarter]
  })

  central.min_by(overrun => (i128(overrun) - middle).abs()) else middle
}
