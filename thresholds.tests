fn with_overruns(overruns: [Int]) -> List<Estimate> {
  overruns.map(overrun => Estimate { usual: 100, overrun })
}

fn costs_for(range: Range, estimates: [Estimate]) -> List<Int> {
  var costs = List.filled(estimates.size, 0)
  range.write_costs(estimates, edit costs)
  costs
}

expect all_of(with_overruns([7, 3, 7, 0, 5])) == [0, 3, 5, 7]
expect all_of([]) == [0]

test "a single threshold has Bertsimas and Sim's costs" {
  expect costs_for(Range { low: 3, high: 5 }, with_overruns([0, 3, 5, 9])) == [100, 100, 102, 106]
}

test "a wider range leaves out the overruns that are inside it" {
  expect costs_for(Range { low: 3, high: 9 }, with_overruns([0, 3, 5, 9])) == [100, 100, 100, 106]
}

test "a range is split at one of the plan's overruns, if that's near its middle" {
  estimates = with_overruns(List.filled_by(100, overrun => overrun))
  thresholds = all_of(estimates)
  range = Range { low: 10, high: 90 }
  expect range.split(thresholds, Plan(estimates, [35, 58, 89]))
    == (Range { low: 10, high: 58 }, Range { low: 58, high: 90 })
  expect range.split(thresholds, Plan(estimates, [11, 89]))
    == (Range { low: 10, high: 50 }, Range { low: 50, high: 90 })
  expect Range { low: 10, high: 11 }.split(thresholds, Plan(estimates, [10, 11])) is none
}
