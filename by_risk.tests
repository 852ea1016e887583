// Choosing a plan by the risk that's accepted.
import random
import ./helpers {
  NoPlan, Quarters, Small, Transcript, cheapest, cheapest_one, cheapest_two, estimates_of,
  one_in_ten, plan_of, summary, suppliers,
}
import ./overruns {
  BadChance, BadPlan, Estimate, Forecast, HighestLevel, Millionths, choose_by_risk,
  choose_by_risk_rounded, choose_up_to,
}

fn quoted_suppliers(accepted: Int, highest_level: HighestLevel) -> (List<Int>, Int, Int, Int) {
  summary(choose_by_risk(suppliers, one_in_ten, accepted, highest_level, cheapest_two))
}

test "accepting less risk leads to safer suppliers, however high the highest level is" {
  highest_level = each(2, 1_000_000_000_000, Int.max_value())
  expect quoted_suppliers(100_000, highest_level) == ([0, 1], 31, 100_000, 1)
  expect quoted_suppliers(50_000, highest_level) == ([1, 2], 35, 10_000, 1)
  expect quoted_suppliers(5_000, highest_level) == ([1, 3], 43, 0, 1)
}

test "the solver gets the calls for the levels, and then the average costs" {
  var transcript = Transcript {}
  chosen = choose_by_risk(suppliers, one_in_ten, 50_000, 2, costs => {
    transcript.record(costs, cheapest_two(costs))
  })

  expect transcript.calls
    == [[10, 12, 14, 22], [40, 21, 23, 22], [31, 12, 14, 22], [13, 12, 14, 22]]
  expect summary(chosen) == ([1, 2], 35, 10_000, 1)
}

test "a plan that's returned in two orders keeps the first" {
  var calls = 0
  chosen = choose_by_risk(suppliers, one_in_ten, 50_000, 2, _ => {
    calls += 1
    if calls == 1 { [1, 0] } else { [0, 1] }
  })

  expect chosen.plan.elements == [1, 0] and summary(chosen) == ([0, 1], 52, 10_000, 1)
}

test "trying more levels can give a higher promise" {
  estimates = estimates_of([(60, 70), (60, 50), (10, 70), (20, 40)])
  chances = [500_000, 10_000, 100_000, 10_000]
  expect summary(choose_by_risk(estimates, chances, 50_000, 1, cheapest_two))
    == ([1, 3], 80, 19_900, 0)

  var transcript = Transcript {}
  chosen = choose_by_risk(estimates, chances, 50_000, Int.max_value(), costs => {
    transcript.record(costs, cheapest_two(costs))
  })

  expect summary(chosen) == ([2, 3], 100, 1_000, 1)
  expect transcript.answers.all(answer => answer == [2, 3])
}

test "counting in a smaller unit can change the choice, since average costs round down" {
  (minutes, seconds) = (estimates_of([(10, 9), (10, 9)]), estimates_of([(600, 540), (600, 540)]))
  expect summary(choose_by_risk(minutes, [100_000, 1], 50_000, Int.max_value(), cheapest_one))
    == ([0], 19, 0, 1)
  expect summary(choose_by_risk(seconds, [100_000, 1], 50_000, Int.max_value(), cheapest_one))
    == ([1], 600, 1, 0)
}

test "a plan that the solver returned can win, though no level keeps it" {
  estimates = estimates_of([(50, 30), (30, 50), (10, 20), (20, 70)])
  chances = [500_000, 40_000, 10_000, 100_000]
  highest_level = each(1, 2, Int.max_value())
  expect summary(choose_by_risk(estimates, chances, 50_000, highest_level, cheapest_two))
    == ([1, 2], 40, 49_600, 0)
  expect summary(
    choose_by_risk_rounded(estimates, chances, 50_000, highest_level, 10, cheapest_two)
  ) == ([1, 2], 40, 49_600, 0)
}

test "a plan that the solver never returned isn't a candidate" {
  expect quoted_suppliers(0, 0) == ([0, 1], 61, 0, 2)
}

test "the answer at average costs can win, though it's best at no level" {
  estimates = estimates_of([(10, 20), (11, 50), (25, 0)])
  (accepted, expected): (Int, (List<Int>, Int, Int, Int)) =
    each((50_000, ([1], 11, 10_000, 0)), (500_000, ([0], 10, 500_000, 0)), (9_999, ([2], 25, 0, 0)))

  var last = List<Int>()
  chosen = choose_by_risk(estimates, [500_000, 10_000, 0], accepted, 1, costs => {
    last = copy costs
    cheapest_one(costs)
  })

  expect summary(chosen) == expected and last == [20, 11, 25]
}

test "of two equal promises, the lower risk wins, and then the earlier candidate" {
  estimates = estimates_of([(10, 20), (10, 5)])
  expect summary(choose_by_risk(estimates, [40_000, 10_000], 50_000, 1, cheapest_one))
    == ([1], 10, 10_000, 0)
  expect summary(choose_by_risk(estimates, [40_000, 40_000], 50_000, 1, cheapest_one))
    == ([0], 10, 40_000, 0)
}

test "the average of a huge overrun is rounded down without overflow" {
  estimates = estimates_of([(0, 4_000_000_000_000_000_000), (0, 3_000_000_000_000_000_001)])
  var last = List<Int>()
  chosen = choose_by_risk(estimates, [100_000, 100_000], 0, 2, costs => {
    last = copy costs
    [0, 1]
  })

  expect last == [400_000_000_000_000_000, 300_000_000_000_000_000]
  expect chosen.promise.amount == 7_000_000_000_000_000_001
}

test "a route whose bridge almost never fails beats a dear fixed price" {
  estimates = estimates_of(List.filled(48, (100, 60)) + [(100, 1_000_000_000), (20_000, 0)])
  chances = List.filled(48, 150_000) + [1, 0]
  route = List.filled_by(49, element => element)
  chosen = choose_by_risk(estimates, chances, 50_000, Int.max_value(), costs => {
    cheapest([route, [49]], costs)
  })

  expect summary(chosen) == (route, 5_560, 47_782, 1)
}

test "with no elements, the empty plan promises 0" {
  expect summary(choose_by_risk([], [], 0, 5, _ => [])) == ([], 0, 0, 0)
}

test "bad chances or a bad risk fail before the solver is called" {
  (chances, accepted, problem): (List<Int>, Int, BadChance) = each(
    ([0, 0, 0], 0, BadChance.wrong_count(3, 4)),
    ([0, 0, 0, 0], -1, BadChance.risk_out_of_range(-1)),
    ([0, 0, 0, 0], 1_000_001, BadChance.risk_out_of_range(1_000_001)),
    ([0, 1_000_001, -1, 0], 0, BadChance.chance_out_of_range(1, 1_000_001)),
    ([0, 0, 0, -1], -1, BadChance.chance_out_of_range(3, -1)),
  )

  var calls = 0
  expect choose_by_risk(suppliers, chances, accepted, 2, costs => {
    calls += 1
    cheapest_two(costs)
  }) fails BadChance(found) and found == problem

  expect calls == 0
}

test "a failure or a bad answer at average costs fails the call" {
  expect choose_by_risk(suppliers, one_in_ten, 50_000, 2, costs => {
    if costs == [13, 12, 14, 22] { fail NoPlan {} }
    cheapest_two(costs)
  }) fails NoPlan {}

  expect choose_by_risk(suppliers, one_in_ten, 50_000, 2, costs => {
    if costs == [13, 12, 14, 22] { [1, 1] } else { cheapest_two(costs) }
  }) fails BadPlan.repeated_element(1)
}

test "after a failure among the levels, there's no call at average costs" {
  var calls = 0
  expect choose_by_risk(suppliers, one_in_ten, 50_000, 2, costs => {
    calls += 1
    if calls == 2 { fail NoPlan {} }
    cheapest_two(costs)
  }) fails NoPlan {}

  expect calls == 2
}

test "the solver's first answer can have the lowest promise, though no level keeps it" {
  // The solver first misses element 1, which is then better at both levels, but always overruns.
  (overrun, expected): (Int, (List<Int>, Int)) = each((5, ([0], 10)), (1, ([0], 10)), (0, ([1], 9)))
  estimates = estimates_of([(10, 100), (9, overrun)])
  var calls = 0
  chosen = choose_by_risk(estimates, [0, 1_000_000], 0, 1, _ => {
    calls += 1
    [if calls == 1 { 0 } else { 1 }]
  })

  expect (chosen.plan.elements, chosen.promise.amount) == expected
}

test "choosing by risk follows the levels' calls, and keeps the first of the best answers" (
  elements: [(Small, Small, Quarters); 8],
  masks: [u8; 7],
  accepted: Millionths,
  is_exact: Bool,
) {
  estimates = estimates_of(elements.map(((usual, overrun, _)) => (-usual, 3 * overrun)))
  chances = elements.map(element => element.2 * 250_000)
  plans = masks.map(plan_of)
  highest_level = each(0, 2, 99)

  var by_level = Transcript {}, by_risk = Transcript {}
  _ = choose_up_to(
    estimates,
    min(highest_level, 8),
    costs => by_level.solve(plans, is_exact, costs),
  )
  chosen = choose_by_risk(estimates, chances, accepted, highest_level, costs => {
    by_risk.solve(plans, is_exact, costs)
  })

  averages = elements.map(((usual, overrun, quarters)) => -usual + 3 * overrun * quarters / 4)
  expect by_risk.calls == by_level.calls + [averages]
  by_risk.expect_winner(chosen, estimates, chances, forecast => forecast.promise(accepted))
  expect Forecast(chosen.plan, chances).promise(accepted) == chosen.promise
}

// Risky elements tend to be cheaper, and one in eight has an overrun that may be huge.
test "ruling plans out by their floors changes no choice" (seed: u64, accepted: Millionths) {
  var rng = random.new(seed)
  estimates = List.filled_by(12, _ => {
    overrun = rng.below(1_000)
    Estimate {
      usual: rng.below(300) - overrun / 4,
      overrun: overrun << (9 * Int(rng.below(8) == 0)),
    }
  })

  chances = List.filled_by(12, _ => rng.below(1_000_001) >> rng.below(8))
  plans = List.filled_by(12, _ => List.filled_by(12, at => at).filter(_ => rng.below(2) == 0))
  unit = 1 << rng.below(12)
  var transcript = Transcript {}
  chosen = choose_by_risk_rounded(estimates, chances, accepted, 12, unit, costs => {
    answer = if rng.below(2) == 0 { cheapest(plans, costs) } else { plans[rng.below(12)] }
    transcript.record(costs, answer)
  })

  transcript.expect_winner(chosen, estimates, chances, forecast => {
    forecast.promise_rounded(accepted, unit)
  })
}
