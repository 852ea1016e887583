// Choosing by risk when each promise is rounded to a unit.
import ./helpers {
  Quarters, Small, Transcript, cheapest, cheapest_one, cheapest_two, estimates_of, one_in_ten,
  plan_of, summary, suppliers,
}
import ./overruns { BadChance, BadUnit, Millionths, Quote, choose_by_risk, choose_by_risk_rounded }

test "a unit rounds the chosen promise, and leaves the solver's calls as they were" {
  var with_unit = Transcript {}, without = Transcript {}
  chosen = choose_by_risk_rounded(suppliers, one_in_ten, 50_000, 1, 6, costs => {
    with_unit.record(costs, cheapest_two(costs))
  })

  _ = choose_by_risk(suppliers, one_in_ten, 50_000, 1, costs => {
    without.record(costs, cheapest_two(costs))
  })

  expect summary(chosen) == ([1, 2], 36, 10_000, 2) and with_unit.calls == without.calls
}

// Picks one element, accepting a risk of 5%.
fn rounded_pick(costs: [(Int, Int)], chances: [Int], unit: Int) -> (List<Int>, Int, Int, Int) {
  summary(choose_by_risk_rounded(estimates_of(costs), chances, 50_000, 1, unit, cheapest_one))
}

test "of two plans that round alike, the safer wins, and then the earlier" {
  costs = [(18, 20), (19, 5)]
  expect summary(choose_by_risk(estimates_of(costs), [40_000, 10_000], 50_000, 1, cheapest_one))
    == ([0], 18, 40_000, 0)
  expect rounded_pick(costs, [40_000, 10_000], 1) == ([0], 18, 40_000, 0)
  expect rounded_pick(costs, [40_000, 10_000], 10) == ([1], 20, 10_000, 1)
  expect rounded_pick(costs, [40_000, 40_000], 10) == ([0], 20, 40_000, 1)
}

test "a plan that's counted in cents beats a dearer fixed price" {
  estimates = estimates_of([(1_000_000, 500_000), (0, 200_000), (1_510_000, 0)])
  chances = [100_000, 100_000, 0]
  chosen = choose_by_risk_rounded(estimates, chances, 50_000, Int.max_value(), 10_000, costs => {
    cheapest([[0, 1], [2]], costs)
  })

  expect summary(chosen) == ([0, 1], 1_500_000, 10_000, 1)
}

test "a plan can't win by a figure that isn't round" {
  expect rounded_pick([(11, 9), (15, 4)], [1_000, 40_000], 10) == ([0], 20, 0, 1)
  expect rounded_pick([(10, 20), (11, 8)], [1, 50_000], 20) == ([1], 20, 0, 1)
}

test "a fixed price is rounded like any other promise" {
  expect rounded_pick([(18, 20), (19, 0)], [40_000, 0], 10) == ([1], 20, 0, 0)
  expect rounded_pick([(18, 20), (21, 0)], [40_000, 0], 10) == ([0], 20, 40_000, 1)
}

test "a promise that's too large to be rounded is compared as it is" {
  most = Int.max_value()
  expect rounded_pick([(most - 900, 899), (most - 7, 0)], [500_000, 0], 1_000)
    == ([1], most - 7, 0, 0)
}

test "the solver's first answer wins with a lower round figure, or in a tie" {
  // The solver first misses element 1, which is then better at both levels, but always overruns.
  (unit, expected): (Int, (List<Int>, Int, Int, Int)) =
    each((6, ([0], 12, 0, 1)), (7, ([0], 14, 0, 1)))

  var calls = 0
  estimates = estimates_of([(10, 100), (9, 5)])
  chosen = choose_by_risk_rounded(estimates, [0, 1_000_000], 0, 1, unit, _ => {
    calls += 1
    [if calls == 1 { 0 } else { 1 }]
  })

  expect summary(chosen) == expected
}

// Its solver panics, so this only returns or fails if that isn't called.
fn without_solving(chances: [Int], accepted: Int, unit: Int) -> Quote {
  choose_by_risk_rounded(suppliers, chances, accepted, 1, unit, _ => panic("the solver was called"))
}

test "a unit below 1 fails before the solver is called, and after any other bad input" {
  unit = each(Int.min_value(), -5, 0)
  expect without_solving(one_in_ten, 50_000, unit) fails BadUnit { unit }
  expect without_solving(one_in_ten, -1, unit) fails BadChance.risk_out_of_range(-1)
  expect without_solving([0, 0, 0, -1], -1, unit) fails BadChance.chance_out_of_range(3, -1)
  expect without_solving([0], -1, unit) fails BadChance.wrong_count(1, 4)
}

test "a unit changes no call, and keeps the first of the answers with the best round figure" (
  elements: [(Small, Small, Quarters); 8],
  masks: [u8; 7],
  some_risk: Millionths,
  is_exact: Bool,
) {
  estimates = estimates_of(elements.map(((usual, overrun, _)) => (-usual, 3 * overrun)))
  chances = elements.map(element => element.2 * 250_000)
  plans = masks.map(plan_of)
  (accepted, unit) = (each(Int(some_risk), 1_000_000), each(1, 4, 15))

  var with_unit = Transcript {}, without = Transcript {}
  unrounded = choose_by_risk(estimates, chances, accepted, 2, costs => {
    without.solve(plans, is_exact, costs)
  })

  chosen = choose_by_risk_rounded(estimates, chances, accepted, 2, unit, costs => {
    with_unit.solve(plans, is_exact, costs)
  })

  with_unit.expect_winner(chosen, estimates, chances, forecast => {
    forecast.promise_rounded(accepted, unit)
  })

  expect with_unit.calls == without.calls
  expect chosen.promise.risk <= accepted
  expect unit > 1 or summary(chosen) == summary(unrounded)
}
