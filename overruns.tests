import random
import ./helpers { cheapest_one, cheapest_two, estimates_of, one_in_ten, suppliers }

// A solver for plans that are listed in advance. In a tie, it returns the first.
fn cheapest(plans: [List<Int>], costs: [Int]) -> List<Int> {
  plans.min_by(elements => elements.sum(element => i128(costs[element]))) else panic("no plans")
}

// One risky element, three that each risk less, or one that's dear and safe.
const offers = estimates_of([(10, 20), (4, 7), (4, 7), (4, 7), (28, 0)])
const bundles: List<List<Int>> = [[0], [3, 1, 2], [4]]

test "more caution leads from the cheapest plan to the safest" {
  choices = choose_up_to(offers, 4, costs => cheapest(bundles, costs))
  expect choices.map(choice => (choice.allowed, choice.plan.elements, choice.worst_cost))
    == [(0, [0], 10), (1, [3, 1, 2], 19), (2, [3, 1, 2], 26), (3, [4], 28), (4, [4], 28)]
}

test "one level can be chosen by itself, however high it is" {
  expect choose(offers, 2, costs => cheapest(bundles, costs)).worst_cost == 26
  expect choose(offers, 1 << 56, costs => cheapest(bundles, costs)).worst_cost == 28
}

test "the plan that ignores overruns stays unless another is better" {
  tied = estimates_of([(5, 0), (1, 4)])
  expect choose(tied, 1, costs => cheapest([[0], [1]], costs)).plan.elements == [1]
}

test "with no elements, the plan is empty" {
  expect choose_up_to([], 1, _ => []).map(choice => choice.worst_cost) == [0, 0]
}

test "costs may reach both ends of an Int" {
  most = Int.max_value()
  extremes = estimates_of([(Int.min_value(), most), (0, most), (-2, 0), (most, 0)])
  choices = choose_up_to(extremes, 3, costs => cheapest([[0], [1], [2], [3]], costs))
  expect choices.map(choice => choice.worst_cost) == [Int.min_value(), -2, -2, -2]
}

data NoPlan {}

test "the solver's failure is passed on, whichever call it comes from" {
  failing_call = each(1, 2)
  var calls = 0
  expect choose(offers, 1, costs => {
    calls += 1
    if calls == failing_call { fail NoPlan {} }
    cheapest(bundles, costs)
  }) fails NoPlan {}

  expect calls == failing_call
}

test "an answer that isn't a plan is refused" {
  expect choose(offers, 1, _ => [5]) fails BadPlan.unknown_element(5)
  expect choose(offers, 1, costs => if costs[0] == 10 {
    [0]
  } else {
    [1, 1]
  }) fails BadPlan.repeated_element(1)
}

// The model takes the dearest of the overruns that are left, `allowed` times.
fn model_worst_cost(estimates: [Estimate], elements: [Int], allowed: Int) -> Int {
  var cost = elements.sum(element => estimates[element].usual)
  var left = elements.map(element => estimates[element].overrun)
  for _ in 0..allowed {
    if left.find_max_by(overrun => overrun) is some(at) { cost += left.remove(at) }
  }

  cost
}

fn expect_best_of(estimates: [Estimate], plans: [List<Int>]) {
  choices = choose_up_to(estimates, estimates.size + 1, costs => cheapest(plans, costs))
  expect choices.size == estimates.size + 2
  for allowed, listed in choices {
    best = plans.map(elements => model_worst_cost(estimates, elements, allowed)).min()
    for choice in [listed, choose(estimates, allowed, costs => cheapest(plans, costs))] {
      expect choice.allowed == allowed and choice.worst_cost == best
      expect plans.has(choice.plan.elements)
      expect choice.worst_cost == model_worst_cost(estimates, choice.plan.elements, allowed)
    }
  }
}

// Each bit of a mask says whether the plan has one of eight elements.
fn plan_of(mask: u8) -> List<Int> {
  [0, 1, 2, 3, 4, 5, 6, 7].filter(element => (mask >> element) & 1 == 1)
}

test "no listed plan beats the choice" (costs: [(i8, u8); 8], first: u8, others: List<u8>) {
  estimates = estimates_of(costs.map(((usual, overrun)) => (Int(usual), Int(overrun))))
  expect_best_of(estimates, [plan_of(first)] + others.map(plan_of))
}

test "even a solver that ignores its costs can't break the other rules" (
  costs: [(i8, u8); 8],
  answers: [u8; 5],
) {
  estimates = estimates_of(costs.map(((usual, overrun)) => (Int(usual), Int(overrun))))
  var calls = 0
  choices = choose_up_to(estimates, 9, _ => {
    calls += 1
    plan_of(answers[(calls - 1) % 5])
  })

  expect choices.map(choice => choice.worst_cost).is_sorted()
  for allowed, choice in choices {
    expect choice.worst_cost == model_worst_cost(estimates, choice.plan.elements, allowed)
    expect choice.worst_cost <= model_worst_cost(estimates, plan_of(answers[0]), allowed)
  }
}

type PublicCall = one_level | each_level

fn PublicCall.run<E>(
  self,
  estimates: [Estimate],
  allowed: Size,
  solve: fn([Int]) -> List<Int> fails E,
) -> List<Choice> fails BadPlan | E {
  match self {
    :one_level => [choose(estimates, allowed, solve)]
    :each_level => choose_up_to(estimates, allowed, solve)
  }
}

// Looks at every list of costs that the solver is passed, by each of the public calls.
fn expect_promised_costs(estimates: [Estimate], allowed: Size, solve: fn([Int]) -> List<Int>) {
  for call in PublicCall.all {
    var passed = List<List<Int>>()
    _ = call.run(estimates, allowed, costs => {
      passed.push(copy costs)
      solve(costs)
    })

    expect passed[0] == estimates.map(estimate => estimate.usual)
    for costs in passed {
      expect costs.size == estimates.size
      for at, estimate in estimates {
        expect estimate.usual <= costs[at] <= estimate.usual + estimate.overrun
      }
    }
  }
}

// Every element's worst cost is 0, so at level 1 the plans tie at every threshold.
fn all_tied(count: Size) -> List<Estimate> {
  List.filled_by(count, at => Estimate { usual: -(at + 1), overrun: at + 1 })
}

test "the solver gets the usual costs first, and after that only costs that could occur" (
  estimates: List<Estimate>,
) {
  expect_promised_costs(estimates, each(0, 1, 2), cheapest_one)
}

test "the costs are as promised whatever the solver answers" (
  costs: [(i8, u8); 8],
  answers: [u8; 5],
) {
  estimates = estimates_of(costs.map(((usual, overrun)) => (Int(usual), Int(overrun))))
  var calls = 0
  expect_promised_costs(estimates, each(1, 3, 9), _ => {
    calls += 1
    plan_of(answers[calls % 5])
  })
}

test "the costs are as promised through a long search" {
  expect_promised_costs(all_tied(60), 1, cheapest_one)
}

fn calls_to_pick_one(call: PublicCall, estimates: [Estimate]) -> Int {
  var calls = 0
  _ = call.run(estimates, 1, costs => {
    calls += 1
    cheapest_one(costs)
  })

  calls
}

test "where plans tie at every threshold, each different overrun takes at most two calls" {
  call = each(PublicCall.all)
  for count in [1, 2, 3, 4, 5, 8, 13, 64, 500] {
    expect calls_to_pick_one(call, all_tied(count)) <= 2 * count
    expect calls_to_pick_one(call, all_tied(count) + all_tied(count)) <= 2 * count
  }
}

test "one call is made even if no element can overrun" {
  call = each(PublicCall.all)
  expect calls_to_pick_one(call, []) == 1
  expect calls_to_pick_one(call, estimates_of([(3, 0), (2, 0)])) == 1
}

test "of two later answers that tie, the earlier one stays" {
  // Element 0 is the cheapest as usual. The others are both better than it at level 1, and as good
  // as each other, though they differ in usual cost and in overrun.
  estimates = estimates_of([(0, 100), (10, 20), (20, 10)])
  (earlier, later) = each((1, 2), (2, 1))
  var calls = 0
  choices = each(PublicCall.all).run(estimates, 1, _ => {
    calls += 1
    [if calls == 1 { 0 } else if calls == 2 { earlier } else { later }]
  })

  expect calls >= 3
  expect choices.last()?.plan.elements == [earlier]
}

// With so few different costs, many plans tie.
type Small = Int where 0 <= it <= 4

test "each level keeps the first of the best answers that the solver gave" (
  costs: [(Small, Small); 8],
  masks: [u8; 7],
) {
  estimates = estimates_of(costs.map(((usual, overrun)) => (-usual, Int(overrun))))
  var answers = List<List<Int>>()
  choices = each(PublicCall.all).run(estimates, each(1, 3), _ => {
    answer = plan_of(masks[answers.size % 7])
    answers.push(answer)
    answer
  })

  for choice in choices {
    worst_costs = answers.map(answer => model_worst_cost(estimates, answer, choice.allowed))
    first_best = worst_costs.find_where(cost => cost == worst_costs.min()) else panic("no answers")
    expect choice.plan.elements == answers[first_best]
  }
}

data GaveUp { call: Int }

test "a failure or a bad answer at any call ends the search there, and is the one reported" {
  call = each(PublicCall.all)
  last_call = each(1..=calls_to_pick_one(call, all_tied(6)))
  var calls = 0
  expect call.run(all_tied(6), 1, costs => {
    calls += 1
    if calls == last_call { fail GaveUp { call: calls } }
    cheapest_one(costs)
  }) fails GaveUp { call: last_call }

  expect calls == last_call

  // The last element costs so much that no plan which has it would be chosen.
  with_dear_one = all_tied(6) + estimates_of([(Int.max_value(), 0)])
  (answer, problem): (List<Int>, BadPlan) =
    each(([6, 7], BadPlan.unknown_element(7)), ([6, 6], BadPlan.repeated_element(6)))

  calls = 0
  expect call.run(with_dear_one, 1, costs => {
    calls += 1
    if calls == last_call { copy answer } else { cheapest_one(costs) }
  }) fails problem

  expect calls == last_call
}

test "an answer's total has to fit with all of its overruns, however few are allowed" {
  huge = 1 << 62
  estimates = estimates_of([(1, huge), (1, huge), (5, 0)])
  expect each(PublicCall.all).run(estimates, each(0, 1), costs => {
    cheapest([[0, 1], [2]], costs)
  }) fails BadPlan.cost_out_of_range
}

// The proofs leave out a solver that calls the package.
test "a solver may call the package itself, and break its ties differently each time" (
  costs: [(Small, Small); 8],
  first: u8,
  others: List<u8>,
  seed: u64,
) {
  estimates = estimates_of(costs.map(((usual, overrun)) => (-usual, Int(overrun))))
  var plans = [plan_of(first)] + others.map(plan_of), rng = random.new(seed)
  choices = each(PublicCall.all).run(estimates, 3, given => {
    rng.shuffle(edit plans)
    certain = given.map(usual => Estimate { usual, overrun: 0 })
    choose(certain, 1, same => cheapest(plans, same)).plan.elements
  })

  for choice in choices {
    best = plans.map(elements => model_worst_cost(estimates, elements, choice.allowed)).min()
    expect choice.worst_cost == best and plans.has(choice.plan.elements)
  }
}

// The elements in ascending order, and the promise's amount, risk and level.
fn summary(chosen: Quote) -> (List<Int>, Int, Int, Int) {
  (chosen.plan.elements.sorted(), chosen.promise.amount, chosen.promise.risk, chosen.promise.level)
}

fn quoted_suppliers(accepted: Int, highest_level: HighestLevel) -> (List<Int>, Int, Int, Int) {
  summary(choose_by_risk(suppliers, one_in_ten, accepted, highest_level, cheapest_two))
}

test "accepting less risk leads to safer suppliers, however high the highest level is" {
  highest_level = each(2, 1_000_000_000_000, Int.max_value())
  expect quoted_suppliers(100_000, highest_level) == ([0, 1], 31, 100_000, 1)
  expect quoted_suppliers(50_000, highest_level) == ([1, 2], 35, 10_000, 1)
  expect quoted_suppliers(5_000, highest_level) == ([1, 3], 43, 0, 1)
}

test "a plan that the solver returned can win, though no level keeps it" {
  estimates = estimates_of([(50, 30), (30, 50), (10, 20), (20, 70)])
  chances = [500_000, 40_000, 10_000, 100_000]
  highest_level = each(1, 2, Int.max_value())
  expect summary(choose_by_risk(estimates, chances, 50_000, highest_level, cheapest_two))
    == ([1, 2], 40, 49_600, 0)
  expect summary(
    choose_by_risk_rounded(estimates, chances, 50_000, highest_level, 10, cheapest_two)
  ) == ([1, 2], 40, 49_600, 0)
}

test "a plan that the solver never returned isn't a candidate" {
  expect quoted_suppliers(0, 0) == ([0, 1], 61, 0, 2)
}

test "the answer at average costs can win, though it's best at no level" {
  estimates = estimates_of([(10, 20), (11, 50), (25, 0)])
  (accepted, expected): (Int, (List<Int>, Int, Int, Int)) =
    each((50_000, ([1], 11, 10_000, 0)), (500_000, ([0], 10, 500_000, 0)), (9_999, ([2], 25, 0, 0)))

  var last = List<Int>()
  chosen = choose_by_risk(estimates, [500_000, 10_000, 0], accepted, 1, costs => {
    last = copy costs
    cheapest_one(costs)
  })

  expect summary(chosen) == expected and last == [20, 11, 25]
}

test "of two equal promises, the lower risk wins, and then the earlier candidate" {
  estimates = estimates_of([(10, 20), (10, 5)])
  expect summary(choose_by_risk(estimates, [40_000, 10_000], 50_000, 1, cheapest_one))
    == ([1], 10, 10_000, 0)
  expect summary(choose_by_risk(estimates, [40_000, 40_000], 50_000, 1, cheapest_one))
    == ([0], 10, 40_000, 0)
}

test "the average of a huge overrun is rounded down without overflow" {
  estimates = estimates_of([(0, 4_000_000_000_000_000_000), (0, 3_000_000_000_000_000_001)])
  var last = List<Int>()
  chosen = choose_by_risk(estimates, [100_000, 100_000], 0, 2, costs => {
    last = copy costs
    [0, 1]
  })

  expect last == [400_000_000_000_000_000, 300_000_000_000_000_000]
  expect chosen.promise.amount == 7_000_000_000_000_000_001
}

test "a route whose bridge almost never fails beats a dear fixed price" {
  estimates = estimates_of(List.filled(48, (100, 60)) + [(100, 1_000_000_000), (20_000, 0)])
  chances = List.filled(48, 150_000) + [1, 0]
  route = List.filled_by(49, element => element)
  chosen = choose_by_risk(estimates, chances, 50_000, Int.max_value(), costs => {
    cheapest([route, [49]], costs)
  })

  expect summary(chosen) == (route, 5_560, 47_782, 1)
}

test "with no elements, the empty plan promises 0" {
  expect summary(choose_by_risk([], [], 0, 5, _ => [])) == ([], 0, 0, 0)
}

test "bad chances or a bad risk fail before the solver is called" {
  (chances, accepted, problem): (List<Int>, Int, BadChance) = each(
    ([0, 0, 0], 0, BadChance.wrong_count(3, 4)),
    ([0, 0, 0, 0], -1, BadChance.risk_out_of_range(-1)),
    ([0, 0, 0, 0], 1_000_001, BadChance.risk_out_of_range(1_000_001)),
    ([0, 1_000_001, -1, 0], 0, BadChance.chance_out_of_range(1, 1_000_001)),
    ([0, 0, 0, -1], -1, BadChance.chance_out_of_range(3, -1)),
  )

  var calls = 0
  expect choose_by_risk(suppliers, chances, accepted, 2, costs => {
    calls += 1
    cheapest_two(costs)
  }) fails BadChance(found) and found == problem

  expect calls == 0
}

test "a failure or a bad answer at average costs fails the call" {
  expect choose_by_risk(suppliers, one_in_ten, 50_000, 2, costs => {
    if costs == [13, 12, 14, 22] { fail NoPlan {} }
    cheapest_two(costs)
  }) fails NoPlan {}

  expect choose_by_risk(suppliers, one_in_ten, 50_000, 2, costs => {
    if costs == [13, 12, 14, 22] { [1, 1] } else { cheapest_two(costs) }
  }) fails BadPlan.repeated_element(1)
}

test "after a failure among the levels, there's no call at average costs" {
  var calls = 0
  expect choose_by_risk(suppliers, one_in_ten, 50_000, 2, costs => {
    calls += 1
    if calls == 2 { fail NoPlan {} }
    cheapest_two(costs)
  }) fails NoPlan {}

  expect calls == 2
}

test "the plan that ignores overruns still caps the promise when no level keeps it" {
  // The solver first misses element 1, which is then better at both levels, but always overruns.
  (overrun, expected): (Int, (List<Int>, Int)) = each((5, ([0], 10)), (1, ([0], 10)), (0, ([1], 9)))
  estimates = estimates_of([(10, 100), (9, overrun)])
  var calls = 0
  chosen = choose_by_risk(estimates, [0, 1_000_000], 0, 1, _ => {
    calls += 1
    [if calls == 1 { 0 } else { 1 }]
  })

  expect (chosen.plan.elements, chosen.promise.amount) == expected
}

test "a unit rounds the chosen promise, and leaves the solver's calls as they were" {
  var calls = List<List<Int>>(), unrounded_calls = List<List<Int>>()
  chosen = choose_by_risk_rounded(suppliers, one_in_ten, 50_000, 1, 6, costs => {
    calls.push(copy costs)
    cheapest_two(costs)
  })

  _ = choose_by_risk(suppliers, one_in_ten, 50_000, 1, costs => {
    unrounded_calls.push(copy costs)
    cheapest_two(costs)
  })

  expect summary(chosen) == ([1, 2], 36, 10_000, 2) and calls == unrounded_calls
}

// Picks one element, accepting a risk of 5%.
fn rounded_pick(costs: [(Int, Int)], chances: [Int], unit: Int) -> (List<Int>, Int, Int, Int) {
  summary(choose_by_risk_rounded(estimates_of(costs), chances, 50_000, 1, unit, cheapest_one))
}

test "of two plans that round alike, the safer wins, and then the earlier" {
  costs = [(18, 20), (19, 5)]
  expect summary(choose_by_risk(estimates_of(costs), [40_000, 10_000], 50_000, 1, cheapest_one))
    == ([0], 18, 40_000, 0)
  expect rounded_pick(costs, [40_000, 10_000], 1) == ([0], 18, 40_000, 0)
  expect rounded_pick(costs, [40_000, 10_000], 10) == ([1], 20, 10_000, 1)
  expect rounded_pick(costs, [40_000, 40_000], 10) == ([0], 20, 40_000, 1)
}

test "a plan that's counted in cents beats a dearer fixed price" {
  estimates = estimates_of([(1_000_000, 500_000), (0, 200_000), (1_510_000, 0)])
  chances = [100_000, 100_000, 0]
  chosen = choose_by_risk_rounded(estimates, chances, 50_000, Int.max_value(), 10_000, costs => {
    cheapest([[0, 1], [2]], costs)
  })

  expect summary(chosen) == ([0, 1], 1_500_000, 10_000, 1)
}

test "a plan can't win by a figure that isn't round" {
  expect rounded_pick([(11, 9), (15, 4)], [1_000, 40_000], 10) == ([0], 20, 0, 1)
  expect rounded_pick([(10, 20), (11, 8)], [1, 50_000], 20) == ([1], 20, 0, 1)
}

test "a fixed price is rounded like any other promise" {
  expect rounded_pick([(18, 20), (19, 0)], [40_000, 0], 10) == ([1], 20, 0, 0)
  expect rounded_pick([(18, 20), (21, 0)], [40_000, 0], 10) == ([0], 20, 40_000, 1)
}

test "a promise that's too large to be rounded is compared as it is" {
  most = Int.max_value()
  expect rounded_pick([(most - 900, 899), (most - 7, 0)], [500_000, 0], 1_000)
    == ([1], most - 7, 0, 0)
}

test "the plan that ignores overruns caps a round figure too, and wins a tie" {
  // The solver first misses element 1, which is then better at both levels, but always overruns.
  (unit, expected): (Int, (List<Int>, Int, Int, Int)) =
    each((6, ([0], 12, 0, 1)), (7, ([0], 14, 0, 1)))

  var calls = 0
  estimates = estimates_of([(10, 100), (9, 5)])
  chosen = choose_by_risk_rounded(estimates, [0, 1_000_000], 0, 1, unit, _ => {
    calls += 1
    [if calls == 1 { 0 } else { 1 }]
  })

  expect summary(chosen) == expected
}

// Its solver panics, so this only returns or fails if that isn't called.
fn without_solving(chances: [Int], accepted: Int, unit: Int) -> Quote {
  choose_by_risk_rounded(suppliers, chances, accepted, 1, unit, _ => panic("the solver was called"))
}

test "a unit below 1 fails before the solver is called, and after any other bad input" {
  unit = each(Int.min_value(), -5, 0)
  expect without_solving(one_in_ten, 50_000, unit) fails BadUnit { unit }
  expect without_solving(one_in_ten, -1, unit) fails BadChance.risk_out_of_range(-1)
  expect without_solving([0, 0, 0, -1], -1, unit) fails BadChance.chance_out_of_range(3, -1)
  expect without_solving([0], -1, unit) fails BadChance.wrong_count(1, 4)
}

// With so few different chances, many promises and risks tie.
type Quarters = Int where 0 <= it <= 4

test "choosing by risk follows the levels' calls, and keeps the first of the best answers" (
  elements: [(Small, Small, Quarters); 8],
  masks: [u8; 7],
  accepted: Millionths,
  is_exact: Bool,
) {
  estimates = estimates_of(elements.map(((usual, overrun, _)) => (-usual, 3 * overrun)))
  chances = elements.map(element => element.2 * 250_000)
  plans = masks.map(plan_of)
  highest_level = each(0, 2, 99)

  var expected_calls = List<List<Int>>()
  _ = choose_up_to(estimates, min(highest_level, 8), costs => {
    expected_calls.push(copy costs)
    if is_exact { cheapest(plans, costs) } else { plans[expected_calls.size % 7] }
  })

  expected_calls.push(
    elements.map(((usual, overrun, quarters)) => -usual + 3 * overrun * quarters / 4)
  )

  var calls = List<List<Int>>(), answers = List<List<Int>>()
  chosen = choose_by_risk(estimates, chances, accepted, highest_level, costs => {
    calls.push(copy costs)
    answer = if is_exact { cheapest(plans, costs) } else { plans[calls.size % 7] }
    answers.push(answer)
    answer
  })

  quotes = answers.map(answer => {
    (answer, Forecast(Plan(estimates, answer), chances).promise(accepted))
  })

  expect calls == expected_calls
  expect (chosen.plan.elements, chosen.promise)
    == quotes.sorted_by(((_, promise)) => (promise.amount, promise.risk))[0]
  expect Forecast(chosen.plan, chances).promise(accepted) == chosen.promise
}

// A solver that lists its calls. If it isn't exact, it answers with each plan in turn.
fn record(
  edit calls: List<List<Int>>,
  costs: [Int],
  plans: [List<Int>],
  is_exact: Bool,
) -> List<Int> {
  calls.push(copy costs)
  if is_exact { cheapest(plans, costs) } else { plans[calls.size % plans.size] }
}

test "a unit changes no call, and keeps the first of the answers with the best round figure" (
  elements: [(Small, Small, Quarters); 8],
  masks: [u8; 7],
  some_risk: Millionths,
  is_exact: Bool,
) {
  estimates = estimates_of(elements.map(((usual, overrun, _)) => (-usual, 3 * overrun)))
  chances = elements.map(element => element.2 * 250_000)
  plans = masks.map(plan_of)
  (accepted, unit) = (each(Int(some_risk), 1_000_000), each(1, 4, 15))

  var unrounded_calls = List<List<Int>>()
  var calls = List<List<Int>>()
  unrounded = choose_by_risk(estimates, chances, accepted, 2, costs => {
    record(edit unrounded_calls, costs, plans, is_exact)
  })

  var answers = List<List<Int>>()
  chosen = choose_by_risk_rounded(estimates, chances, accepted, 2, unit, costs => {
    answer = record(edit calls, costs, plans, is_exact)
    answers.push(answer)
    answer
  })

  quotes = answers.map(answer => {
    (answer, Forecast(Plan(estimates, answer), chances).promise_rounded(accepted, unit))
  })

  expect calls == unrounded_calls
  expect (chosen.plan.elements, chosen.promise)
    == quotes.sorted_by(((_, promise)) => (promise.amount, promise.risk))[0]
  expect chosen.promise.risk <= accepted
  expect unit > 1 or summary(chosen) == summary(unrounded)
}

// Risky elements tend to be cheaper, and one in eight has an overrun that may be huge.
test "ruling plans out by their bounds changes no choice" (seed: u64, accepted: Millionths) {
  var rng = random.new(seed)
  estimates = List.filled_by(12, _ => {
    overrun = rng.below(1_000)
    Estimate {
      usual: rng.below(300) - overrun / 4,
      overrun: overrun << (9 * Int(rng.below(8) == 0)),
    }
  })

  chances = List.filled_by(12, _ => rng.below(1_000_001) >> rng.below(8))
  plans = List.filled_by(12, _ => List.filled_by(12, at => at).filter(_ => rng.below(2) == 0))
  unit = 1 << rng.below(12)
  var answers = List<List<Int>>()
  chosen = choose_by_risk_rounded(estimates, chances, accepted, 12, unit, costs => {
    answer = if rng.below(2) == 0 { cheapest(plans, costs) } else { plans[rng.below(12)] }
    answers.push(answer)
    answer
  })

  quotes = Set.of(answers).map(answer => {
    (answer, Forecast(Plan(estimates, answer), chances).promise_rounded(accepted, unit))
  })

  expect (chosen.plan.elements, chosen.promise)
    == quotes.sorted_by(((_, promise)) => (promise.amount, promise.risk))[0]
}
