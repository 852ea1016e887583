// Choosing a plan for a level. by_risk.tests and round_figures.tests cover the other two calls.
import random
import ./helpers { NoPlan, Small, cheapest, cheapest_one, estimates_of, plan_of }

// One risky element, three that each risk less, or one that's dear and safe.
const offers = estimates_of([(10, 20), (4, 7), (4, 7), (4, 7), (28, 0)])
const bundles: List<List<Int>> = [[0], [3, 1, 2], [4]]

test "more caution leads from the cheapest plan to the safest" {
  choices = choose_up_to(offers, 4, costs => cheapest(bundles, costs))
  expect choices.map(choice => (choice.allowed, choice.plan.elements, choice.worst_cost))
    == [(0, [0], 10), (1, [3, 1, 2], 19), (2, [3, 1, 2], 26), (3, [4], 28), (4, [4], 28)]
}

test "one level can be chosen by itself, however high it is" {
  expect choose(offers, 2, costs => cheapest(bundles, costs)).worst_cost == 26
  expect choose(offers, 1 << 56, costs => cheapest(bundles, costs)).worst_cost == 28
}

test "the plan that ignores overruns stays unless another is better" {
  tied = estimates_of([(5, 0), (1, 4)])
  expect choose(tied, 1, costs => cheapest([[0], [1]], costs)).plan.elements == [1]
}

test "with no elements, the plan is empty" {
  expect choose_up_to([], 1, _ => []).map(choice => choice.worst_cost) == [0, 0]
}

test "costs may reach both ends of an Int" {
  most = Int.max_value()
  extremes = estimates_of([(Int.min_value(), most), (0, most), (-2, 0), (most, 0)])
  choices = choose_up_to(extremes, 3, costs => cheapest([[0], [1], [2], [3]], costs))
  expect choices.map(choice => choice.worst_cost) == [Int.min_value(), -2, -2, -2]
}

test "the solver's failure is passed on, whichever call it comes from" {
  failing_call = each(1, 2)
  var calls = 0
  expect choose(offers, 1, costs => {
    calls += 1
    if calls == failing_call { fail NoPlan {} }
    cheapest(bundles, costs)
  }) fails NoPlan {}

  expect calls == failing_call
}

test "an answer that isn't a plan is refused" {
  expect choose(offers, 1, _ => [5]) fails BadPlan.unknown_element(5)
  expect choose(offers, 1, costs => if costs[0] == 10 {
    [0]
  } else {
    [1, 1]
  }) fails BadPlan.repeated_element(1)
}

// The model takes the dearest of the overruns that are left, `allowed` times.
fn model_worst_cost(estimates: [Estimate], elements: [Int], allowed: Int) -> Int {
  var cost = elements.sum(element => estimates[element].usual)
  var left = elements.map(element => estimates[element].overrun)
  for _ in 0..allowed {
    if left.find_max_by(overrun => overrun) is some(at) { cost += left.remove(at) }
  }

  cost
}

fn expect_best_of(estimates: [Estimate], plans: [List<Int>]) {
  choices = choose_up_to(estimates, estimates.size + 1, costs => cheapest(plans, costs))
  expect choices.size == estimates.size + 2
  for allowed, listed in choices {
    best = plans.map(elements => model_worst_cost(estimates, elements, allowed)).min()
    for choice in [listed, choose(estimates, allowed, costs => cheapest(plans, costs))] {
      expect choice.allowed == allowed and choice.worst_cost == best
      expect plans.has(choice.plan.elements)
      expect choice.worst_cost == model_worst_cost(estimates, choice.plan.elements, allowed)
    }
  }
}

test "no listed plan beats the choice" (costs: [(i8, u8); 8], first: u8, others: List<u8>) {
  estimates = estimates_of(costs.map(((usual, overrun)) => (Int(usual), Int(overrun))))
  expect_best_of(estimates, [plan_of(first)] + others.map(plan_of))
}

test "even a solver that ignores its costs gets true worst costs, which rise with the level" (
  costs: [(i8, u8); 8],
  answers: [u8; 5],
) {
  estimates = estimates_of(costs.map(((usual, overrun)) => (Int(usual), Int(overrun))))
  var calls = 0
  choices = choose_up_to(estimates, 9, _ => {
    calls += 1
    plan_of(answers[(calls - 1) % 5])
  })

  expect choices.map(choice => choice.worst_cost).is_sorted()
  for allowed, choice in choices {
    expect choice.worst_cost == model_worst_cost(estimates, choice.plan.elements, allowed)
    expect choice.worst_cost <= model_worst_cost(estimates, plan_of(answers[0]), allowed)
  }
}

type PublicCall = one_level | each_level

fn PublicCall.run<E>(
  self,
  estimates: [Estimate],
  allowed: Size,
  solve: fn([Int]) -> List<Int> fails E,
) -> List<Choice> fails BadPlan | E {
  match self {
    :one_level => [choose(estimates, allowed, solve)]
    :each_level => choose_up_to(estimates, allowed, solve)
  }
}

// Looks at every list of costs that the solver is passed, by each of the public calls.
fn expect_promised_costs(estimates: [Estimate], allowed: Size, solve: fn([Int]) -> List<Int>) {
  for call in PublicCall.all {
    var passed = List<List<Int>>()
    _ = call.run(estimates, allowed, costs => {
      passed.push(copy costs)
      solve(costs)
    })

    expect passed[0] == estimates.map(estimate => estimate.usual)
    for costs in passed {
      expect costs.size == estimates.size
      for at, estimate in estimates {
        expect estimate.usual <= costs[at] <= estimate.usual + estimate.overrun
      }
    }
  }
}

// Every element's worst cost is 0, so at level 1 the plans tie at every threshold.
fn all_tied(count: Size) -> List<Estimate> {
  List.filled_by(count, at => Estimate { usual: -(at + 1), overrun: at + 1 })
}

test "the solver gets the usual costs first, and after that only costs that could occur" (
  estimates: List<Estimate>,
) {
  expect_promised_costs(estimates, each(0, 1, 2), cheapest_one)
}

test "the solver only gets costs that could occur, whatever it answers" (
  costs: [(i8, u8); 8],
  answers: [u8; 5],
) {
  estimates = estimates_of(costs.map(((usual, overrun)) => (Int(usual), Int(overrun))))
  var calls = 0
  expect_promised_costs(estimates, each(1, 3, 9), _ => {
    calls += 1
    plan_of(answers[calls % 5])
  })
}

test "the solver only gets costs that could occur, even in a long search" {
  expect_promised_costs(all_tied(60), 1, cheapest_one)
}

fn calls_to_pick_one(call: PublicCall, estimates: [Estimate]) -> Int {
  var calls = 0
  _ = call.run(estimates, 1, costs => {
    calls += 1
    cheapest_one(costs)
  })

  calls
}

test "where plans tie at every threshold, each different overrun takes at most two calls" {
  call = each(PublicCall.all)
  for count in [1, 2, 3, 4, 5, 8, 13, 64, 500] {
    expect calls_to_pick_one(call, all_tied(count)) <= 2 * count
    expect calls_to_pick_one(call, all_tied(count) + all_tied(count)) <= 2 * count
  }
}

test "one call is made even if no element can overrun" {
  call = each(PublicCall.all)
  expect calls_to_pick_one(call, []) == 1
  expect calls_to_pick_one(call, estimates_of([(3, 0), (2, 0)])) == 1
}

test "of two later answers that tie, the earlier one stays" {
  // Element 0 is the cheapest as usual. The others are both better than it at level 1, and as good
  // as each other, though they differ in usual cost and in overrun.
  estimates = estimates_of([(0, 100), (10, 20), (20, 10)])
  (earlier, later) = each((1, 2), (2, 1))
  var calls = 0
  choices = each(PublicCall.all).run(estimates, 1, _ => {
    calls += 1
    [if calls == 1 { 0 } else if calls == 2 { earlier } else { later }]
  })

  expect calls >= 3
  expect choices.last()?.plan.elements == [earlier]
}

test "each level keeps the first of the best answers that the solver gave" (
  costs: [(Small, Small); 8],
  masks: [u8; 7],
) {
  estimates = estimates_of(costs.map(((usual, overrun)) => (-usual, Int(overrun))))
  var answers = List<List<Int>>()
  choices = each(PublicCall.all).run(estimates, each(1, 3), _ => {
    answer = plan_of(masks[answers.size % 7])
    answers.push(answer)
    answer
  })

  for choice in choices {
    worst_costs = answers.map(answer => model_worst_cost(estimates, answer, choice.allowed))
    first_best = worst_costs.find_where(cost => cost == worst_costs.min()) else panic("no answers")
    expect choice.plan.elements == answers[first_best]
  }
}

data GaveUp { call: Int }

test "a failure or a bad answer at any call ends the search there, and is the one reported" {
  call = each(PublicCall.all)
  last_call = each(1..=calls_to_pick_one(call, all_tied(6)))
  var calls = 0
  expect call.run(all_tied(6), 1, costs => {
    calls += 1
    if calls == last_call { fail GaveUp { call: calls } }
    cheapest_one(costs)
  }) fails GaveUp { call: last_call }

  expect calls == last_call

  // The last element costs so much that no plan which has it would be chosen.
  with_dear_one = all_tied(6) + estimates_of([(Int.max_value(), 0)])
  (answer, problem): (List<Int>, BadPlan) =
    each(([6, 7], BadPlan.unknown_element(7)), ([6, 6], BadPlan.repeated_element(6)))

  calls = 0
  expect call.run(with_dear_one, 1, costs => {
    calls += 1
    if calls == last_call { copy answer } else { cheapest_one(costs) }
  }) fails problem

  expect calls == last_call
}

test "an answer's total has to fit with all of its overruns, however few are allowed" {
  huge = 1 << 62
  estimates = estimates_of([(1, huge), (1, huge), (5, 0)])
  expect each(PublicCall.all).run(estimates, each(0, 1), costs => {
    cheapest([[0, 1], [2]], costs)
  }) fails BadPlan.cost_out_of_range
}

// The proofs leave out a solver that calls the package.
test "a solver may call the package itself, and break its ties differently each time" (
  costs: [(Small, Small); 8],
  first: u8,
  others: List<u8>,
  seed: u64,
) {
  estimates = estimates_of(costs.map(((usual, overrun)) => (-usual, Int(overrun))))
  var plans = [plan_of(first)] + others.map(plan_of), rng = random.new(seed)
  choices = each(PublicCall.all).run(estimates, 3, given => {
    rng.shuffle(edit plans)
    certain = given.map(usual => Estimate { usual, overrun: 0 })
    choose(certain, 1, same => cheapest(plans, same)).plan.elements
  })

  for choice in choices {
    best = plans.map(elements => model_worst_cost(estimates, elements, choice.allowed)).min()
    expect choice.worst_cost == best and plans.has(choice.plan.elements)
  }
}
