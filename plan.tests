const estimates: List<Estimate> = [
  Estimate { usual: 10, overrun: 3 },
  Estimate { usual: 20, overrun: 0 },
  Estimate { usual: -5, overrun: 8 },
  Estimate { usual: 1, overrun: 3 },
  Estimate { usual: 99, overrun: 99 },
]

test "the largest overruns are added first, until there are none left" {
  plan = Plan(estimates, [3, 1, 2, 0])
  expect plan.elements == [3, 1, 2, 0] and plan.usual_cost == 26
  expect [0, 1, 2, 3, 4, 1 << 56].map(allowed => plan.worst_cost(allowed))
    == [26, 34, 37, 40, 40, 40]
}

test "the worst case names the elements that overrun" {
  plan = Plan(estimates, [3, 1, 2, 0])
  expect plan.worst_elements(0) == []
  expect plan.worst_elements(2) == [2, 3]
  expect plan.worst_elements(9) == [2, 3, 0]
}

test "an empty plan costs nothing" {
  plan = Plan(estimates, [])
  expect plan.worst_cost(each(0, 3)) == 0 and plan.worst_elements(3) == []
}

test "an unknown or repeated element is refused" {
  expect Plan(estimates, [0, 5]) fails :unknown_element(5)
  expect Plan(estimates, [-1]) fails :unknown_element(-1)
  expect Plan(estimates, [2, 0, 2]) fails :repeated_element(2)
}

test "each refusal says what was wrong" {
  expect "{BadPlan.unknown_element(5)}" == "the plan has element 5, which has no estimate"
  expect "{BadPlan.repeated_element(2)}" == "the plan has element 2 more than once"
  expect "{BadPlan.cost_out_of_range}" == "the plan's total cost doesn't fit in an Int"
}

test "a plan is refused only if its usual or its highest cost is out of range" {
  most = Int.max_value()
  extremes = [
    Estimate { usual: most, overrun: 0 },
    Estimate { usual: 1, overrun: 0 },
    Estimate { usual: 0, overrun: 1 },
    Estimate { usual: Int.min_value(), overrun: most },
    Estimate { usual: -1, overrun: 0 },
  ]

  expect Plan(extremes, [0, 1]) fails :cost_out_of_range
  expect Plan(extremes, [0, 2]) fails :cost_out_of_range
  expect Plan(extremes, [3, 4]) fails :cost_out_of_range
  expect Plan(extremes, [0, 1, 3]).worst_cost(1) == most
}

test "the worst cost is that of the dearest way to go wrong" (costs: [(i8, u8); 6]) {
  priced = costs.map(((usual, overrun)) => Estimate { usual, overrun: Int(overrun) })
  plan = Plan(priced, [0, 1, 2, 3, 4, 5])
  for allowed in 0..=7 {
    var dearest = plan.usual_cost
    for scenario in 0..64 {
      wrong = plan.elements.filter(element => (scenario >> element) & 1 == 1)
      cost = priced.sum(each => each.usual) + wrong.sum(element => priced[element].overrun)
      if wrong.size <= allowed { dearest = max(dearest, cost) }
    }

    named = plan.worst_elements(allowed)
    expect plan.worst_cost(allowed) == dearest
    expect named.size <= allowed and Set.of(named).size == named.size
    expect plan.usual_cost + named.sum(element => priced[element].overrun) == dearest
  }
}

// With so few different overruns, many tie or are 0.
type SmallOverrun = Int where 0 <= it <= 3

test "the worst case names the largest overruns first, and ties keep the plan's order" (
  overruns: [SmallOverrun; 6],
) {
  elements: List<Int> = [4, 0, 5, 2, 1]
  plan = Plan(overruns.map(overrun => Estimate { usual: 0, overrun }), elements)
  var in_order = List<Int>()
  for overrun in reverse 1..=3 {
    in_order += elements.filter(element => overruns[element] == overrun)
  }

  for allowed in 0..=6 {
    expect plan.worst_elements(allowed) == in_order.first_items(allowed)
  }
}
