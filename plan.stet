// What a plan costs, when all goes as usual and when some of its estimates go wrong.

must only panic explicitly

import ./largest { in_order, largest_total }

pub type Overrun = Int where it >= 0

// An element costs `usual` if all goes well, and up to `overrun` more if it doesn't. A gain is a
// negative cost.
pub data Estimate { usual: Int, overrun: Overrun } where usual <= Int.max_value() - overrun

// Why a list of elements isn't a plan.
pub type BadPlan = unknown_element(Int) | repeated_element(Int) | cost_out_of_range

BadPlan is Shown {
  fn text(self) -> Text {
    match self {
      :unknown_element(element) => "the plan has element {element}, which has no estimate"
      :repeated_element(element) => "the plan has element {element} more than once"
      :cost_out_of_range => "the plan's total cost doesn't fit in an Int"
    }
  }
}

// Some elements, each named by the position of its estimate, and what they cost together.
pub type Plan {
  pub readonly elements: List<Int>,
  pub readonly usual_cost: Int,
  // Each element's overrun, in the order of `elements`.
  pub readonly overruns: List<Int>,
  // The worst cost with no overrun, with one, with two, and so on until every element has overrun.
  worst_costs: List<Int>,
  // How many estimates it was priced by, including those of elements that it doesn't have.
  pub readonly estimate_count: Size,
} where worst_costs.size == overruns.size + 1, elements.size == overruns.size
  claim every element in @elements { 0 <= element < @estimate_count }
  claim every overrun in @overruns { overrun >= 0 }
  claim every allowed, cost in @worst_costs {
    cost == @usual_cost + largest_total(@overruns, allowed)
  }

// Each element has one of the `count` estimates, and none is there twice.
pub spec fn is_plan(count: Int, elements: [Int]) -> Bool {
  (every element in elements { 0 <= element < count }) and every j in 0..elements.size {
    every i in 0..j { elements[i] != elements[j] }
  }
}

// The elements' usual costs plus their largest overruns, up to the allowed number.
pub spec fn worst_case(estimates: [Estimate], elements: [Int], allowed: Int) -> Int {
  usual_total(estimates, elements) + largest_total(overruns_of(estimates, elements), allowed)
}

// What the elements add up to at these costs.
pub spec fn total_at(costs: [Int], elements: [Int]) -> Int {
  elements.sum(element => if 0 <= element < costs.size { costs[element] } else { 0 })
}

pub spec fn usual_total(estimates: [Estimate], elements: [Int]) -> Int {
  elements.sum(element => estimates.get(element)?.usual else 0)
}

pub spec fn overruns_of(estimates: [Estimate], elements: [Int]) -> [Int] {
  elements.map(element => estimates.get(element)?.overrun else 0)
}

// The elements' total fits in an Int, both as usual and if they all overrun.
pub spec fn fits(estimates: [Estimate], elements: [Int]) -> Bool {
  usual = usual_total(estimates, elements)
  Int.min_value() <= usual and usual + overruns_of(estimates, elements).sum() <= Int.max_value()
}

pub spec fn Plan.is_priced_by(self, estimates: [Estimate]) -> Bool {
  is_plan(estimates.size, @elements)
    and @usual_cost == usual_total(estimates, @elements)
    and @overruns == overruns_of(estimates, @elements)
}

// Prices some elements, which keep their order.
pub fn Plan.new(estimates: [Estimate], take elements: List<Int>) -> Plan fails BadPlan {
  claim succeeds == (is_plan(estimates.size, old elements) and fits(estimates, old elements))
  claim if succeeds {
    result.elements == old elements and result.is_priced_by(estimates)
  }

  claim if succeeds { result.estimate_count == estimates.size }

  check_elements(estimates.size, elements)
  usual_cost =
    Int.of(elements.sum(element => i128(estimates[element].usual))) else fail :cost_out_of_range
  overruns: List<Int> = elements.map(element => estimates[element].overrun)
  worst_costs = running_worst_costs(usual_cost, overruns)
  Plan { elements, usual_cost, overruns, worst_costs, estimate_count: estimates.size }
}

// A repeat is refused because one estimate that went wrong would count as two overruns.
fn check_elements(count: Size, elements: [Int]) fails BadPlan {
  claim succeeds == is_plan(count, elements)

  var seen = Set<Int>()
  for at, element in elements {
    invariant every earlier in seen { elements[..at].has(earlier) }

    if not 0 <= element < count { fail :unknown_element(element) }
    if seen.has(element) { fail :repeated_element(element) }
    seen.add(element)
  }
}

fn running_worst_costs(usual_cost: Int, overruns: [Int]) -> List<Int> fails BadPlan {
  proved require every overrun in overruns { overrun >= 0 }
  claim succeeds == (usual_cost + overruns.sum() <= Int.max_value())
  claim if succeeds {
    result.size == overruns.size + 1
      and every allowed, total in result { total == usual_cost + largest_total(overruns, allowed) }
  }

  ascending = overruns.sorted()
  var costs: List<Int> = [usual_cost], cost = usual_cost
  for at, overrun in reverse ascending {
    invariant cost == usual_cost + ascending[at..].sum() and costs.size == ascending.size - at + 1

    cost = cost.checked_add(overrun) else fail :cost_out_of_range
    prove cost == usual_cost + ascending[at..].sum()
    costs.push(cost)
  }

  proof permutation_sorted(in_order(overruns), ascending, (a, b) => a < b)
  costs
}

// The most that the plan can cost if up to `allowed` of its estimates go wrong.
pub fn Plan.worst_cost(self, allowed: Size) -> Int {
  claim result == @usual_cost + largest_total(@overruns, allowed)

  @worst_costs[min(allowed, @overruns.size)]
}

// The elements that overrun in that worst case, largest overrun first. It leaves out those that
// can't overrun, and ties keep the plan's order.
pub fn Plan.worst_elements(self, allowed: Size) -> List<Int> {
  var positions = List.filled_by(@elements.size, at => at)
  positions.retain(at => @overruns[at] > 0)
  positions.sort_by_int(at => -@overruns[at])
  positions.first_items(allowed).map(at => @elements[at])
}
