// What a plan costs, when all goes as usual and when some of its estimates go wrong.

must only panic explicitly

pub type Overrun = Int where it >= 0

// An element costs `usual` if all goes well, and up to `overrun` more if it doesn't. A gain is a
// negative cost.
pub data Estimate { usual: Int, overrun: Overrun } where usual <= Int.max_value() - overrun

// Why a list of elements isn't a plan.
pub type BadPlan = unknown_element(Int) | repeated_element(Int) | cost_out_of_range

BadPlan is Shown {
  fn text(self) -> Text {
    match self {
      :unknown_element(element) => "the plan has element {element}, which has no estimate"
      :repeated_element(element) => "the plan has element {element} more than once"
      :cost_out_of_range => "the plan's total cost doesn't fit in an Int"
    }
  }
}

// Some elements, each named by the position of its estimate, and what they cost together.
pub type Plan {
  pub readonly elements: List<Int>,
  pub readonly usual_cost: Int,
  // Each element's overrun, in the order of `elements`.
  pub readonly overruns: List<Int>,
  // The worst cost with no overrun, with one, with two, and so on until every element has overrun.
  worst_costs: List<Int>,
} where worst_costs.size == overruns.size + 1, elements.size == overruns.size

// Each element has one of the `count` estimates, and none is there twice.
pub spec fn is_plan(count: Int, elements: [Int]) -> Bool {
  (every element in elements { 0 <= element < count }) and every j in 0..elements.size {
    every i in 0..j { elements[i] != elements[j] }
  }
}

// Prices some elements, which keep their order.
pub fn Plan.new(estimates: [Estimate], take elements: List<Int>) -> Plan fails BadPlan {
  check_elements(estimates.size, elements)
  usual_cost =
    Int.of(elements.sum(element => i128(estimates[element].usual))) else fail :cost_out_of_range
  overruns: List<Int> = elements.map(element => estimates[element].overrun)
  worst_costs = running_worst_costs(usual_cost, overruns)
  Plan { elements, usual_cost, overruns, worst_costs }
}

// A repeat is refused because one estimate that went wrong would count as two overruns.
fn check_elements(count: Size, elements: [Int]) fails BadPlan {
  claim succeeds == is_plan(count, elements)

  var seen = Set<Int>()
  for at, element in elements {
    invariant every earlier in seen { elements[..at].has(earlier) }

    if not 0 <= element < count { fail :unknown_element(element) }
    if seen.has(element) { fail :repeated_element(element) }
    seen.add(element)
  }
}

fn running_worst_costs(usual_cost: Int, overruns: [Int]) -> List<Int> fails BadPlan {
  ascending = overruns.sorted()
  var costs: List<Int> = [usual_cost], cost = usual_cost
  for overrun in reverse ascending {
    cost = cost.checked_add(overrun) else fail :cost_out_of_range
    costs.push(cost)
  }

  costs
}

// The most that the plan can cost if up to `allowed` of its estimates go wrong.
pub fn Plan.worst_cost(self, allowed: Size) -> Int { @worst_costs[min(allowed, @overruns.size)] }

// The elements that overrun in that worst case, largest overrun first. It leaves out those that
// can't overrun, and ties keep the plan's order.
pub fn Plan.worst_elements(self, allowed: Size) -> List<Int> {
  var positions = List.filled_by(@elements.size, at => at)
  positions.retain(at => @overruns[at] > 0)
  positions.sort_by_int(at => -@overruns[at])
  positions.first_items(allowed).map(at => @elements[at])
}
