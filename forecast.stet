// How likely a plan's bill is to be above an amount, when each element has a chance of overrunning.

must only panic explicitly

import ./chance { BadChance, Millionths, check_chances, million }
import ./plan { Plan }
import ./tail { Hazard }

// Overruns that total more than this are each rounded up to a whole number of larger steps, which
// keeps the table of risks to about this size.
const most_steps = 100_000

type Step = Int where it >= 1

// A plan's risks. Making one takes the time, and asking it about an amount takes almost none.
pub type Forecast {
  plan: Plan,
  // The highest bill that can occur, which leaves out the overruns that have no chance.
  highest_bill: Int,
  step: Step,
  // The risk of the usual cost, of one step more, of two, and so on until the highest bill.
  risks: List<Millionths>,
}

// There's a chance for each estimate that the plan was priced by, in the same order.
pub fn Forecast.new(plan: Plan, chances: [Int]) -> Forecast fails BadChance {
  check_chances(plan.estimate_count, chances)
  of_checked(plan, chances)
}

pub fn of_checked(plan: Plan, chances: [Int]) -> Forecast {
  own_chances = plan.elements.map(element => chances[element])
  possible: List<Int> = List.filled_by(plan.overruns.size, at => {
    if own_chances[at] > 0 { plan.overruns[at] } else { 0 }
  })

  // This may not fit in an Int, if the usual cost is negative.
  total = possible.sum(overrun => i128(overrun))
  step = Int(max(total - 1, 0) / most_steps + 1)
  hazards = List.filled_by(possible.size, at => {
    Hazard { steps: possible[at].ceil_div(step), chance: own_chances[at] }
  })

  Forecast { plan, highest_bill: Int(plan.usual_cost + total), step, risks: tail.risks_of(hazards) }
}

// The chance that the bill is above `amount`, in millionths. It's never understated.
pub fn Forecast.risk(self, amount: Int) -> Millionths {
  if amount < @plan.usual_cost { return million }
  if amount >= @highest_bill { return 0 }
  @risks[Int((i128(amount) - @plan.usual_cost) / @step)]
}
