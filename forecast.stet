// How likely a plan's bill is to be above an amount, when each element has a chance of overrunning.

must only panic explicitly

import ./chance { BadChance, Millionths, check_chances, checked_risk, million }
import ./plan { Plan }
import ./tail { Hazard }

// Overruns that total more than this are each rounded up to a whole number of larger steps, which
// keeps the table of risks to about this size.
const most_steps = 100_000

type Step = Int where it >= 1

// A plan's risks. Making one takes the time, and asking it about an amount takes almost none.
pub type Forecast {
  plan: Plan,
  // The highest bill that can occur, which leaves out the overruns that have no chance.
  highest_bill: Int,
  step: Step,
  // The risk of the usual cost, of one step more, of two, and so on until the highest bill.
  risks: List<Millionths>,
}

// An amount to quote, the risk that the bill is above it, and the lowest level of caution at which
// the plan's worst cost is at least that amount.
pub data Promise { amount: Int, risk: Millionths, level: Size }

// There's a chance for each estimate that the plan was priced by, in the same order.
pub fn Forecast.new(plan: Plan, chances: [Int]) -> Forecast fails BadChance {
  check_chances(plan.estimate_count, chances)
  of_checked(plan, chances)
}

pub fn of_checked(plan: Plan, chances: [Int]) -> Forecast {
  own_chances = plan.elements.map(element => chances[element])
  possible: List<Int> = List.filled_by(plan.overruns.size, at => {
    if own_chances[at] > 0 { plan.overruns[at] } else { 0 }
  })

  // This may not fit in an Int, if the usual cost is negative.
  total = possible.sum(overrun => i128(overrun))
  step = Int(max(total - 1, 0) / most_steps + 1)
  hazards = List.filled_by(possible.size, at => {
    Hazard { steps: possible[at].ceil_div(step), chance: own_chances[at] }
  })

  Forecast { plan, highest_bill: Int(plan.usual_cost + total), step, risks: tail.risks_of(hazards) }
}

// The chance that the bill is above `amount`, in millionths. It's never understated.
pub fn Forecast.risk(self, amount: Int) -> Millionths {
  if amount < @plan.usual_cost { return million }
  if amount >= @highest_bill { return 0 }
  @risks[Int((i128(amount) - @plan.usual_cost) / @step)]
}

// The lowest amount, from the usual cost up, whose risk is at most `accepted` millionths.
pub fn Forecast.promise(self, accepted: Int) -> Promise fails BadChance {
  promise_of(self, checked_risk(accepted))
}

pub fn promise_of(forecast: Forecast, accepted: Millionths) -> Promise {
  plan = forecast.plan
  steps = forecast.risks.find_where(risk => risk <= accepted) else forecast.risks.size

  // Rounding the overruns up can take the steps past any bill that can occur.
  amount = Int(min(plan.usual_cost + i128(steps) * forecast.step, forecast.highest_bill))
  Promise { amount, risk: forecast.risk(amount), level: level_covering(plan, amount) }
}

fn level_covering(plan: Plan, amount: Int) -> Size {
  for level in 0..plan.overruns.size {
    if plan.worst_cost(level) >= amount { return level }
  }

  plan.overruns.size
}
