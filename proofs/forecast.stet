// The lemmas behind a forecast's claims.

part of forecast

proof fn possible_is_within(odds: Odds) {
  require odds.is_valid()
  claim 0 <= odds.possible().sum() <= odds.overruns.sum()
}

proof fn all_overruns_are_the_largest(overruns: [Int]) {
  claim largest_total(overruns, overruns.size) == overruns.sum()
}

proof fn highest_bill_is_a_cost(plan: Plan, odds: Odds) {
  require odds.is_valid(), odds.usual == plan.usual_cost, odds.overruns == plan.overruns
  claim plan.usual_cost <= odds.highest_bill() <= plan.worst_cost(plan.overruns.size)

  all_overruns_are_the_largest(plan.overruns)
  possible_is_within(odds)
}

// The steps are the overruns rounded up, so the table reaches the highest bill.
proof fn grid_is_sound(odds: Odds) {
  require odds.is_valid()
  claim is_rounded_up(in_order(odds), step_of(odds), steps_of(odds))
  claim odds.usual <= odds.highest_bill() <= odds.usual + steps_of(odds).sum() * step_of(odds)

  hazards.hazards_are_sound(odds)
  steps_cover(in_order(odds).overruns, step_of(odds))
}

proof fn steps_cover(overruns: [Int], step: Int) {
  require step >= 1
  claim overruns.sum() <= overruns.map(overrun => overrun.ceil_div(step)).sum() * step

  if overruns.size > 0 { steps_cover(overruns[..overruns.size - 1], step) }
}

proof fn stated_risk_is_never_low(odds: Odds, amount: Int) {
  require odds.is_valid()
  claim odds.true_risk(amount) <= stated_risk(odds, amount)

  odds.true_risk_at_the_ends(amount)
  if amount >= odds.usual {
    step = step_of(odds)
    grid_is_sound(odds)
    hazards.any_order_has_the_same_risk(odds, hazards_of(odds), amount)
    tail.table_is_never_low(
      in_order(odds),
      step,
      steps_of(odds),
      (amount - odds.usual) / step,
      amount,
    )
  }
}

proof fn stated_risk_is_close(odds: Odds, amount: Int) {
  require odds.is_valid()
  claim if odds.overruns.size <= million * million {
    stated_risk(odds, amount) <= odds.true_risk(amount - odds.slack()) + 1
  }

  odds.true_risk_at_the_ends(amount - odds.slack())
  grid_is_sound(odds)
  slack_covers_rounding(odds)
  if amount >= odds.usual and odds.overruns.size <= million * million {
    step = step_of(odds)
    at = (amount - odds.usual) / step
    hazards.any_order_has_the_same_risk(odds, hazards_of(odds), amount - odds.slack())
    tail.table_is_close(in_order(odds), step, steps_of(odds), at, amount - odds.slack())
  }
}

// Rounding adds less than a step to each overrun.
proof fn slack_covers_rounding(odds: Odds) {
  require odds.is_valid()
  claim 0 <= odds.overruns.size * (step_of(odds) - 1) <= odds.slack()
}

pub proof fn stated_risk_falls(odds: Odds, lower: Int, higher: Int) {
  require odds.is_valid(), lower <= higher
  claim 0 <= stated_risk(odds, higher) <= stated_risk(odds, lower) <= million

  grid_is_sound(odds)
  step = step_of(odds)
  (from, to) = ((lower - odds.usual) / step, (higher - odds.usual) / step)
  tail.table_falls(steps_of(odds), in_order(odds).chances, to, to)
  if lower >= odds.usual {
    tail.table_falls(steps_of(odds), in_order(odds).chances, from, to)
  }
}

// A risk only changes at a whole step or at the highest bill, so no other amount can be the lowest.
proof fn first_step_is_lowest(forecast: Forecast, accepted: Int, steps: Int, amount: Int) {
  require 0 <= accepted, 0 <= steps <= forecast.risks.size
  require steps == forecast.risks.size or forecast.risks[steps] <= accepted
  require every at in 0..steps { forecast.risks[at] > accepted }
  require amount == min(forecast.odds.usual + steps * forecast.step, forecast.highest_bill)
  claim is_lowest_amount(forecast.odds, accepted, amount)

  odds = forecast.odds
  grid_is_sound(odds)
  prove steps * forecast.step / forecast.step == steps
}

proof fn lowest_is_unique(odds: Odds, accepted: Int, amount: Int) {
  require is_lowest_amount(odds, accepted, amount)
  claim amount == lowest_amount(odds, accepted)

  amounts = range_list(odds.usual, odds.highest_bill())
  prove if amount < odds.highest_bill() { amounts[amount - odds.usual] == amount }
}

// No multiple lies between an amount and its nearest multiple on either side.
proof fn multiples_are_apart(amount: Int, unit: Int, other: Int) {
  require unit >= 1, other % unit == 0

  spec down = amount.floor_div(unit) * unit
  spec up = amount.ceil_div(unit) * unit
  claim down <= amount <= up
  claim if other <= amount { other <= down }
  claim if other >= amount { other >= up }
}

pub proof fn rounded_is_a_multiple(odds: Odds, accepted: Int, unit: Int) {
  require unit >= 1

  spec figure = rounded_amount(odds, accepted, unit)
  claim figure % unit == 0 or figure == lowest_amount(odds, accepted)
}

// What can be promised has no gaps, so a multiple further out is never needed.
pub proof fn rounded_is_closest(odds: Odds, accepted: Int, unit: Int, other: Int) {
  spec unrounded = lowest_amount(odds, accepted)
  spec figure = rounded_amount(odds, accepted, unit)

  require odds.is_valid(), unit >= 1, can_promise(odds, accepted, unrounded)
  require other % unit == 0, can_promise(odds, accepted, other)

  claim figure % unit == 0
  claim if other >= unrounded { figure <= other } else { figure >= other }
  claim (figure - unrounded).abs() <= (other - unrounded).abs()
  claim if (figure - unrounded).abs() == (other - unrounded).abs() { figure >= other }

  (down, up) = (unrounded.floor_div(unit) * unit, unrounded.ceil_div(unit) * unit)
  multiples_are_apart(unrounded, unit, other)
  stated_risk_falls(odds, unrounded, up)
  if other <= down { stated_risk_falls(odds, other, down) }
}
