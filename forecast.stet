// How likely a plan's bill is to be above an amount, when each element has a chance of overrunning.

must only panic explicitly

import ./bisect { first_passing }
import ./chance { BadChance, Millionths, are_chances, check_chances, checked_risk, million }
import ./hazards { hazards_of, highest_bill, is_of_a_plan }
import ./largest { largest_total }
import ./odds { Odds, odds_of_plan }
import ./plan { Plan }
import ./tiers { Table, are_tables_of, tiered_risk }
import ./unit { BadUnit, Unit, checked_unit, round_to, rounded_to }

part proofs/forecast

// A plan's risks. Making one takes the time, and asking it about an amount takes almost none.
pub type Forecast {
  plan: Plan,
  pub readonly odds: ProofOnly<Odds>,
  highest_bill: Int,
  tables: List<Table>,
}
  claim is_of_a_plan(@odds) and @odds.usual == @plan.usual_cost and @odds.overruns == @plan.overruns
  claim @highest_bill == @odds.highest_bill()
  claim are_tables_of(hazards_of(@odds), @tables)

// An amount to quote, the risk that the bill is above it, and the lowest level of caution at which
// the plan's worst cost is at least that amount, or is the cost with every overrun.
pub data Promise { amount: Int, risk: Millionths, level: Size }

// There's a chance for each estimate that the plan was priced by, in the same order.
pub fn Forecast.new(plan: Plan, chances: [Int]) -> Forecast fails BadChance {
  claim succeeds == are_chances(plan.estimate_count, chances)
  claim if succeeds { result.odds == odds_of_plan(plan, chances) }

  check_chances(plan.estimate_count, chances)
  of_checked(plan, chances)
}

pub fn of_checked(plan: Plan, chances: [Int]) -> Forecast {
  proved require are_chances(chances.size, chances)
  proved require every element in plan.elements { 0 <= element < chances.size }
  claim result.odds == odds_of_plan(plan, chances)

  spec exact = odds_of_plan(plan, chances)
  ascending = hazards.ascending(plan, chances)
  proof hazards.hazards_are_sound(exact)
  proof highest_bill_is_a_cost(plan, exact)
  Forecast {
    plan,
    odds: proof_only(exact),
    highest_bill: highest_bill(plan.usual_cost, ascending),
    tables: tiers.tables_of(ascending),
  }
}

// The chance that the bill is above `amount`, in millionths. It's never understated.
pub fn Forecast.risk(self, amount: Int) -> Millionths {
  claim result == stated_risk(@odds, amount)
  claim result >= @odds.true_risk(amount)
  claim (result == 0) == (amount >= @odds.highest_bill())

  // No plan that fits in memory has more elements than this.
  claim if @odds.overruns.size <= million * million {
    result <= @odds.true_risk(amount - @odds.slack()) + 1
  }

  // If a huge overrun would break the amount alone, only the smaller ones loosen its risk.
  claim every overrun in @odds.overruns {
    if @odds.overruns.size <= million * million
        and @odds.is_huge(overrun)
        and @odds.usual + overrun > amount {
      result <= @odds.true_risk(amount - @odds.slack_for(@odds.total_below(overrun))) + 1
    }
  }

  proof stated_risk_is_never_low(@odds, amount)
  proof stated_risk_is_within_the_slack(@odds, amount)
  proof huge_overruns_add_no_slack(@odds, amount)
  proof @odds.true_risk_at_the_ends(amount)
  if amount < @plan.usual_cost { return million }
  if amount >= @highest_bill { return 0 }
  excess = i128(amount) - @plan.usual_cost
  proof tiers.tables_give_the_risk(hazards_of(@odds), @tables, excess)
  tiers.lowest_risk(@tables, excess)
}

// The lowest amount, from the usual cost up, whose risk is at most `accepted` millionths.
pub fn Forecast.promise(self, accepted: Int) -> Promise fails BadChance {
  claim succeeds == (0 <= accepted <= million)
  claim if succeeds { result.is_right_for(@odds, accepted) }

  // It's never broken more often than was accepted, and is never above the cost with every overrun.
  claim if succeeds { @odds.true_risk(result.amount) <= accepted }
  claim if succeeds { result.amount <= @odds.usual + @odds.overruns.sum() }

  proof possible_is_within(@odds)
  promise_of(self, checked_risk(accepted))
}

pub fn promise_of(forecast: Forecast, accepted: Millionths) -> Promise {
  claim result.is_right_for(forecast.odds, accepted)
  claim result.amount == lowest_amount(forecast.odds, accepted)
  claim forecast.odds.true_risk(result.amount) <= accepted

  plan = forecast.plan
  proof highest_bill_is_a_cost(plan, forecast.odds)
  amount =
    first_passing(plan.usual_cost, forecast.highest_bill, bill => forecast.risk(bill) <= accepted)
  proof first_accepted_is_lowest(forecast.odds, accepted, amount)
  proof lowest_is_unique(forecast.odds, accepted, amount)
  Promise { amount, risk: forecast.risk(amount), level: level_covering(plan, amount) }
}

// The same promise, moved to the closest multiple of `unit` whose risk is accepted. It only stays
// unrounded if no such multiple fits in an Int.
pub fn Forecast.promise_rounded(self, accepted: Int, unit: Int) -> Promise
    fails BadChance | BadUnit {
  claim succeeds == (0 <= accepted <= million and unit >= 1)
  claim if succeeds { result.is_rounded_for(@odds, accepted, unit) }

  // It's never broken more often than was accepted, and is never a whole unit above the cost with
  // every overrun.
  claim if succeeds { @odds.true_risk(result.amount) <= accepted }
  claim if succeeds { result.amount < @odds.usual + @odds.overruns.sum() + unit }

  rounded_promise_of(self, checked_risk(accepted), checked_unit(unit))
}

pub fn rounded_promise_of(forecast: Forecast, accepted: Millionths, unit: Unit) -> Promise {
  claim result.is_rounded_for(forecast.odds, accepted, unit)
  claim forecast.odds.true_risk(result.amount) <= accepted
  claim result.amount < forecast.odds.usual + forecast.odds.overruns.sum() + unit
  claim if unit == 1 { result.is_right_for(forecast.odds, accepted) }

  plan = forecast.plan
  proof all_overruns_are_the_largest(plan.overruns)
  proof possible_is_within(forecast.odds)
  unrounded = promise_of(forecast, accepted)

  // Any lower amount has more risk than was accepted, unless every risk is.
  amount = round_to(unit, unrounded.amount, may_go_down: accepted == million)
  proof rounding_needs_no_risks(forecast.odds, accepted, unit)

  // No level covers a figure that's above the cost with every overrun.
  covered = min(amount, plan.worst_cost(plan.elements.size))
  Promise { amount, risk: forecast.risk(amount), level: level_covering(plan, covered) }
}

fn level_covering(plan: Plan, amount: Int) -> Size {
  proved require amount <= plan.usual_cost + largest_total(plan.overruns, plan.overruns.size)
  claim is_lowest_level(plan.usual_cost, plan.overruns, amount, result)

  for level in 0..plan.overruns.size {
    if plan.worst_cost(level) >= amount { return level }
  }

  plan.overruns.size
}

// The amount, its risk and its level are as `promise` describes.
pub spec fn Promise.is_right_for(self, odds: Odds, accepted: Int) -> Bool {
  is_lowest_amount(odds, accepted, @amount)
    and @risk == stated_risk(odds, @amount)
    and is_lowest_level(odds.usual, odds.overruns, @amount, @level)
}

// The amount, its risk and its level are as `promise_rounded` describes.
pub spec fn Promise.is_rounded_for(self, odds: Odds, accepted: Int, unit: Int) -> Bool {
  covered = min(@amount, odds.usual + odds.overruns.sum())
  @amount == rounded_amount(odds, accepted, unit)
    and can_promise(odds, accepted, @amount)
    and @risk == stated_risk(odds, @amount)
    and is_lowest_level(odds.usual, odds.overruns, covered, @level)
}

spec fn is_lowest_amount(odds: Odds, accepted: Int, amount: Int) -> Bool {
  odds.usual <= amount <= odds.highest_bill()
    and stated_risk(odds, amount) <= accepted
    and every lower in odds.usual..amount { stated_risk(odds, lower) > accepted }
}

spec fn is_lowest_level(usual: Int, overruns: [Int], amount: Int, level: Int) -> Bool {
  usual + largest_total(overruns, level) >= amount
    and every lower in 0..level { usual + largest_total(overruns, lower) < amount }
}

// The amount that a plan with these odds can promise.
pub spec fn lowest_amount(odds: Odds, accepted: Int) -> Int {
  opaque

  amounts = range_list(odds.usual, odds.highest_bill())
  odds.usual
    + (amounts.find_where(amount => stated_risk(odds, amount) <= accepted) else amounts.size)
}

// The amount that it can promise in this unit. proved.stet shows that no better multiple is missed.
pub spec fn rounded_amount(odds: Odds, accepted: Int, unit: Int) -> Int {
  opaque

  claim if unit == 1 { result == lowest_amount(odds, accepted) }

  unrounded = lowest_amount(odds, accepted)
  if unit < 1 { return unrounded }
  (down, up) = (unrounded.floor_div(unit) * unit, unrounded.ceil_div(unit) * unit)
  if can_promise(odds, accepted, down) {
    if can_promise(odds, accepted, up) and up - unrounded <= unrounded - down { up } else { down }
  } else {
    if can_promise(odds, accepted, up) { up } else { unrounded }
  }
}

// The amount's risk is accepted, and it fits in an Int.
spec fn can_promise(odds: Odds, accepted: Int, amount: Int) -> Bool {
  stated_risk(odds, amount) <= accepted and Int.min_value() <= amount <= Int.max_value()
}

// The figure that `risk` gives, which depends on nothing but the odds.
pub spec fn stated_risk(odds: Odds, amount: Int) -> Int {
  opaque

  if amount < odds.usual { return million }
  if amount >= odds.highest_bill() { return 0 }
  tiered_risk(hazards_of(odds), amount - odds.usual)
}
