// The lemmas behind a forecast's claims.

part of forecast

proof fn possible_is_within(odds: Odds) {
  require odds.is_valid()
  claim 0 <= odds.possible().sum() <= odds.overruns.sum()
}

proof fn all_overruns_are_the_largest(overruns: [Int]) {
  claim largest_total(overruns, overruns.size) == overruns.sum()
}

pub proof fn highest_bill_is_a_cost(plan: Plan, odds: Odds) {
  require odds.is_valid(), odds.usual == plan.usual_cost, odds.overruns == plan.overruns
  claim plan.usual_cost <= odds.highest_bill() <= plan.worst_cost(plan.overruns.size)

  all_overruns_are_the_largest(plan.overruns)
  possible_is_within(odds)
}

pub proof fn stated_risk_is_never_low(odds: Odds, amount: Int) {
  require is_of_a_plan(odds)
  claim odds.true_risk(amount) <= stated_risk(odds, amount)

  odds.true_risk_at_the_ends(amount)
  if amount >= odds.usual { tiers.tiered_risk_is_never_low(odds, amount) }
}

proof fn stated_risk_is_within_the_slack(odds: Odds, amount: Int) {
  require is_of_a_plan(odds)
  claim if odds.overruns.size <= million * million {
    stated_risk(odds, amount) <= odds.true_risk(amount - odds.slack()) + 1
  }

  odds.true_risk_at_the_ends(amount - odds.slack())
  if amount >= odds.usual and odds.overruns.size <= million * million {
    tiers.tiered_risk_is_within_the_slack(odds, amount)
  }
}

proof fn huge_overruns_add_no_slack(odds: Odds, amount: Int) {
  require is_of_a_plan(odds)
  claim every overrun in odds.overruns {
    if odds.overruns.size <= million * million
        and odds.is_huge(overrun)
        and odds.usual + overrun > amount {
      stated_risk(odds, amount)
        <= odds.true_risk(amount - odds.slack_for(odds.total_below(overrun))) + 1
    }
  } by {
    odds.true_risk_at_the_ends(amount - odds.slack_for(odds.total_below(overrun)))
    if amount >= odds.usual { tiers.huge_overruns_add_no_slack(odds, overrun, amount) }
  }
}

pub proof fn stated_risk_falls(odds: Odds, lower: Int, higher: Int) {
  require is_of_a_plan(odds), lower <= higher
  claim 0 <= stated_risk(odds, higher) <= stated_risk(odds, lower) <= million

  if higher >= odds.usual {
    tiers.tiered_risk_falls(hazards_of(odds), max(lower - odds.usual, 0), higher - odds.usual)
  }
}

pub proof fn stated_risk_scales(odds: Odds, factor: Int, amount: Int) {
  require is_of_a_plan(odds), is_of_a_plan(odds.times(factor)), factor >= 1
  claim stated_risk(odds.times(factor), amount) == stated_risk(odds, amount.floor_div(factor))

  hazards.hazards_scale(odds, factor)
  hazards.hazards_are_sound(odds)
  hazards.hazards_are_sound(odds.times(factor))
  hazards.total_scales(hazards_of(odds.times(factor)), hazards_of(odds), factor)
  prove odds.times(factor).highest_bill() == factor * odds.highest_bill()
  if amount >= factor * odds.usual {
    prove (amount - factor * odds.usual) / factor == amount.floor_div(factor) - odds.usual
    tiers.tiered_risk_scales(
      hazards_of(odds.times(factor)),
      hazards_of(odds),
      factor,
      amount - factor * odds.usual,
    )
  }
}

proof fn first_accepted_is_lowest(odds: Odds, accepted: Int, amount: Int) {
  require is_of_a_plan(odds), odds.usual <= amount <= odds.highest_bill()
  require stated_risk(odds, amount) <= accepted
  require amount == odds.usual or stated_risk(odds, amount - 1) > accepted
  claim is_lowest_amount(odds, accepted, amount)

  prove every lower in odds.usual..amount { stated_risk(odds, lower) > accepted } by {
    stated_risk_falls(odds, lower, amount - 1)
  }
}

proof fn lowest_is_unique(odds: Odds, accepted: Int, amount: Int) {
  require is_lowest_amount(odds, accepted, amount)
  claim amount == lowest_amount(odds, accepted)

  amounts = range_list(odds.usual, odds.highest_bill())
  prove if amount < odds.highest_bill() { amounts[amount - odds.usual] == amount }
}

// No multiple lies between an amount and its nearest multiple on either side.
proof fn multiples_are_apart(amount: Int, unit: Int, other: Int) {
  require unit >= 1, other % unit == 0

  spec down = amount.floor_div(unit) * unit
  spec up = amount.ceil_div(unit) * unit
  claim down <= amount <= up
  claim if other <= amount { other <= down }
  claim if other >= amount { other >= up }
}

// The multiple above a promise is always accepted, and the one below only if every risk is.
proof fn rounding_needs_no_risks(odds: Odds, accepted: Int, unit: Int) {
  spec unrounded = lowest_amount(odds, accepted)
  spec figure = rounded_amount(odds, accepted, unit)

  require is_of_a_plan(odds),
    unit >= 1,
    accepted <= million,
    is_lowest_amount(odds, accepted, unrounded)
  require Int.min_value() <= unrounded <= Int.max_value()

  claim figure == rounded_to(unit, unrounded, accepted == million)
  claim can_promise(odds, accepted, figure) and figure < unrounded + unit

  (down, up) = (unrounded.floor_div(unit) * unit, unrounded.ceil_div(unit) * unit)
  stated_risk_falls(odds, unrounded, up)
  stated_risk_falls(odds, down, unrounded)
}

pub proof fn rounded_is_a_multiple(odds: Odds, accepted: Int, unit: Int) {
  require unit >= 1

  spec figure = rounded_amount(odds, accepted, unit)
  claim figure % unit == 0 or figure == lowest_amount(odds, accepted)
}

// What can be promised has no gaps, so a multiple further out is never needed.
pub proof fn rounded_is_closest(odds: Odds, accepted: Int, unit: Int, other: Int) {
  spec unrounded = lowest_amount(odds, accepted)
  spec figure = rounded_amount(odds, accepted, unit)

  require is_of_a_plan(odds), unit >= 1, can_promise(odds, accepted, unrounded)
  require other % unit == 0, can_promise(odds, accepted, other)

  claim figure % unit == 0
  claim if other >= unrounded { figure <= other } else { figure >= other }
  claim (figure - unrounded).abs() <= (other - unrounded).abs()
  claim if (figure - unrounded).abs() == (other - unrounded).abs() { figure >= other }

  (down, up) = (unrounded.floor_div(unit) * unit, unrounded.ceil_div(unit) * unit)
  multiples_are_apart(unrounded, unit, other)
  stated_risk_falls(odds, unrounded, up)
  if other <= down { stated_risk_falls(odds, other, down) }
}

proof fn there_is_a_lowest(odds: Odds, accepted: Int) {
  require is_of_a_plan(odds), accepted >= 0
  claim is_lowest_amount(odds, accepted, lowest_amount(odds, accepted))

  amounts = range_list(odds.usual, odds.highest_bill())
  prove every lower in odds.usual..lowest_amount(odds, accepted) {
    stated_risk(odds, lower) > accepted
  } by {
    prove amounts[lower - odds.usual] == lower
  }
}

// If the amount just below this one is too risky, the figure is no lower than this one rounded.
pub proof fn figure_is_no_lower(odds: Odds, accepted: Int, unit: Int, amount: Int) {
  require is_of_a_plan(odds), 0 <= accepted <= million, unit >= 1
  require Int.min_value() <= odds.usual <= amount, odds.highest_bill() <= Int.max_value()
  require amount == odds.usual or stated_risk(odds, amount - 1) > accepted
  claim rounded_to(unit, amount, accepted == million) <= rounded_amount(odds, accepted, unit)

  lowest = lowest_amount(odds, accepted)
  there_is_a_lowest(odds, accepted)
  if lowest < amount { stated_risk_falls(odds, lowest, amount - 1) }
  rounding_needs_no_risks(odds, accepted, unit)
}

// A figure and its risk depend only on the usual cost and the hazards.
pub proof fn alike_plans_promise_alike(a: Odds, b: Odds, accepted: Int, unit: Int) {
  require is_of_a_plan(a),
    is_of_a_plan(b),
    a.usual == b.usual,
    hazards_of(a) == hazards_of(b),
    accepted >= 0

  spec figure = rounded_amount(a, accepted, unit)
  claim rounded_amount(b, accepted, unit) == figure
    and stated_risk(b, figure) == stated_risk(a, figure)

  hazards.hazards_are_sound(a)
  hazards.hazards_are_sound(b)
  there_is_a_lowest(a, accepted)
  there_is_a_lowest(b, accepted)
  prove lowest_amount(a, accepted) == lowest_amount(b, accepted)
}
