// The lemmas that tie the lowest of the tiers' risks to the exact chances.

part of tiers

// Returns the cut of a tier that gives the lowest risk.
pub spec fn best_cut(hazards: [Hazard], excess: Int) -> Int {
  cuts_of(hazards).first_where(cut => {
    tier_risk(hazards, cut, excess) == tiered_risk(hazards, excess)
  }) else hazards.size
}

pub proof fn some_tier_gives_the_risk(hazards: [Hazard], excess: Int) {
  spec cut = best_cut(hazards, excess)
  claim is_cut(hazards, cut) and tier_risk(hazards, cut, excess) == tiered_risk(hazards, excess)
}

proof fn no_tier_is_lower(hazards: [Hazard], cut: Int, excess: Int) {
  require is_cut(hazards, cut)
  claim tiered_risk(hazards, excess) <= tier_risk(hazards, cut, excess)

  prove cuts_of(hazards).has(cut)
}

proof fn table_gives_the_tier(tier: SpecTier, table: Table, excess: Int) {
  require table.is_for(tier), excess >= 0
  claim table.risk_at(excess) == tier.risk(excess / tier.step)

  tail.fine_risk_at_the_ends(tier, tier.hazards.size, excess / tier.step)
}

pub proof fn tables_give_the_risk(hazards: [Hazard], tables: [Table], excess: Int) {
  require are_tables_of(hazards, tables), excess >= 0
  claim lowest_in(tables, excess) == tiered_risk(hazards, excess)

  cuts = cuts_of(hazards)
  prove every at, table in tables {
    table.risk_at(excess) == tier_risk(hazards, cuts[at], excess)
  } by {
    table_gives_the_tier(tier_at(hazards, cuts[at]), table, excess)
  }
}

// The most that rounding adds to an overrun.
spec fn loss_of(hazards: [Hazard]) -> Int { step_of(hazards) - grain_of(hazards) }

proof fn step_is_close(hazards: [Hazard]) {
  claim 0 <= loss_of(hazards) <= max(total_of(hazards) - 1, 0) / most_steps
  claim loss_of(hazards) == 0 or grain_of(hazards) <= loss_of(hazards)
}

proof fn rounding_is_within_the_loss(hazards: [Hazard]) {
  claim every at, hazard in hazards {
    hazard.overrun
      <= in_steps(hazards)[at].overrun * step_of(hazards)
      <= hazard.overrun + loss_of(hazards)
  } by {
    divisor.it_divides_each(hazards.map(other => other.overrun), at)
    grain = grain_of(hazards)
    rounding_in_grains(
      hazard.overrun,
      grain,
      max(total_of(hazards) - 1, 0) / (most_steps * grain) + 1,
    )
  }
}

proof fn rounding_in_grains(overrun: Int, grain: Int, grains: Int) {
  require grain >= 1, grains >= 1, overrun % grain == 0

  spec step = grains * grain
  claim overrun <= overrun.ceil_div(step) * step <= overrun + step - grain
}

// A tier takes in the hazards past its cut first, and then the rest.
spec fn tier_odds(odds: Odds, cut: Int) -> Odds {
  all = hazards_of(odds)
  odds_with(odds.usual, all[cut.clamp(0, all.size)..] + below(all, cut))
}

proof fn tier_has_the_same_risk(odds: Odds, cut: Int, amount: Int) {
  spec all = hazards_of(odds)
  spec small = below(all, cut)

  require is_of_a_plan(odds), 0 <= cut <= all.size

  claim tier_odds(odds, cut).true_risk(amount) == odds.true_risk(amount)
  claim is_rounded_up(tier_odds(odds, cut), tier_at(all, cut), loss_of(small))

  step_is_close(small)
  rounding_is_within_the_loss(small)
  hazards.any_order_has_the_same_risk(odds, all[cut..] + small, amount)
}

pub proof fn tiered_risk_is_never_low(odds: Odds, amount: Int) {
  require is_of_a_plan(odds), amount >= odds.usual
  claim odds.true_risk(amount) <= tiered_risk(hazards_of(odds), amount - odds.usual)

  (all, excess) = (hazards_of(odds), amount - odds.usual)
  some_tier_gives_the_risk(all, excess)
  cut = best_cut(all, excess)
  tier = tier_at(all, cut)
  tier_has_the_same_risk(odds, cut, amount)
  tail.table_is_never_low(
    tier_odds(odds, cut),
    tier,
    loss_of(below(all, cut)),
    excess / tier.step,
    amount,
  )
}

// The overruns before the cut total at most `total`, and each one past it breaks the amount alone.
proof fn tier_is_close(odds: Odds, cut: Int, total: Int, amount: Int) {
  spec all = hazards_of(odds)

  require is_of_a_plan(odds), odds.overruns.size <= million * million, amount >= odds.usual
  require is_cut(all, cut), total_of(below(all, cut)) <= total
  require every hazard in all[cut..] { odds.usual + hazard.overrun > amount }

  claim tiered_risk(all, amount - odds.usual) <= odds.true_risk(amount - odds.slack_for(total)) + 1

  excess = amount - odds.usual
  tier = tier_at(all, cut)
  lower = amount - odds.slack_for(total)
  hazards.hazards_are_sound(odds)
  no_tier_is_lower(all, cut, excess)
  tier_has_the_same_risk(odds, cut, lower)
  step_is_close(below(all, cut))
  prove 0 <= cut * loss_of(below(all, cut)) <= odds.slack_for(total)
  tail.table_is_close(
    tier_odds(odds, cut),
    tier,
    loss_of(below(all, cut)),
    excess / tier.step,
    lower,
  )
}

pub proof fn tiered_risk_is_within_the_slack(odds: Odds, amount: Int) {
  require is_of_a_plan(odds), odds.overruns.size <= million * million, amount >= odds.usual
  claim tiered_risk(hazards_of(odds), amount - odds.usual)
    <= odds.true_risk(amount - odds.slack()) + 1

  hazards.hazards_are_sound(odds)
  prove odds.possible().sum() <= odds.overruns.sum()
  tier_is_close(odds, odds.overruns.size, odds.overruns.sum(), amount)
}

// The first hazard that's at least as large as a huge overrun is at a cut.
pub proof fn huge_overruns_add_no_slack(odds: Odds, huge: Int, amount: Int) {
  require is_of_a_plan(odds), odds.overruns.size <= million * million
  require odds.is_huge(huge), odds.usual <= amount < odds.usual + huge
  claim tiered_risk(hazards_of(odds), amount - odds.usual)
    <= odds.true_risk(amount - odds.slack_for(odds.total_below(huge))) + 1

  all = hazards_of(odds)
  cut = all.find_where(hazard => hazard.overrun >= huge) else all.size
  hazards.smaller_come_first(odds, huge, cut)
  tier_is_close(odds, cut, odds.total_below(huge), amount)
}

pub proof fn tiered_risk_falls(hazards: [Hazard], lower: Int, higher: Int) {
  require 0 <= lower <= higher
  claim 0 <= tiered_risk(hazards, higher) <= tiered_risk(hazards, lower) <= million

  some_tier_gives_the_risk(hazards, lower)
  tier_falls(hazards, best_cut(hazards, higher), higher, higher)

  // The tier that's best at the lower amount falls, and the best at the higher one is no worse.
  tier_falls(hazards, best_cut(hazards, lower), lower, higher)
  no_tier_is_lower(hazards, best_cut(hazards, lower), higher)
}

proof fn tier_falls(hazards: [Hazard], cut: Int, lower: Int, higher: Int) {
  require 0 <= cut <= hazards.size, 0 <= lower <= higher
  claim 0 <= tier_risk(hazards, cut, higher) <= tier_risk(hazards, cut, lower) <= million

  tier = tier_at(hazards, cut)
  tail.table_falls(tier, lower / tier.step, higher / tier.step)
}

// Counting in a smaller unit changes no tier's risk.
pub proof fn tiered_risk_scales(larger: [Hazard], hazards: [Hazard], factor: Int, excess: Int) {
  require are_scaled(larger, hazards, factor), factor >= 1, excess >= 0
  claim tiered_risk(larger, excess) == tiered_risk(hazards, excess / factor)

  some_tier_gives_the_risk(hazards, excess / factor)
  tier_scales(larger, hazards, factor, best_cut(hazards, excess / factor), excess)
  tier_scales(larger, hazards, factor, best_cut(larger, excess), excess)
  no_tier_is_lower(larger, best_cut(hazards, excess / factor), excess)
}

proof fn tier_scales(larger: [Hazard], hazards: [Hazard], factor: Int, cut: Int, excess: Int) {
  require are_scaled(larger, hazards, factor), factor >= 1, 0 <= cut <= hazards.size, excess >= 0
  claim is_cut(larger, cut) == is_cut(hazards, cut)
  claim tier_risk(larger, cut, excess) == tier_risk(hazards, cut, excess / factor)

  (small, step) = (below(hazards, cut), step_of(below(hazards, cut)))
  total_scales(below(larger, cut), small, factor)
  steps_scale(below(larger, cut), small, factor)
  prove larger[cut..].map(hazard => hazard.chance) == hazards[cut..].map(hazard => hazard.chance)
  if total_of(small) > 0 {
    prove excess / (factor * step) == excess / factor / step
  } else {
    tier_is_flat(hazards, cut, excess / factor)
  }
}

proof fn tier_is_flat(hazards: [Hazard], cut: Int, excess: Int) {
  require 0 <= cut <= hazards.size, excess >= 0
  require total_of(below(hazards, cut)) <= 0
  claim tier_risk(hazards, cut, excess) == tier_at(hazards, cut).beyond.ceil_div(fine)

  tier = tier_at(hazards, cut)
  tail.fine_risk_at_the_ends(tier, cut, excess / tier.step)
}

proof fn steps_scale(larger: [Hazard], hazards: [Hazard], factor: Int) {
  require are_scaled(larger, hazards, factor), factor >= 1
  claim if total_of(hazards) > 0 { step_of(larger) == factor * step_of(hazards) }
  claim in_steps(larger) == in_steps(hazards)

  overruns = hazards.map(hazard => hazard.overrun)
  if total_of(hazards) > 0 {
    total_scales(larger, hazards, factor)
    divisor.it_scales(overruns, larger.map(hazard => hazard.overrun), factor)
    divisor.it_divides_each(overruns, overruns.find_where(overrun => overrun > 0) else 0)
    prove grain_of(larger) == factor * grain_of(hazards)
    quotients_scale(total_of(hazards), most_steps * grain_of(hazards), factor)
    prove step_of(larger) == factor * step_of(hazards)
    prove every at, hazard in hazards { in_steps(larger)[at] == in_steps(hazards)[at] } by {
      quotients_scale(hazard.overrun, step_of(hazards), factor)
    }
  }
}

proof fn quotients_scale(number: Int, divisor: Int, factor: Int) {
  require number >= 0, divisor >= 1, factor >= 1
  claim (factor * number).ceil_div(factor * divisor) == number.ceil_div(divisor)
  claim if number > 0 {
    (factor * number - 1) / (factor * divisor) == (number - 1) / divisor
  }
}
