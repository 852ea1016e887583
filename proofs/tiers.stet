// The lemmas that tie the lowest of the tiers' risks to the exact chances.

part of tiers

// Returns the cut of a tier that gives the lowest risk.
spec fn best_cut(hazards: [Hazard], excess: Int) -> Int {
  cuts_of(hazards).first_where(cut => {
    tier_risk(hazards, cut, excess) == tiered_risk(hazards, excess)
  }) else hazards.size
}

proof fn some_tier_gives_the_risk(hazards: [Hazard], excess: Int) {
  spec cut = best_cut(hazards, excess)
  claim is_cut(hazards, cut) and tier_risk(hazards, cut, excess) == tiered_risk(hazards, excess)

  prove cuts_of(hazards).has(hazards.size)
}

proof fn no_tier_is_lower(hazards: [Hazard], cut: Int, excess: Int) {
  require is_cut(hazards, cut)
  claim tiered_risk(hazards, excess) <= tier_risk(hazards, cut, excess)

  prove cuts_of(hazards).has(cut)
}

proof fn tier_is_sound(hazards: [Hazard], cut: Int) {
  require are_hazards(hazards), 0 <= cut <= hazards.size

  spec small = below(hazards, cut)
  claim tail.are_overruns(steps_of(small), small.map(hazard => hazard.1), beyond_of(hazards, cut))
  claim 0 <= total_of(small) <= total_of(hazards)

  tail.any_late_is_a_risk(hazards[cut..].map(hazard => hazard.1))
}

proof fn table_gives_the_tier(hazards: [Hazard], cut: Int, table: Table, excess: Int) {
  require are_hazards(hazards), 0 <= cut <= hazards.size, table.is_for(hazards, cut), excess >= 0
  claim table.risk_at(excess) == tier_risk(hazards, cut, excess)

  small = below(hazards, cut)
  tier_is_sound(hazards, cut)
  tail.fine_risk_at_the_ends(
    steps_of(small),
    small.map(hazard => hazard.1),
    beyond_of(hazards, cut),
    cut,
    excess / table.step,
  )
}

pub proof fn tables_give_the_risk(hazards: [Hazard], tables: [Table], excess: Int) {
  require are_hazards(hazards), are_tables_of(hazards, tables), excess >= 0
  claim lowest_of(tables.map(table => table.risk_at(excess))) == tiered_risk(hazards, excess)

  cuts = cuts_of(hazards)
  prove tables.size == cuts.size
  prove every at, table in tables {
    table.risk_at(excess) == tier_risk(hazards, cuts[at], excess)
  } by {
    prove is_cut(hazards, cuts[at])
    table_gives_the_tier(hazards, cuts[at], table, excess)
  }

  prove tables.map(table => table.risk_at(excess))
    == cuts.map(cut => tier_risk(hazards, cut, excess))
}

// A tier takes in the hazards past its cut first, and then the rest.
spec fn tier_odds(odds: Odds, cut: Int) -> Odds {
  all = hazards_of(odds)
  odds_with(odds.usual, all[cut.clamp(0, all.size)..] + below(all, cut))
}

proof fn tier_has_the_same_risk(odds: Odds, cut: Int, amount: Int) {
  spec all = hazards_of(odds)
  spec small = below(all, cut)

  require odds.is_valid(), 0 <= cut <= all.size

  claim tier_odds(odds, cut).true_risk(amount) == odds.true_risk(amount)
  claim is_rounded_up(tier_odds(odds, cut), step_of(small), step_of(small) - 1, steps_of(small))
  claim tier_odds(odds, cut).chances[all.size - cut..] == small.map(hazard => hazard.1)
  claim tier_odds(odds, cut).chances[..all.size - cut] == all[cut..].map(hazard => hazard.1)

  hazards.hazards_are_sound(odds)
  prove all == small + all[cut..]
  prove is_permutation(all[cut..] + small, small + all[cut..])
  hazards.any_order_has_the_same_risk(odds, all[cut..] + small, amount)
}

pub proof fn tiered_risk_is_never_low(odds: Odds, amount: Int) {
  require odds.is_valid(), amount >= odds.usual
  claim odds.true_risk(amount) <= tiered_risk(hazards_of(odds), amount - odds.usual)

  (all, excess) = (hazards_of(odds), amount - odds.usual)
  some_tier_gives_the_risk(all, excess)
  cut = best_cut(all, excess)
  step = step_of(below(all, cut))
  tier_has_the_same_risk(odds, cut, amount)
  tail.table_is_never_low(
    tier_odds(odds, cut),
    step,
    step - 1,
    steps_of(below(all, cut)),
    excess / step,
    amount,
  )
}

// The overruns before the cut total at most `total`, and each one past it breaks the amount alone.
proof fn tier_is_close(odds: Odds, cut: Int, total: Int, amount: Int) {
  spec all = hazards_of(odds)

  require odds.is_valid(), odds.overruns.size <= million * million, amount >= odds.usual
  require is_cut(all, cut), total_of(below(all, cut)) <= total
  require every hazard in all[cut..] { odds.usual + hazard.0 > amount }

  claim tiered_risk(all, amount - odds.usual) <= odds.true_risk(amount - odds.slack_for(total)) + 1

  excess = amount - odds.usual
  step = step_of(below(all, cut))
  lower = amount - odds.slack_for(total)
  hazards.hazards_are_sound(odds)
  no_tier_is_lower(all, cut, excess)
  tier_has_the_same_risk(odds, cut, lower)

  // Rounding adds less than a step to each overrun.
  prove 0 <= cut * (step - 1) <= odds.slack_for(total)
  tail.table_is_close(
    tier_odds(odds, cut),
    step,
    step - 1,
    steps_of(below(all, cut)),
    excess / step,
    lower,
  )
}

pub proof fn tiered_risk_is_close(odds: Odds, amount: Int) {
  require odds.is_valid(), odds.overruns.size <= million * million, amount >= odds.usual
  claim tiered_risk(hazards_of(odds), amount - odds.usual)
    <= odds.true_risk(amount - odds.slack()) + 1

  hazards.hazards_are_sound(odds)
  prove odds.possible().sum() <= odds.overruns.sum()
  tier_is_close(odds, odds.overruns.size, odds.overruns.sum(), amount)
}

// The first hazard that's at least as large as a huge overrun is at a cut.
pub proof fn tiered_risk_is_closer(odds: Odds, huge: Int, amount: Int) {
  require odds.is_valid(), odds.overruns.size <= million * million
  require odds.is_huge(huge), odds.usual <= amount < odds.usual + huge
  claim tiered_risk(hazards_of(odds), amount - odds.usual)
    <= odds.true_risk(amount - odds.slack_for(odds.total_below(huge))) + 1

  all = hazards_of(odds)
  cut = all.find_where(hazard => hazard.0 >= huge) else all.size
  hazards.smaller_come_first(odds, huge, cut)
  tier_is_close(odds, cut, odds.total_below(huge), amount)
}

pub proof fn tiered_risk_falls(hazards: [Hazard], lower: Int, higher: Int) {
  require are_hazards(hazards), 0 <= lower <= higher
  claim 0 <= tiered_risk(hazards, higher) <= tiered_risk(hazards, lower) <= million

  some_tier_gives_the_risk(hazards, lower)
  some_tier_gives_the_risk(hazards, higher)
  tier_falls(hazards, best_cut(hazards, higher), higher, higher)
  tier_falls(hazards, best_cut(hazards, lower), lower, higher)
  no_tier_is_lower(hazards, best_cut(hazards, lower), higher)
}

proof fn tier_falls(hazards: [Hazard], cut: Int, lower: Int, higher: Int) {
  require are_hazards(hazards), 0 <= cut <= hazards.size, 0 <= lower <= higher
  claim 0 <= tier_risk(hazards, cut, higher) <= tier_risk(hazards, cut, lower) <= million

  small = below(hazards, cut)
  tier_is_sound(hazards, cut)
  tail.table_falls(
    steps_of(small),
    small.map(hazard => hazard.1),
    beyond_of(hazards, cut),
    lower / step_of(small),
    higher / step_of(small),
  )
}
