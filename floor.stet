// A quick lower bound on a plan's stated risks, which rules the plan out without making a forecast.
// It may be too low, so it's never shown to a user.

must only panic explicitly

import ./bisect { first_passing }
import ./chance { Millionths, million }
import ./floor_table { FloorTable, Stride }
import ./forecast { rounded_amount, stated_risk }
import ./hazards { Hazard, hazards_of, highest_bill, is_of_a_plan }
import ./odds { Odds }
import ./plan { Plan }
import ./tiers { cuts_of, find_cuts, tier_at, tier_of }
import ./unit { Unit, round_to }

pub type Floor {
  pub readonly odds: ProofOnly<Odds>,
  usual: Int,
  highest_bill: Int,
  // There's one for each tier.
  tables: List<FloorTable>,
} where usual <= highest_bill
  claim is_of_a_plan(@odds) and @usual == @odds.usual and @highest_bill == @odds.highest_bill()
  claim are_below_the_tiers(hazards_of(@odds), @tables)

pub fn Floor.new(odds: ProofOnly<Odds>, plan: Plan, ascending: [Hazard], stride: Stride) -> Floor {
  proved require odds.is_valid(), odds.usual == plan.usual_cost, odds.overruns == plan.overruns
  proved require ascending == hazards_of(odds)
  claim result.odds == odds

  proof hazards.hazards_are_sound(odds)
  proof forecast.highest_bill_is_a_cost(plan, odds)
  Floor {
    odds,
    usual: plan.usual_cost,
    highest_bill: highest_bill(plan.usual_cost, ascending),
    tables: find_cuts(ascending).map(cut => FloorTable(tier_of(ascending, cut), stride)),
  }
}

// The plan's stated risk at this amount is at least this much.
pub fn Floor.least_risk(self, amount: Int) -> Millionths {
  claim result <= stated_risk(@odds, amount)

  if amount < @usual { return million }
  if amount >= @highest_bill { return 0 }
  excess = i128(amount) - @usual
  floors = @tables.map(table => table.floor(excess))
  proof forecast.stated_risk_is_never_low(@odds, amount)
  proof @odds.true_risk_at_the_ends(amount)
  proof one_table_is_below(hazards_of(@odds), @tables, excess)

  // A higher bill can occur, even if rounding down has lost sight of it.
  max(floors.min() else million, 1)
}

// The plan's figure is at least this much.
pub fn Floor.least_figure(self, accepted: Millionths, unit: Unit) -> Int {
  claim result <= rounded_amount(@odds, accepted, unit)

  unrounded = first_passing(@usual, @highest_bill, amount => @least_risk(amount) <= accepted)
  proof forecast.figure_is_no_lower(@odds, accepted, unit, unrounded)
  round_to(unit, unrounded, may_go_down: accepted == million)
}

spec fn are_below_the_tiers(hazards: [Hazard], tables: [FloorTable]) -> Bool {
  cuts = cuts_of(hazards)
  tables.size == cuts.size
    and every at, table in tables { table.is_below(tier_at(hazards, cuts[at])) }
}

proof fn one_table_is_below(hazards: [Hazard], tables: [FloorTable], excess: Int) {
  require are_below_the_tiers(hazards, tables), excess >= 0
  claim any table in tables { table.floor_at(excess) <= tiers.tiered_risk(hazards, excess) }

  tiers.some_tier_gives_the_risk(hazards, excess)
  cut = tiers.best_cut(hazards, excess)
  at = cuts_of(hazards).find_where(other => other == cut) else 0
  floor_table.floor_is_below_the_tier(tier_at(hazards, cut), tables[at], excess)
}
