// A plan's tables of risks: one for all of its overruns, and one for those below each huge overrun.
//
// A table rounds each overrun up to a whole number of steps, and the steps grow with their total.
// So one huge overrun would blur all the rest. A tier cuts the hazards off before it, and counts
// each one past the cut as breaking any amount. That's never too low, and for an amount that the
// huge overrun would break alone, it's right. The stated risk is the lowest that any tier gives.

must only panic explicitly

import ./chance { Millionths, million }
import ./divisor { common_divisor }
import ./hazards { Hazard, are_scaled, hazards_of, is_of_a_plan, odds_with, total_of, total_scales }
import ./odds { Odds }
import ./tail { Excess, SpecTier, Step, Tier, any_late, fine, is_rounded_up }

part proofs/tiers

// Overruns that total more than this many of their common divisor are each rounded up to a whole
// number of larger steps, which keeps a table of risks to about this size.
const most_steps = 100_000

// An overrun is huge if it's over this many times the total of the smaller ones.
const huge_ratio = 10

// A tier's stated risks, which are never too low.
pub data Table {
  step: Step,
  // The risk of the usual cost, of one step more, of two, and so on.
  risks: List<Millionths>,
  // The risk of any amount past those, which only an overrun past the cut can break.
  beyond: Millionths,
}

pub fn tables_of(hazards: [Hazard]) -> List<Table> {
  proved require total_of(hazards) < 1 << 64
  claim are_tables_of(hazards, result)

  find_cuts(hazards).map(cut => table_of(tier_of(hazards, cut)))
}

// The position of each huge overrun, and then the end. The hazards are in ascending order.
pub fn find_cuts(hazards: [Hazard]) -> List<Size> {
  claim result == cuts_of(hazards)

  var cuts = List<Size>(), total: i128 = 0
  for at, hazard in hazards {
    invariant total == total_of(hazards[..at]) and 0 <= total <= at * Int.max_value()
    invariant cuts == range_list(0, at).filter(cut => is_cut(hazards, cut))

    if hazard.overrun > huge_ratio * total { cuts.push(at) }
    total += hazard.overrun
  }

  cuts.push(hazards.size)
  cuts
}

fn table_of(tier: Tier) -> Table {
  claim result.is_for(tier.as_spec())

  Table { step: tier.step, risks: tail.risks_of(tier), beyond: tier.beyond.ceil_div(fine) }
}

pub fn tier_of(hazards: [Hazard], cut: Size) -> Tier {
  proved require total_of(hazards) < 1 << 64, cut <= hazards.size
  claim result.as_spec() == tier_at(hazards, cut)

  small = hazards[..cut]
  step = find_step(small)
  prove small == below(hazards, cut)
  Tier {
    step,
    hazards: small.map(hazard => Hazard { ..hazard, overrun: hazard.overrun.ceil_div(step) }),
    beyond: tail.risk_of_any(hazards[cut..]),
  }
}

// The step is a multiple of the overruns' common divisor, so a plan gets the same table whatever
// unit it's counted in.
fn find_step(hazards: [Hazard]) -> Step {
  proved require total_of(hazards) < 1 << 64
  claim result == step_of(hazards)

  total = hazards.sum(hazard => i128(hazard.overrun))
  grain = max(divisor.find(hazards.map(hazard => hazard.overrun)), 1)
  Int((max(total - 1, 0) / (most_steps * i128(grain)) + 1) * grain)
}

pub fn lowest_risk(tables: [Table], excess: Excess) -> Millionths {
  claim result == lowest_in(tables, excess)

  tables.map(table => table.risk(excess)).min() else million
}

fn Table.risk(self, excess: Excess) -> Millionths {
  claim result == @risk_at(excess)

  at = excess / @step
  if at < @risks.size { @risks[Int(at)] } else { @beyond }
}

pub spec fn lowest_in(tables: [Table], excess: Int) -> Int {
  lowest_of(tables.map(table => table.risk_at(excess)))
}

spec fn Table.risk_at(self, excess: Int) -> Int { @risks.get(excess / @step) else @beyond }

pub spec fn are_tables_of(hazards: [Hazard], tables: [Table]) -> Bool {
  opaque

  cuts = cuts_of(hazards)
  tables.size == cuts.size
    and every at, table in tables { table.is_for(tier_at(hazards, cuts[at])) }
}

spec fn Table.is_for(self, tier: SpecTier) -> Bool {
  @step == tier.step
    and @beyond == tier.beyond.ceil_div(fine)
    and @risks.size == total_of(tier.hazards)
    and every at, risk in @risks { risk == tier.risk(at) }
}

// The lowest risk that any tier gives for an amount that's this far above the usual cost.
pub spec fn tiered_risk(hazards: [Hazard], excess: Int) -> Int {
  opaque

  lowest_of(cuts_of(hazards).map(cut => tier_risk(hazards, cut, excess)))
}

// This can't call `min`, which only takes lists that code can hold.
spec fn lowest_of(risks: [Int]) -> Int {
  opaque

  claim every risk in risks { result <= risk }
  claim if risks.size > 0 { risks.has(result) } else { result == million }

  last = risks.last() else return million
  if risks.size == 1 { last } else { min(lowest_of(risks[..risks.size - 1]), last) }
}

pub spec fn cuts_of(hazards: [Hazard]) -> [Int] {
  range_list(0, hazards.size + 1).filter(cut => is_cut(hazards, cut))
}

spec fn is_cut(hazards: [Hazard], cut: Int) -> Bool {
  cut == hazards.size
    or (0 <= cut < hazards.size and hazards[cut].overrun > huge_ratio * total_of(hazards[..cut]))
}

spec fn tier_risk(hazards: [Hazard], cut: Int, excess: Int) -> Int {
  opaque

  tier = tier_at(hazards, cut)
  tier.risk(excess / tier.step)
}

pub spec fn tier_at(hazards: [Hazard], cut: Int) -> SpecTier {
  small = below(hazards, cut)
  SpecTier {
    step: step_of(small),
    hazards: in_steps(small),
    beyond: any_late(hazards[small.size..].map(hazard => hazard.chance)),
  }
}

spec fn below(hazards: [Hazard], cut: Int) -> [Hazard] { hazards[..cut.clamp(0, hazards.size)] }

spec fn step_of(hazards: [Hazard]) -> Int {
  opaque

  claim result >= 1

  (max(total_of(hazards) - 1, 0) / (most_steps * grain_of(hazards)) + 1) * grain_of(hazards)
}

spec fn grain_of(hazards: [Hazard]) -> Int {
  max(common_divisor(hazards.map(hazard => hazard.overrun)), 1)
}

spec fn in_steps(hazards: [Hazard]) -> [Hazard] {
  hazards.map(hazard => Hazard { ..hazard, overrun: hazard.overrun.ceil_div(step_of(hazards)) })
}
