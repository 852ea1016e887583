// The chance that some independent overruns add up to more than each number of steps.
//
// The table starts with no overrun, and takes them in one at a time. The total is then above a
// number if the new overrun happens and the others are above what's left, or if it doesn't and they
// are above all of it. Every division rounds up, so a chance is never too low and never sinks to 0.

must only panic explicitly

import ./chance { Millionths, are_chances, million }
import ./hazards { Hazard, total_of }
import ./odds { Odds }

part proofs/tail

// The table counts in fine units, of which this many make a millionth. Each overrun adds less than
// one of them in rounding, so even the largest plan's errors stay within a millionth.
pub const fine = million * million
const certain = million * fine

pub type Fine = Int where 0 <= it <= certain

// How far an amount is above the usual cost. This may not fit in an Int, if that cost is negative.
pub type Excess = i128 where 0 <= it < 1 << 64

pub type Step = Int where it >= 1

// What one table is made from. The hazards' overruns are counted in whole steps. There may also be
// overruns that count as above any number, and `beyond` is the chance of one of those.
pub data Tier { step: Step, hazards: List<Hazard>, beyond: Fine }

// The same for proofs. Their lists may be longer than code's, so they can't build a Tier.
pub spec data SpecTier { step: Int, hazards: List<Hazard>, beyond: Fine } where step >= 1

pub spec fn Tier.as_spec(self) -> SpecTier {
  SpecTier { step: @step, hazards: @hazards, beyond: @beyond }
}

// Returns the risk of each number of steps, from 0 up to but not including the overruns' total.
pub fn risks_of(tier: Tier) -> List<Millionths> {
  spec exact = tier.as_spec()

  claim result.size == total_of(tier.hazards)
  claim every at, risk in result { risk == exact.risk(at) }

  var table = List<Fine>()
  for done, hazard in tier.hazards {
    // The table is for the overruns so far, and ends where their risk is `beyond`.
    invariant table.size == total_of(tier.hazards[..done])
      and every at, risk in table { risk == exact.fine_risk(done, at) }

    spec before = table
    if hazard.overrun > 0 { take_in(edit table, hazard, tier.beyond) }
    proof one_more_overrun(exact, done, before, table)
  }

  table.map(risk => risk.ceil_div(fine))
}

fn take_in(edit table: List<Fine>, hazard: Hazard, beyond: Fine) {
  proved require hazard.overrun > 0
  claim is_taken_in(old table, hazard, beyond, table)

  table.grow_by(hazard.overrun, beyond)

  // Going down leaves the lower entries as they were until they've been read.
  for at in reverse 0..table.size {
    if_late = if at < hazard.overrun { certain } else { table[at - hazard.overrun] }
    table[at] = blend(hazard.chance, if_late, table[at])
  }
}

// The chance that at least one of these overruns happens.
pub fn risk_of_any(hazards: [Hazard]) -> Fine {
  claim result == any_late(hazards.map(hazard => hazard.chance))

  var risk: Fine = 0
  for hazard in hazards { risk = blend(hazard.chance, certain, risk) }

  risk
}

// The average of two risks, weighted by the chance of the first and rounded up. The gap between
// them is multiplied in two parts, since the whole product wouldn't fit in an Int.
fn blend(chance: Millionths, if_late: Fine, if_not: Fine) -> Fine {
  claim result == blended(chance, if_late, if_not)

  gap = if_late - if_not
  if_not + chance * (gap / million) + (chance * (gap % million)).ceil_div(million)
}

// The risk that the table gives for a total above `at` steps.
pub spec fn SpecTier.risk(self, at: Int) -> Int { @fine_risk(@hazards.size, at).ceil_div(fine) }

// The same in fine units, once the first `count` overruns have been taken in.
pub spec fn SpecTier.fine_risk(self, count: Int, at: Int) -> Int {
  decreases count

  hazard = @hazards.get(count - 1) else return if at < 0 { certain } else { @beyond }
  blended(hazard.chance, @fine_risk(count - 1, at - hazard.overrun), @fine_risk(count - 1, at))
}

pub spec fn any_late(chances: [Int]) -> Int {
  claim if are_chances(chances.size, chances) { 0 <= result <= certain }

  chance = chances.last() else return 0
  blended(chance, certain, any_late(chances[..chances.size - 1]))
}

pub spec fn blended(chance: Int, if_late: Int, if_not: Int) -> Int {
  opaque

  (chance * if_late + (million - chance) * if_not).ceil_div(million)
}
