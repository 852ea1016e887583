// A plan's overruns with their chances, smallest first. Its stated risks are worked out from these.

must only panic explicitly

import ./chance { Millionths, are_chances, million }
import ./largest { in_order }
import ./odds { Odds, odds_of, odds_of_plan }
import ./plan { Estimate, Overrun, Plan }

part proofs/hazards

// An overrun and its chance. One that has no chance counts as 0.
pub data Hazard { overrun: Overrun, chance: Millionths } where overrun == 0 or chance > 0

Hazard is Ordered

pub fn ascending(plan: Plan, chances: [Int]) -> List<Hazard> {
  proved require are_chances(chances.size, chances)
  proved require every element in plan.elements { 0 <= element < chances.size }
  claim result == hazards_of(odds_of_plan(plan, chances))

  spec exact = odds_of_plan(plan, chances)
  var found: List<Hazard> = List.filled_by(plan.elements.size, at => {
    chance = chances[plan.elements[at]]
    Hazard { overrun: if chance > 0 { plan.overruns[at] } else { 0 }, chance }
  })

  prove found == as_given(exact)
  found.sort()
  found
}

// The highest bill that can occur, which leaves out the overruns that have no chance.
pub fn highest_bill(usual_cost: Int, hazards: [Hazard]) -> Int {
  proved require usual_cost + total_of(hazards) <= Int.max_value()
  claim result == usual_cost + total_of(hazards)

  Int(usual_cost + hazards.sum(hazard => i128(hazard.overrun)))
}

pub spec fn hazards_of(odds: Odds) -> [Hazard] { in_order(as_given(odds)) }

// The hazards in the plan's order.
spec fn as_given(odds: Odds) -> [Hazard] {
  range_list(0, odds.overruns.size)
    .map(at => hazard_of(odds.overruns[at], odds.chances.get(at) else 0))
}

// A proof's numbers have no limit, and this needs a value for all of them. The limits change
// nothing in a plan's odds.
spec fn hazard_of(overrun: Int, chance: Int) -> Hazard {
  Hazard {
    overrun: if chance > 0 { overrun.clamp(0, Int.max_value()) } else { 0 },
    chance: chance.clamp(0, million),
  }
}

// These odds could be a plan's, so its hazards can stand for them.
pub spec fn is_of_a_plan(odds: Odds) -> Bool {
  odds.is_valid() and every overrun in odds.overruns { overrun <= Int.max_value() }
}

pub spec fn total_of(hazards: [Hazard]) -> Int { hazards.sum(hazard => hazard.overrun) }

// The larger hazards are the same ones, with each overrun multiplied by the factor.
pub spec fn are_scaled(larger: [Hazard], hazards: [Hazard], factor: Int) -> Bool {
  larger.size == hazards.size and every at, hazard in hazards {
    larger[at].overrun == factor * hazard.overrun and larger[at].chance == hazard.chance
  }
}

// The odds of a plan that has these hazards, in this order.
pub spec fn odds_with(usual: Int, hazards: [Hazard]) -> Odds {
  Odds {
    usual,
    overruns: hazards.map(hazard => hazard.overrun),
    chances: hazards.map(hazard => hazard.chance),
  }
}
