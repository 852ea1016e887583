// A plan's overruns with their chances, smallest first. Its stated risks are worked out from these.

must only panic explicitly

import ./chance { are_chances, million }
import ./largest { in_order }
import ./odds { Odds, odds_of, odds_of_plan }
import ./plan { Estimate, Plan }

part proofs/hazards

// An overrun and its chance. One that has no chance counts as 0.
pub type Hazard = (Int, Int)

pub fn ascending(plan: Plan, chances: [Int]) -> List<Hazard> {
  proved require are_chances(chances.size, chances)
  proved require every element in plan.elements { 0 <= element < chances.size }
  claim result == hazards_of(odds_of_plan(plan, chances))

  spec exact = odds_of_plan(plan, chances)
  var found: List<Hazard> = List.filled_by(plan.elements.size, at => {
    chance = chances[plan.elements[at]]
    (if chance > 0 { plan.overruns[at] } else { 0 }, chance)
  })

  prove found == as_given(exact)
  found.sort()
  found
}

pub spec fn hazards_of(odds: Odds) -> [Hazard] { in_order(as_given(odds)) }

// The hazards in the plan's order.
spec fn as_given(odds: Odds) -> [Hazard] {
  range_list(0, odds.overruns.size).map(at => (odds.possible()[at], odds.chances.get(at) else 0))
}

pub spec fn are_hazards(hazards: [Hazard]) -> Bool {
  every hazard in hazards { is_hazard(hazard) }
}

spec fn is_hazard(hazard: Hazard) -> Bool {
  (overrun, chance) = hazard
  overrun >= 0 and 0 <= chance <= million and (overrun == 0 or chance > 0)
}

pub spec fn total_of(hazards: [Hazard]) -> Int { hazards.sum(hazard => hazard.0) }

pub spec fn scaled(hazards: [Hazard], factor: Int) -> [Hazard] {
  hazards.map(hazard => (factor * hazard.0, hazard.1))
}

// The odds of a plan that has these hazards, in this order.
pub spec fn odds_with(usual: Int, hazards: [Hazard]) -> Odds {
  Odds {
    usual,
    overruns: hazards.map(hazard => hazard.0),
    chances: hazards.map(hazard => hazard.1),
  }
}
