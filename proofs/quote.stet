// The terms and lemmas behind the choice by risk.

part of quote

// The quote is from this call, and is better than the candidate, or as good and no later.
spec fn Quote.is_ahead_of(
  self,
  call: Int,
  candidate: Candidate,
  estimates: [Estimate],
  chances: [Int],
  accepted: Int,
  unit: Int,
) -> Bool {
  rival = odds_of(estimates, chances, candidate.plan.elements)
  if call <= candidate.call {
    not @loses_to_rounded(rival, accepted, unit)
  } else {
    @beats_rounded(rival, accepted, unit)
  }
}

proof fn the_best_kept_is_the_first_best(
  estimates: [Estimate],
  returned: Candidates,
  chances: [Int],
  accepted: Int,
  unit: Int,
  best: Quote,
  call: Int,
) {
  require are_chances(estimates.size, chances), accepted >= 0
  require returned.answers.get(call) == best.plan.elements
  require every candidate in returned.kept {
    best.is_ahead_of(call, candidate, estimates, chances, accepted, unit)
  }

  claim best.is_first_best_of(estimates, chances, accepted, unit, returned.answers)

  prove every at, answer in returned.answers {
    rival = odds_of(estimates, chances, answer)
    not best.loses_to_rounded(rival, accepted, unit)
      and (at >= call or best.beats_rounded(rival, accepted, unit))
  } by {
    if returned.kept.first_where(candidate => {
      candidate.call <= at and is_permutation(candidate.plan.elements, answer)
    }) is some(kept) {
      order_changes_no_promise(estimates, chances, kept.plan.elements, answer, accepted, unit)
    }
  }
}

proof fn order_changes_no_promise(
  estimates: [Estimate],
  chances: [Int],
  a: [Int],
  b: [Int],
  accepted: Int,
  unit: Int,
) {
  require are_chances(estimates.size, chances), accepted >= 0, is_permutation(a, b)

  spec one = odds_of(estimates, chances, a)
  spec other = odds_of(estimates, chances, b)
  spec figure = rounded_amount(one, accepted, unit)
  claim rounded_amount(other, accepted, unit) == figure
  claim stated_risk(other, figure) == stated_risk(one, figure)

  hazards.order_keeps_the_hazards(estimates, chances, a, b)
  forecast.alike_plans_promise_alike(one, other, accepted, unit)
}
