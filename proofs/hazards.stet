// The lemmas that let a plan's hazards stand for it, in any order.

part of hazards

pub proof fn hazards_are_sound(odds: Odds) {
  require is_of_a_plan(odds)
  claim hazards_of(odds).size == odds.overruns.size
  claim odds.usual + total_of(hazards_of(odds)) == odds.highest_bill()

  permutation_sum(hazards_of(odds), as_given(odds), hazard => hazard.overrun)
}

pub proof fn smaller_come_first(odds: Odds, overrun: Int, cut: Int) {
  spec all = hazards_of(odds)

  require is_of_a_plan(odds),
    cut == (all.find_where(hazard => hazard.overrun >= overrun) else all.size)

  claim total_of(all[..cut]) <= odds.total_below(overrun)
  claim every hazard in all[cut..] { hazard.overrun >= overrun }

  prove total_of(all[..cut]) == all[..cut].sum(hazard => if_below(hazard.overrun, overrun))
  prove total_of(all[..cut]) <= all.sum(hazard => if_below(hazard.overrun, overrun))
  permutation_sum(all, as_given(odds), hazard => if_below(hazard.overrun, overrun))
  possible_is_no_more(odds, overrun, all.size)
}

spec fn if_below(overrun: Int, limit: Int) -> Int {
  if overrun < limit { overrun } else { 0 }
}

proof fn possible_is_no_more(odds: Odds, limit: Int, count: Int) {
  require is_of_a_plan(odds), 0 <= count <= odds.overruns.size
  claim as_given(odds)[..count].sum(hazard => if_below(hazard.overrun, limit))
    <= odds.overruns[..count].sum(other => if other < limit { other } else { 0 })

  if count > 0 { possible_is_no_more(odds, limit, count - 1) }
}

pub proof fn any_order_has_the_same_risk(odds: Odds, hazards: [Hazard], amount: Int) {
  require is_of_a_plan(odds), is_permutation(hazards, hazards_of(odds))
  claim odds_with(odds.usual, hazards).true_risk(amount) == odds.true_risk(amount)

  weights_agree(odds, as_given(odds), hazards.size, amount)
  weights_agree(odds_with(odds.usual, hazards), hazards, hazards.size, amount)
  order_keeps_the_weight(hazards, as_given(odds), amount - odds.usual)
}

// `Odds.weight_above` for a list of hazards, and an amount that's this far above the usual cost.
spec fn weight_above(hazards: [Hazard], excess: Int) -> Int {
  decreases hazards.size

  if hazards.size == 0 {
    return if excess < 0 { 1 } else { 0 }
  }

  Hazard { overrun, chance } = hazards[hazards.size - 1]
  earlier = hazards[..hazards.size - 1]
  mixed(chance, weight_above(earlier, excess - overrun), weight_above(earlier, excess))
}

spec fn mixed(chance: Int, if_late: Int, if_not: Int) -> Int {
  opaque

  chance * if_late + (million - chance) * if_not
}

proof fn weights_agree(odds: Odds, hazards: [Hazard], count: Int, amount: Int) {
  require 0 <= count <= hazards.size
  require odds.overruns.size == hazards.size, odds.chances.size == hazards.size
  require every at, hazard in hazards {
    hazard.chance == odds.chances[at]
      and (hazard.chance == 0 or hazard.overrun == odds.overruns[at])
  }

  claim odds.weight_above(count, amount) == weight_above(hazards[..count], amount - odds.usual)

  if count > 0 {
    weights_agree(odds, hazards, count - 1, amount)
    weights_agree(odds, hazards, count - 1, amount - odds.overruns[count - 1])
  }
}

// Any one of the hazards can be taken last.
proof fn any_can_be_last(hazards: [Hazard], at: Int, excess: Int) {
  require 0 <= at < hazards.size

  spec others = hazards.without(at)
  claim weight_above(hazards, excess) == mixed(
    hazards[at].chance,
    weight_above(others, excess - hazards[at].overrun),
    weight_above(others, excess),
  )

  decreases hazards.size

  earlier = hazards[..hazards.size - 1]
  if at < hazards.size - 1 {
    (moved, last) = (hazards[at], hazards[hazards.size - 1])
    rest = earlier.without(at)
    any_can_be_last(earlier, at, excess)
    any_can_be_last(earlier, at, excess - last.overrun)
    mixing_commutes(
      moved.chance,
      last.chance,
      weight_above(rest, excess - last.overrun - moved.overrun),
      weight_above(rest, excess - moved.overrun),
      weight_above(rest, excess - last.overrun),
      weight_above(rest, excess),
    )
  }
}

proof fn mixing_commutes(a: Int, b: Int, both: Int, only_a: Int, only_b: Int, neither: Int) {
  claim mixed(a, mixed(b, both, only_a), mixed(b, only_b, neither))
    == mixed(b, mixed(a, both, only_b), mixed(a, only_a, neither))
}

proof fn order_keeps_the_weight(a: [Hazard], b: [Hazard], excess: Int) {
  require is_permutation(a, b)
  claim weight_above(a, excess) == weight_above(b, excess)
  decreases a.size

  if a.last() is some(last) {
    at = b.find_where(hazard => hazard == last) else 0
    any_can_be_last(b, at, excess)
    order_keeps_the_weight(a[..a.size - 1], b.without(at), excess)
    order_keeps_the_weight(a[..a.size - 1], b.without(at), excess - last.overrun)
  }
}

pub proof fn total_scales(larger: [Hazard], hazards: [Hazard], factor: Int) {
  require are_scaled(larger, hazards, factor)
  claim total_of(larger) == factor * total_of(hazards)

  if hazards.size > 0 {
    total_scales(larger[..larger.size - 1], hazards[..hazards.size - 1], factor)
  }
}

pub proof fn hazards_scale(odds: Odds, factor: Int) {
  require is_of_a_plan(odds), is_of_a_plan(odds.times(factor)), factor >= 1
  claim are_scaled(hazards_of(odds.times(factor)), hazards_of(odds), factor)

  (all, larger) = (hazards_of(odds), odds.times(factor))
  prove are_scaled(as_given(larger), as_given(odds), factor)
  permutation_all(all, as_given(odds), hazard => factor * hazard.overrun <= Int.max_value())
  scaled = all.map(hazard => times(hazard, factor))
  prove are_scaled(scaled, all, factor)
  prove as_given(larger) == as_given(odds).map(hazard => times(hazard, factor))
  permutation_map(all, as_given(odds), hazard => times(hazard, factor))
  permutation_sorted(hazards_of(larger), scaled, (a, b) => a < b)
}

spec fn times(hazard: Hazard, factor: Int) -> Hazard {
  hazard_of(factor * hazard.overrun, hazard.chance)
}

pub proof fn order_keeps_the_hazards(estimates: [Estimate], chances: [Int], a: [Int], b: [Int]) {
  require is_permutation(a, b)

  spec one = odds_of(estimates, chances, a)
  spec other = odds_of(estimates, chances, b)
  claim hazards_of(one) == hazards_of(other)

  prove as_given(one) == a.map(element => hazard_at(estimates, chances, element))
  prove as_given(other) == b.map(element => hazard_at(estimates, chances, element))
  permutation_map(a, b, element => hazard_at(estimates, chances, element))
  permutation_sorted(hazards_of(one), hazards_of(other), (x, y) => x < y)
}

spec fn hazard_at(estimates: [Estimate], chances: [Int], element: Int) -> Hazard {
  hazard_of(estimates.get(element)?.overrun else 0, chances.get(element) else 0)
}
