// The lemmas that tie the table to its recurrence, and that to the exact chances.

part of tail

// The table's entry, or what it would be if the table went on in both directions.
spec fn entry(table: [Fine], beyond: Int, at: Int) -> Int {
  if at < 0 { certain } else if at < table.size { table[at] } else { beyond }
}

spec fn is_taken_in(before: [Fine], hazard: Hazard, beyond: Int, after: [Fine]) -> Bool {
  after.size == before.size + hazard.overrun and every at in 0..after.size {
    after[at] == blended(
      hazard.chance,
      entry(before, beyond, at - hazard.overrun),
      entry(before, beyond, at),
    )
  }
}

pub proof fn fine_risk_at_the_ends(tier: SpecTier, count: Int, at: Int) {
  require 0 <= count <= tier.hazards.size
  claim tier.beyond <= tier.fine_risk(count, at) <= certain
  claim if at < 0 { tier.fine_risk(count, at) == certain }
  claim if at >= total_of(tier.hazards[..count]) { tier.fine_risk(count, at) == tier.beyond }

  if count > 0 {
    left = at - tier.hazards[count - 1].overrun
    fine_risk_at_the_ends(tier, count - 1, left)
    fine_risk_at_the_ends(tier, count - 1, at)
  }
}

proof fn entry_is_fine_risk(tier: SpecTier, done: Int, table: [Fine], at: Int) {
  require 0 <= done <= tier.hazards.size, table.size == total_of(tier.hazards[..done])
  require every i, risk in table { risk == tier.fine_risk(done, i) }
  claim entry(table, tier.beyond, at) == tier.fine_risk(done, at)

  fine_risk_at_the_ends(tier, done, at)
}

proof fn one_more_overrun(tier: SpecTier, done: Int, before: [Fine], after: [Fine]) {
  require 0 <= done < tier.hazards.size, before.size == total_of(tier.hazards[..done])
  require every at, risk in before { risk == tier.fine_risk(done, at) }
  require if tier.hazards[done].overrun > 0 {
    is_taken_in(before, tier.hazards[done], tier.beyond, after)
  } else {
    after == before
  }

  claim every at in 0..after.size { after[at] == tier.fine_risk(done + 1, at) } by {
    entry_is_fine_risk(tier, done, before, at - tier.hazards[done].overrun)
    entry_is_fine_risk(tier, done, before, at)
  }
}

// The tier has the last of the overruns, each rounded up to a whole number of steps by at most
// `loss`. Those before them count as above any number.
pub spec fn is_rounded_up(odds: Odds, tier: SpecTier, loss: Int) -> Bool {
  endless = odds.overruns.size - tier.hazards.size
  odds.is_valid()
    and loss >= 0
    and endless >= 0
    and tier.beyond == any_late(odds.chances[..endless])
    and every at, hazard in tier.hazards {
      hazard.chance == odds.chances[endless + at]
        and odds.overruns[endless + at]
          <= hazard.overrun * tier.step
          <= odds.overruns[endless + at] + loss
    }
}

pub proof fn table_is_never_low(odds: Odds, tier: SpecTier, loss: Int, at: Int, amount: Int) {
  require is_rounded_up(odds, tier, loss), odds.usual + at * tier.step <= amount
  claim odds.true_risk(amount) <= tier.risk(at)

  fine_risk_is_never_low(odds, tier, loss, tier.hazards.size, at, amount)
  rounding_keeps_above(
    odds.weight_above(odds.overruns.size, amount),
    million.power(odds.overruns.size),
    tier.fine_risk(tier.hazards.size, at),
  )
}

proof fn rounding_keeps_above(weight: Int, whole: Int, risk: Int) {
  require whole >= 1, weight * certain <= risk * whole
  claim (million * weight).ceil_div(whole) <= risk.ceil_div(fine)

  mul_monotonic(risk, risk.ceil_div(fine) * fine, whole)
}

proof fn any_late_is_never_low(odds: Odds, count: Int, amount: Int) {
  require odds.is_valid(), 0 <= count <= odds.overruns.size, odds.usual <= amount
  claim odds.weight_above(count, amount) * certain
    <= any_late(odds.chances[..count]) * million.power(count)

  if count > 0 {
    last = count - 1
    left = amount - odds.overruns[last]
    any_late_is_never_low(odds, last, amount)
    odds.weight_at_the_ends(last, left)
    blend_keeps_above(
      odds.chances[last],
      million.power(last),
      odds.weight_above(last, left),
      odds.weight_above(last, amount),
      certain,
      any_late(odds.chances[..last]),
    )
  }
}

proof fn fine_risk_is_never_low(
  odds: Odds,
  tier: SpecTier,
  loss: Int,
  count: Int,
  at: Int,
  amount: Int,
) {
  spec taken = odds.overruns.size - tier.hazards.size + count

  require is_rounded_up(odds, tier, loss), 0 <= count <= tier.hazards.size
  require odds.usual + at * tier.step <= amount

  claim odds.weight_above(taken, amount) * certain
    <= tier.fine_risk(count, at) * million.power(taken)

  if count > 0 {
    (last, element) = (count - 1, taken - 1)
    (fewer, left) = (at - tier.hazards[last].overrun, amount - odds.overruns[element])
    fine_risk_is_never_low(odds, tier, loss, last, at, amount)
    fine_risk_is_never_low(odds, tier, loss, last, fewer, left)
    blend_keeps_above(
      odds.chances[element],
      million.power(element),
      odds.weight_above(element, left),
      odds.weight_above(element, amount),
      tier.fine_risk(last, fewer),
      tier.fine_risk(last, at),
    )
  } else if at >= 0 {
    any_late_is_never_low(odds, taken, amount)
  } else {
    odds.weight_at_the_ends(taken, amount)
  }
}

proof fn blend_keeps_above(
  chance: Int,
  whole: Int,
  late_weight: Int,
  other_weight: Int,
  if_late: Int,
  if_not: Int,
) {
  require 0 <= chance <= million, whole >= 1, other_weight * certain <= if_not * whole
  require late_weight * certain <= if_late * whole
  claim (chance * late_weight + (million - chance) * other_weight) * certain
    <= blended(chance, if_late, if_not) * (million * whole)

  mul_monotonic(late_weight * certain, if_late * whole, chance)
  mul_monotonic(
    chance * if_late + (million - chance) * if_not,
    million * blended(chance, if_late, if_not),
    whole,
  )
}

// The amount is lower than the entry's by all that rounding can have added to the overruns, and
// each overrun that counts as above any number would break it alone.
pub proof fn table_is_close(odds: Odds, tier: SpecTier, loss: Int, at: Int, amount: Int) {
  require is_rounded_up(odds, tier, loss), odds.overruns.size <= million * million
  require amount + tier.hazards.size * loss < odds.usual + (at + 1) * tier.step
  require each_breaks(odds, odds.overruns.size - tier.hazards.size, amount)
  claim tier.risk(at) <= odds.true_risk(amount) + 1

  fine_risk_is_close(odds, tier, loss, tier.hazards.size, at, amount)
  rounding_keeps_close(
    odds.weight_above(odds.overruns.size, amount),
    million.power(odds.overruns.size),
    tier.fine_risk(tier.hazards.size, at),
    odds.overruns.size,
  )
}

spec fn each_breaks(odds: Odds, count: Int, amount: Int) -> Bool {
  every at in 0..count { odds.usual + (odds.overruns.get(at) else 0) > amount }
}

proof fn rounding_keeps_close(weight: Int, whole: Int, risk: Int, error: Int) {
  require whole >= 1, (risk - error) * whole <= weight * certain, error <= fine
  claim risk.ceil_div(fine) <= (million * weight).ceil_div(whole) + 1

  exact = (million * weight).ceil_div(whole)
  prove (risk - error) * whole <= exact * fine * whole
}

proof fn any_late_is_close(odds: Odds, count: Int, amount: Int) {
  require odds.is_valid(), 0 <= count <= odds.overruns.size, each_breaks(odds, count, amount)
  claim (any_late(odds.chances[..count]) - count) * million.power(count)
    <= odds.weight_above(count, amount) * certain

  if count > 0 {
    last = count - 1
    left = amount - odds.overruns[last]
    any_late_is_close(odds, last, amount)
    odds.weight_at_the_ends(last, left)
    blend_keeps_close(
      odds.chances[last],
      million.power(last),
      odds.weight_above(last, left),
      odds.weight_above(last, amount),
      certain,
      any_late(odds.chances[..last]),
      last,
    )
  }
}

// Each overrun adds at most one fine unit.
proof fn fine_risk_is_close(
  odds: Odds,
  tier: SpecTier,
  loss: Int,
  count: Int,
  at: Int,
  amount: Int,
) {
  spec taken = odds.overruns.size - tier.hazards.size + count

  require is_rounded_up(odds, tier, loss), 0 <= count <= tier.hazards.size
  require amount + count * loss < odds.usual + (at + 1) * tier.step
  require each_breaks(odds, odds.overruns.size - tier.hazards.size, amount)

  claim (tier.fine_risk(count, at) - taken) * million.power(taken)
    <= odds.weight_above(taken, amount) * certain

  if count > 0 {
    (last, element) = (count - 1, taken - 1)
    (fewer, left) = (at - tier.hazards[last].overrun, amount - odds.overruns[element])
    fine_risk_is_close(odds, tier, loss, last, at, amount)
    fine_risk_is_close(odds, tier, loss, last, fewer, left)
    blend_keeps_close(
      odds.chances[element],
      million.power(element),
      odds.weight_above(element, left),
      odds.weight_above(element, amount),
      tier.fine_risk(last, fewer),
      tier.fine_risk(last, at),
      element,
    )
  } else if at >= 0 {
    any_late_is_close(odds, taken, amount)
  } else {
    odds.weight_at_the_ends(taken, amount)
  }
}

proof fn blend_keeps_close(
  chance: Int,
  whole: Int,
  late_weight: Int,
  other_weight: Int,
  if_late: Int,
  if_not: Int,
  error: Int,
) {
  require 0 <= chance <= million, whole >= 1, (if_not - error) * whole <= other_weight * certain
  require (if_late - error) * whole <= late_weight * certain
  claim (blended(chance, if_late, if_not) - error - 1) * (million * whole)
    <= (chance * late_weight + (million - chance) * other_weight) * certain

  mul_monotonic(
    million * (blended(chance, if_late, if_not) - 1),
    chance * if_late + (million - chance) * if_not,
    whole,
  )
}

pub proof fn table_falls(tier: SpecTier, lower: Int, higher: Int) {
  require lower <= higher
  claim 0 <= tier.risk(higher) <= tier.risk(lower) <= million

  fine_risk_falls(tier, tier.hazards.size, lower, higher)
  fine_risk_at_the_ends(tier, tier.hazards.size, lower)
  fine_risk_at_the_ends(tier, tier.hazards.size, higher)
}

pub proof fn fine_risk_falls(tier: SpecTier, count: Int, lower: Int, higher: Int) {
  require 0 <= count <= tier.hazards.size, lower <= higher
  claim tier.fine_risk(count, higher) <= tier.fine_risk(count, lower)

  if count > 0 {
    last = count - 1
    fine_risk_falls(tier, last, lower, higher)
    fine_risk_falls(
      tier,
      last,
      lower - tier.hazards[last].overrun,
      higher - tier.hazards[last].overrun,
    )
  }
}
