// The lemmas that tie the table to its recurrence, and that to the exact chances.

part of tail

// The table's entry, or what it would be if the table went on in both directions.
spec fn entry(table: [Fine], beyond: Int, at: Int) -> Int {
  if at < 0 { certain } else if at < table.size { table[at] } else { beyond }
}

spec fn is_taken_in(before: [Fine], steps: Int, chance: Int, beyond: Int, after: [Fine]) -> Bool {
  after.size == before.size + steps and every at in 0..after.size {
    after[at] == blended(chance, entry(before, beyond, at - steps), entry(before, beyond, at))
  }
}

pub proof fn fine_risk_at_the_ends(steps: [Int], chances: [Int], beyond: Int, count: Int, at: Int) {
  require are_overruns(steps, chances, beyond), 0 <= count <= steps.size
  claim beyond <= fine_risk(steps, chances, beyond, count, at) <= certain
  claim if at < 0 { fine_risk(steps, chances, beyond, count, at) == certain }
  claim if at >= steps[..count].sum() { fine_risk(steps, chances, beyond, count, at) == beyond }

  if count > 0 {
    left = at - steps[count - 1]
    fine_risk_at_the_ends(steps, chances, beyond, count - 1, left)
    fine_risk_at_the_ends(steps, chances, beyond, count - 1, at)
  }
}

proof fn entry_is_fine_risk(
  steps: [Int],
  chances: [Int],
  beyond: Int,
  done: Int,
  table: [Fine],
  at: Int,
) {
  require are_overruns(steps, chances, beyond),
    0 <= done <= steps.size,
    table.size == steps[..done].sum()
  require every i, risk in table { risk == fine_risk(steps, chances, beyond, done, i) }
  claim entry(table, beyond, at) == fine_risk(steps, chances, beyond, done, at)

  fine_risk_at_the_ends(steps, chances, beyond, done, at)
}

proof fn one_more_overrun(
  steps: [Int],
  chances: [Int],
  beyond: Int,
  done: Int,
  before: [Fine],
  after: [Fine],
) {
  require are_overruns(steps, chances, beyond),
    0 <= done < steps.size,
    before.size == steps[..done].sum()
  require every at, risk in before { risk == fine_risk(steps, chances, beyond, done, at) }
  require if steps[done] > 0 {
    is_taken_in(before, steps[done], chances[done], beyond, after)
  } else {
    after == before
  }

  claim every at in 0..after.size {
    after[at] == fine_risk(steps, chances, beyond, done + 1, at)
  } by {
    entry_is_fine_risk(steps, chances, beyond, done, before, at - steps[done])
    entry_is_fine_risk(steps, chances, beyond, done, before, at)
  }
}

pub proof fn any_late_is_a_risk(chances: [Int]) {
  require are_chances(chances.size, chances)
  claim 0 <= any_late(chances) <= certain

  if chances.size > 0 { any_late_is_a_risk(chances[..chances.size - 1]) }
}

// The last of the overruns have each been rounded up to a whole number of steps, by at most `loss`.
// Those before them count as above any number.
pub spec fn is_rounded_up(odds: Odds, step: Int, loss: Int, steps: [Int]) -> Bool {
  endless = odds.overruns.size - steps.size
  odds.is_valid() and step >= 1 and loss >= 0 and endless >= 0 and every at in 0..steps.size {
    steps[at] >= 0
      and odds.overruns[endless + at] <= steps[at] * step <= odds.overruns[endless + at] + loss
  }
}

// `fine_risk` for the steps of some odds that are rounded up.
spec fn rounded_risk(odds: Odds, steps: [Int], count: Int, at: Int) -> Int {
  endless = (odds.chances.size - steps.size).clamp(0, odds.chances.size)
  fine_risk(steps, odds.chances[endless..], any_late(odds.chances[..endless]), count, at)
}

pub proof fn table_is_never_low(
  odds: Odds,
  step: Int,
  loss: Int,
  steps: [Int],
  at: Int,
  amount: Int,
) {
  require is_rounded_up(odds, step, loss, steps), odds.usual + at * step <= amount
  claim odds.true_risk(amount) <= rounded_risk(odds, steps, steps.size, at).ceil_div(fine)

  fine_risk_is_never_low(odds, step, loss, steps, steps.size, at, amount)
  rounding_keeps_above(
    odds.weight_above(odds.overruns.size, amount),
    million.power(odds.overruns.size),
    rounded_risk(odds, steps, steps.size, at),
  )
}

proof fn rounding_keeps_above(weight: Int, whole: Int, risk: Int) {
  require whole >= 1, weight * certain <= risk * whole
  claim (million * weight).ceil_div(whole) <= risk.ceil_div(fine)

  mul_monotonic(risk, risk.ceil_div(fine) * fine, whole)
}

proof fn any_late_is_never_low(odds: Odds, count: Int, amount: Int) {
  require odds.is_valid(), 0 <= count <= odds.overruns.size, odds.usual <= amount
  claim odds.weight_above(count, amount) * certain
    <= any_late(odds.chances[..count]) * million.power(count)

  if count > 0 {
    last = count - 1
    left = amount - odds.overruns[last]
    any_late_is_never_low(odds, last, amount)
    odds.weight_at_the_ends(last, left)
    blend_keeps_above(
      odds.chances[last],
      million.power(last),
      odds.weight_above(last, left),
      odds.weight_above(last, amount),
      certain,
      any_late(odds.chances[..last]),
    )
  }
}

proof fn fine_risk_is_never_low(
  odds: Odds,
  step: Int,
  loss: Int,
  steps: [Int],
  count: Int,
  at: Int,
  amount: Int,
) {
  spec taken = odds.overruns.size - steps.size + count

  require is_rounded_up(odds, step, loss, steps), 0 <= count <= steps.size
  require odds.usual + at * step <= amount

  claim odds.weight_above(taken, amount) * certain
    <= rounded_risk(odds, steps, count, at) * million.power(taken)

  if count > 0 {
    (last, element) = (count - 1, taken - 1)
    (fewer, left) = (at - steps[last], amount - odds.overruns[element])
    fine_risk_is_never_low(odds, step, loss, steps, last, at, amount)
    fine_risk_is_never_low(odds, step, loss, steps, last, fewer, left)
    blend_keeps_above(
      odds.chances[element],
      million.power(element),
      odds.weight_above(element, left),
      odds.weight_above(element, amount),
      rounded_risk(odds, steps, last, fewer),
      rounded_risk(odds, steps, last, at),
    )
  } else if at >= 0 {
    any_late_is_never_low(odds, taken, amount)
  } else {
    odds.weight_at_the_ends(taken, amount)
  }
}

proof fn blend_keeps_above(
  chance: Int,
  whole: Int,
  late_weight: Int,
  other_weight: Int,
  if_late: Int,
  if_not: Int,
) {
  require 0 <= chance <= million, whole >= 1, other_weight * certain <= if_not * whole
  require late_weight * certain <= if_late * whole
  claim (chance * late_weight + (million - chance) * other_weight) * certain
    <= blended(chance, if_late, if_not) * (million * whole)

  mul_monotonic(late_weight * certain, if_late * whole, chance)
  mul_monotonic(
    chance * if_late + (million - chance) * if_not,
    million * blended(chance, if_late, if_not),
    whole,
  )
}

// The amount is lower than the entry's by all that rounding can have added to the overruns, and
// each overrun that counts as above any number would break it alone.
pub proof fn table_is_close(odds: Odds, step: Int, loss: Int, steps: [Int], at: Int, amount: Int) {
  require is_rounded_up(odds, step, loss, steps), odds.overruns.size <= million * million
  require amount + steps.size * loss < odds.usual + (at + 1) * step
  require each_breaks(odds, odds.overruns.size - steps.size, amount)
  claim rounded_risk(odds, steps, steps.size, at).ceil_div(fine) <= odds.true_risk(amount) + 1

  fine_risk_is_close(odds, step, loss, steps, steps.size, at, amount)
  rounding_keeps_close(
    odds.weight_above(odds.overruns.size, amount),
    million.power(odds.overruns.size),
    rounded_risk(odds, steps, steps.size, at),
    odds.overruns.size,
  )
}

spec fn each_breaks(odds: Odds, count: Int, amount: Int) -> Bool {
  every at in 0..count { odds.usual + (odds.overruns.get(at) else 0) > amount }
}

proof fn rounding_keeps_close(weight: Int, whole: Int, risk: Int, error: Int) {
  require whole >= 1, (risk - error) * whole <= weight * certain, error <= fine
  claim risk.ceil_div(fine) <= (million * weight).ceil_div(whole) + 1

  exact = (million * weight).ceil_div(whole)
  prove (risk - error) * whole <= exact * fine * whole
}

proof fn any_late_is_close(odds: Odds, count: Int, amount: Int) {
  require odds.is_valid(), 0 <= count <= odds.overruns.size, each_breaks(odds, count, amount)
  claim (any_late(odds.chances[..count]) - count) * million.power(count)
    <= odds.weight_above(count, amount) * certain

  if count > 0 {
    last = count - 1
    left = amount - odds.overruns[last]
    any_late_is_close(odds, last, amount)
    odds.weight_at_the_ends(last, left)
    blend_keeps_close(
      odds.chances[last],
      million.power(last),
      odds.weight_above(last, left),
      odds.weight_above(last, amount),
      certain,
      any_late(odds.chances[..last]),
      last,
    )
  }
}

// Each overrun adds at most one fine unit.
proof fn fine_risk_is_close(
  odds: Odds,
  step: Int,
  loss: Int,
  steps: [Int],
  count: Int,
  at: Int,
  amount: Int,
) {
  spec taken = odds.overruns.size - steps.size + count

  require is_rounded_up(odds, step, loss, steps), 0 <= count <= steps.size
  require amount + count * loss < odds.usual + (at + 1) * step
  require each_breaks(odds, odds.overruns.size - steps.size, amount)

  claim (rounded_risk(odds, steps, count, at) - taken) * million.power(taken)
    <= odds.weight_above(taken, amount) * certain

  if count > 0 {
    (last, element) = (count - 1, taken - 1)
    (fewer, left) = (at - steps[last], amount - odds.overruns[element])
    fine_risk_is_close(odds, step, loss, steps, last, at, amount)
    fine_risk_is_close(odds, step, loss, steps, last, fewer, left)
    blend_keeps_close(
      odds.chances[element],
      million.power(element),
      odds.weight_above(element, left),
      odds.weight_above(element, amount),
      rounded_risk(odds, steps, last, fewer),
      rounded_risk(odds, steps, last, at),
      element,
    )
  } else if at >= 0 {
    any_late_is_close(odds, taken, amount)
  } else {
    odds.weight_at_the_ends(taken, amount)
  }
}

proof fn blend_keeps_close(
  chance: Int,
  whole: Int,
  late_weight: Int,
  other_weight: Int,
  if_late: Int,
  if_not: Int,
  error: Int,
) {
  require 0 <= chance <= million, whole >= 1, (if_not - error) * whole <= other_weight * certain
  require (if_late - error) * whole <= late_weight * certain
  claim (blended(chance, if_late, if_not) - error - 1) * (million * whole)
    <= (chance * late_weight + (million - chance) * other_weight) * certain

  mul_monotonic(
    million * (blended(chance, if_late, if_not) - 1),
    chance * if_late + (million - chance) * if_not,
    whole,
  )
}

pub proof fn table_falls(steps: [Int], chances: [Int], beyond: Int, lower: Int, higher: Int) {
  require are_overruns(steps, chances, beyond), lower <= higher
  claim 0
    <= table_risk(steps, chances, beyond, higher)
    <= table_risk(steps, chances, beyond, lower)
    <= million

  fine_risk_falls(steps, chances, beyond, steps.size, lower, higher)
  fine_risk_at_the_ends(steps, chances, beyond, steps.size, lower)
  fine_risk_at_the_ends(steps, chances, beyond, steps.size, higher)
}

pub proof fn fine_risk_falls(
  steps: [Int],
  chances: [Int],
  beyond: Int,
  count: Int,
  lower: Int,
  higher: Int,
) {
  require are_overruns(steps, chances, beyond), 0 <= count <= steps.size, lower <= higher
  claim fine_risk(steps, chances, beyond, count, higher)
    <= fine_risk(steps, chances, beyond, count, lower)

  if count > 0 {
    last = count - 1
    fine_risk_falls(steps, chances, beyond, last, lower, higher)
    fine_risk_falls(steps, chances, beyond, last, lower - steps[last], higher - steps[last])
  }
}
