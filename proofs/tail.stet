// The lemmas that tie the table to its recurrence, and that to the exact chances.

part of tail

// The table's entry, or what it would be if the table went on in both directions.
spec fn entry(table: [Fine], at: Int) -> Int {
  if at < 0 { certain } else if at < table.size { table[at] } else { 0 }
}

spec fn is_taken_in(before: [Fine], steps: Int, chance: Int, after: [Fine]) -> Bool {
  after.size == before.size + steps and every at in 0..after.size {
    after[at] == blended(chance, entry(before, at - steps), entry(before, at))
  }
}

proof fn fine_risk_at_the_ends(steps: [Int], chances: [Int], count: Int, at: Int) {
  require are_overruns(steps, chances), 0 <= count <= steps.size
  claim 0 <= fine_risk(steps, chances, count, at) <= certain
  claim if at < 0 { fine_risk(steps, chances, count, at) == certain }
  claim if at >= steps[..count].sum() { fine_risk(steps, chances, count, at) == 0 }

  if count > 0 {
    left = at - steps[count - 1]
    fine_risk_at_the_ends(steps, chances, count - 1, left)
    fine_risk_at_the_ends(steps, chances, count - 1, at)
  }
}

proof fn entry_is_fine_risk(steps: [Int], chances: [Int], done: Int, table: [Fine], at: Int) {
  require are_overruns(steps, chances), 0 <= done <= steps.size, table.size == steps[..done].sum()
  require every i, risk in table { risk == fine_risk(steps, chances, done, i) }
  claim entry(table, at) == fine_risk(steps, chances, done, at)

  fine_risk_at_the_ends(steps, chances, done, at)
}

proof fn one_more_overrun(steps: [Int], chances: [Int], done: Int, before: [Fine], after: [Fine]) {
  require are_overruns(steps, chances), 0 <= done < steps.size, before.size == steps[..done].sum()
  require every at, risk in before { risk == fine_risk(steps, chances, done, at) }
  require if steps[done] > 0 {
    is_taken_in(before, steps[done], chances[done], after)
  } else {
    after == before
  }

  claim every at in 0..after.size { after[at] == fine_risk(steps, chances, done + 1, at) } by {
    entry_is_fine_risk(steps, chances, done, before, at - steps[done])
    entry_is_fine_risk(steps, chances, done, before, at)
  }
}

// Each overrun that has a chance has been rounded up to a whole number of steps.
pub spec fn is_rounded_up(odds: Odds, step: Int, steps: [Int]) -> Bool {
  odds.is_valid()
    and step >= 1
    and are_overruns(steps, odds.chances)
    and every at in 0..steps.size {
      if odds.chances[at] > 0 {
        odds.overruns[at] <= steps[at] * step < odds.overruns[at] + step
      }
    }
}

pub proof fn table_is_never_low(odds: Odds, step: Int, steps: [Int], at: Int, amount: Int) {
  require is_rounded_up(odds, step, steps), odds.usual + at * step <= amount
  claim odds.true_risk(amount) <= table_risk(steps, odds.chances, at)

  fine_risk_is_never_low(odds, step, steps, steps.size, at, amount)
  rounding_keeps_above(
    odds.weight_above(steps.size, amount),
    million.power(steps.size),
    fine_risk(steps, odds.chances, steps.size, at),
  )
}

proof fn rounding_keeps_above(weight: Int, whole: Int, risk: Int) {
  require whole >= 1, weight * certain <= risk * whole
  claim (million * weight).ceil_div(whole) <= risk.ceil_div(fine)

  mul_monotonic(risk, risk.ceil_div(fine) * fine, whole)
}

proof fn fine_risk_is_never_low(
  odds: Odds,
  step: Int,
  steps: [Int],
  count: Int,
  at: Int,
  amount: Int,
) {
  require is_rounded_up(odds, step, steps), 0 <= count <= steps.size
  require odds.usual + at * step <= amount
  claim odds.weight_above(count, amount) * certain
    <= fine_risk(steps, odds.chances, count, at) * million.power(count)

  if count > 0 {
    last = count - 1
    chance = odds.chances[last]
    fine_risk_is_never_low(odds, step, steps, last, at, amount)
    if chance > 0 {
      fine_risk_is_never_low(
        odds,
        step,
        steps,
        last,
        at - steps[last],
        amount - odds.overruns[last],
      )
    }

    blend_keeps_above(
      chance,
      million.power(last),
      odds.weight_above(last, amount - odds.overruns[last]),
      odds.weight_above(last, amount),
      fine_risk(steps, odds.chances, last, at - steps[last]),
      fine_risk(steps, odds.chances, last, at),
    )
  }
}

proof fn blend_keeps_above(
  chance: Int,
  whole: Int,
  late_weight: Int,
  other_weight: Int,
  if_late: Int,
  if_not: Int,
) {
  require 0 <= chance <= million, whole >= 1, other_weight * certain <= if_not * whole
  require chance == 0 or late_weight * certain <= if_late * whole
  claim (chance * late_weight + (million - chance) * other_weight) * certain
    <= blended(chance, if_late, if_not) * (million * whole)

  if chance > 0 {
    mul_monotonic(late_weight * certain, if_late * whole, chance)
  }

  mul_monotonic(
    chance * if_late + (million - chance) * if_not,
    million * blended(chance, if_late, if_not),
    whole,
  )
}

// The amount is lower than the entry's by all that rounding can have added to the overruns.
pub proof fn table_is_close(odds: Odds, step: Int, steps: [Int], at: Int, amount: Int) {
  require is_rounded_up(odds, step, steps), steps.size <= million * million
  require amount + steps.size * (step - 1) < odds.usual + (at + 1) * step
  claim table_risk(steps, odds.chances, at) <= odds.true_risk(amount) + 1

  fine_risk_is_close(odds, step, steps, steps.size, at, amount)
  rounding_keeps_close(
    odds.weight_above(steps.size, amount),
    million.power(steps.size),
    fine_risk(steps, odds.chances, steps.size, at),
    steps.size,
  )
}

proof fn rounding_keeps_close(weight: Int, whole: Int, risk: Int, error: Int) {
  require whole >= 1, (risk - error) * whole <= weight * certain, error <= fine
  claim risk.ceil_div(fine) <= (million * weight).ceil_div(whole) + 1

  exact = (million * weight).ceil_div(whole)
  prove (risk - error) * whole <= exact * fine * whole
}

// Each overrun adds at most one fine unit.
proof fn fine_risk_is_close(odds: Odds, step: Int, steps: [Int], count: Int, at: Int, amount: Int) {
  require is_rounded_up(odds, step, steps), 0 <= count <= steps.size
  require amount + count * (step - 1) < odds.usual + (at + 1) * step
  claim (fine_risk(steps, odds.chances, count, at) - count) * million.power(count)
    <= odds.weight_above(count, amount) * certain

  if count > 0 {
    last = count - 1
    chance = odds.chances[last]
    (fewer, left) = (at - steps[last], amount - odds.overruns[last])
    fine_risk_is_close(odds, step, steps, last, at, amount)
    if chance > 0 { fine_risk_is_close(odds, step, steps, last, fewer, left) }
    blend_keeps_close(
      chance,
      million.power(last),
      odds.weight_above(last, left),
      odds.weight_above(last, amount),
      fine_risk(steps, odds.chances, last, fewer),
      fine_risk(steps, odds.chances, last, at),
      last,
    )
  }
}

proof fn blend_keeps_close(
  chance: Int,
  whole: Int,
  late_weight: Int,
  other_weight: Int,
  if_late: Int,
  if_not: Int,
  error: Int,
) {
  require 0 <= chance <= million, whole >= 1, (if_not - error) * whole <= other_weight * certain
  require chance == 0 or (if_late - error) * whole <= late_weight * certain
  claim (blended(chance, if_late, if_not) - error - 1) * (million * whole)
    <= (chance * late_weight + (million - chance) * other_weight) * certain

  mul_monotonic(
    million * (blended(chance, if_late, if_not) - 1),
    chance * if_late + (million - chance) * if_not,
    whole,
  )
}

pub proof fn table_falls(steps: [Int], chances: [Int], lower: Int, higher: Int) {
  require are_overruns(steps, chances), lower <= higher
  claim 0 <= table_risk(steps, chances, higher) <= table_risk(steps, chances, lower) <= million

  fine_risk_falls(steps, chances, steps.size, lower, higher)
  fine_risk_at_the_ends(steps, chances, steps.size, lower)
  fine_risk_at_the_ends(steps, chances, steps.size, higher)
}

proof fn fine_risk_falls(steps: [Int], chances: [Int], count: Int, lower: Int, higher: Int) {
  require are_overruns(steps, chances), 0 <= count <= steps.size, lower <= higher
  claim fine_risk(steps, chances, count, higher) <= fine_risk(steps, chances, count, lower)

  if count > 0 {
    last = count - 1
    fine_risk_falls(steps, chances, last, lower, higher)
    fine_risk_falls(steps, chances, last, lower - steps[last], higher - steps[last])
  }
}
