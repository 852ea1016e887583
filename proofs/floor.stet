// The lemmas that keep the bound below the table.

part of floor

// Each entry from `first` on is a lower bound, once the first `count` overruns have been taken in.
spec fn is_floor(
  steps: [Int],
  chances: [Int],
  beyond: Int,
  count: Int,
  stride: Int,
  table: [Rough],
  first: Int,
) -> Bool {
  every at, risk in table {
    if at >= first {
      risk * million <= fine_risk(steps, chances, beyond, count, at * stride - 1)
    }
  }
}

spec fn entry(table: [Rough], lowest: Int, at: Int) -> Int {
  if 0 <= at < table.size { table[at] } else { lowest }
}

spec fn binary_chance(chance: Int) -> Int { chance * whole_chance / million }

spec fn blended_down(chance: Int, if_late: Int, if_not: Int) -> Int {
  opaque

  if_not + ((if_late - if_not) * chance).floor_div(whole_chance)
}

spec fn is_taken_in(
  before: [Rough],
  first: Int,
  strides: Int,
  chance: Int,
  lowest: Int,
  after: [Rough],
) -> Bool {
  after.size == before.size + strides and every at in max(first, 0)..after.size {
    after[at] == blended_down(
      binary_chance(chance),
      entry(before, lowest, max(at - strides, first)),
      entry(before, lowest, at),
    )
  }
}

proof fn blend_keeps_below(chance: Int, if_late: Int, if_not: Int, fine_late: Int, fine_not: Int) {
  require 0 <= chance <= million, fine_not <= fine_late
  require if_late * million <= fine_late, if_not * million <= fine_not
  claim blended_down(binary_chance(chance), if_late, if_not) * million
    <= blended(chance, fine_late, fine_not)

  gap = if_late - if_not
  if gap <= 0 {
    mul_monotonic(fine_not, fine_late, chance)
  } else {
    mul_monotonic(binary_chance(chance) * million, chance * whole_chance, gap)
  }
}

proof fn one_more_overrun(
  steps: [Int],
  chances: [Int],
  beyond: Int,
  done: Int,
  stride: Int,
  before: [Rough],
  after: [Rough],
  first: Int,
) {
  spec lowest = beyond / million

  require are_overruns(steps, chances, beyond), 0 <= done < steps.size, stride >= 1
  require 0 <= first < before.size, is_floor(steps, chances, beyond, done, stride, before, first)
  require if steps[done] >= stride {
    is_taken_in(before, first, steps[done] / stride, chances[done], lowest, after)
  } else {
    after == before
  }

  claim is_floor(steps, chances, beyond, done + 1, stride, after, first)

  prove every at in first..after.size {
    after[at] * million <= fine_risk(steps, chances, beyond, done + 1, at * stride - 1)
  } by {
    from = max(at - steps[done] / stride, first)
    (here, there) = (at * stride - 1, from * stride - 1)
    tail.fine_risk_at_the_ends(steps, chances, beyond, done, here)
    tail.fine_risk_falls(steps, chances, beyond, done, here - steps[done], there)
    tail.fine_risk_falls(steps, chances, beyond, done, here - steps[done], here)
    blend_keeps_below(
      chances[done],
      entry(before, lowest, from),
      entry(before, lowest, at),
      fine_risk(steps, chances, beyond, done, here - steps[done]),
      fine_risk(steps, chances, beyond, done, here),
    )
  }
}

proof fn floor_is_below(
  steps: [Int],
  chances: [Int],
  beyond: Int,
  stride: Int,
  table: [Rough],
  first: Int,
) {
  require are_overruns(steps, chances, beyond), stride >= 1, 0 <= first < table.size
  require is_floor(steps, chances, beyond, steps.size, stride, table, first)
  claim every at in 0..table.size - 1 {
    table[max(at + 1, first)].ceil_div(million)
      <= table_risk(steps, chances, beyond, (at + 1) * stride - 1)
  } by {
    from = max(at + 1, first)
    tail.fine_risk_falls(
      steps,
      chances,
      beyond,
      steps.size,
      (at + 1) * stride - 1,
      from * stride - 1,
    )
  }
}

proof fn risk_is_above_beyond(steps: [Int], chances: [Int], beyond: Int, stride: Int) {
  require are_overruns(steps, chances, beyond), all_can_happen(steps, chances), stride >= 1
  claim every at in 0..steps.sum() / stride {
    min(beyond / fine + 1, million) <= table_risk(steps, chances, beyond, (at + 1) * stride - 1)
  } by {
    fine_risk_is_above_beyond(steps, chances, beyond, steps.size, (at + 1) * stride - 1)
  }
}

proof fn fine_risk_is_above_beyond(steps: [Int], chances: [Int], beyond: Int, count: Int, at: Int) {
  require are_overruns(steps, chances, beyond), all_can_happen(steps, chances)
  require 0 <= count <= steps.size, at < steps[..count].sum()
  claim fine_risk(steps, chances, beyond, count, at) >= min(beyond + 1, million * fine)

  if count > 0 {
    last = count - 1
    fine_risk_is_above_beyond(steps, chances, beyond, last, at - steps[last])
    tail.fine_risk_at_the_ends(steps, chances, beyond, last, at)
  }
}
