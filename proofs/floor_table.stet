// The lemmas that keep the floor below the table.

part of floor_table

// Each entry from `first` on is a floor, once the first `count` overruns have been absorbed.
spec fn is_floor(tier: SpecTier, count: Int, stride: Int, table: [Rough], first: Int) -> Bool {
  every at, risk in table {
    if at >= first { risk * million <= tier.fine_risk(count, at * stride - 1) }
  }
}

spec fn rough_entry(table: [Rough], lowest: Int, at: Int) -> Int {
  if 0 <= at < table.size { table[at] } else { lowest }
}

spec fn binary_chance(chance: Int) -> Int { chance * whole_chance / million }

spec fn blended_down(chance: Int, if_late: Int, if_not: Int) -> Int {
  opaque

  if_not + ((if_late - if_not) * chance).floor_div(whole_chance)
}

spec fn is_absorbed(
  before: [Rough],
  first: Int,
  strides: Int,
  chance: Int,
  lowest: Int,
  after: [Rough],
) -> Bool {
  after.size == before.size + strides and every at in max(first, 0)..after.size {
    after[at] == blended_down(
      binary_chance(chance),
      rough_entry(before, lowest, max(at - strides, first)),
      rough_entry(before, lowest, at),
    )
  }
}

proof fn blend_keeps_below(chance: Int, if_late: Int, if_not: Int, fine_late: Int, fine_not: Int) {
  require 0 <= chance <= million, fine_not <= fine_late
  require if_late * million <= fine_late, if_not * million <= fine_not
  claim blended_down(binary_chance(chance), if_late, if_not) * million
    <= blended(chance, fine_late, fine_not)

  gap = if_late - if_not
  if gap <= 0 {
    mul_monotonic(fine_not, fine_late, chance)
  } else {
    mul_monotonic(binary_chance(chance) * million, chance * whole_chance, gap)
  }
}

proof fn absorbing_keeps_the_floor(
  tier: SpecTier,
  done: Int,
  stride: Int,
  before: [Rough],
  after: [Rough],
  first: Int,
) {
  spec lowest = tier.beyond / million
  spec hazard = tier.hazards[done]

  require 0 <= done < tier.hazards.size, stride >= 1
  require 0 <= first < before.size, is_floor(tier, done, stride, before, first)
  require if hazard.overrun >= stride {
    is_absorbed(before, first, hazard.overrun / stride, hazard.chance, lowest, after)
  } else {
    after == before
  }

  claim is_floor(tier, done + 1, stride, after, first)

  prove every at in first..after.size {
    after[at] * million <= tier.fine_risk(done + 1, at * stride - 1)
  } by {
    from = max(at - hazard.overrun / stride, first)
    (here, there) = (at * stride - 1, from * stride - 1)
    tail.fine_risk_at_the_ends(tier, done, here)
    tail.fine_risk_falls(tier, done, here - hazard.overrun, there)
    tail.fine_risk_falls(tier, done, here - hazard.overrun, here)
    blend_keeps_below(
      hazard.chance,
      rough_entry(before, lowest, from),
      rough_entry(before, lowest, at),
      tier.fine_risk(done, here - hazard.overrun),
      tier.fine_risk(done, here),
    )
  }
}

proof fn entries_are_floors(tier: SpecTier, stride: Int, table: [Rough], first: Int) {
  require stride >= 1, 0 <= first < table.size
  require is_floor(tier, tier.hazards.size, stride, table, first)
  claim every at in 0..table.size - 1 {
    table[max(at + 1, first)].ceil_div(million) <= tier.risk((at + 1) * stride - 1)
  } by {
    from = max(at + 1, first)
    tail.fine_risk_falls(tier, tier.hazards.size, (at + 1) * stride - 1, from * stride - 1)
  }
}

proof fn risk_is_above_beyond(tier: SpecTier, stride: Int) {
  require stride >= 1
  claim every at in 0..total_of(tier.hazards) / stride {
    min(tier.beyond / fine + 1, million) <= tier.risk((at + 1) * stride - 1)
  } by {
    fine_risk_is_above_beyond(tier, tier.hazards.size, (at + 1) * stride - 1)
  }
}

proof fn fine_risk_is_above_beyond(tier: SpecTier, count: Int, at: Int) {
  require 0 <= count <= tier.hazards.size, at < total_of(tier.hazards[..count])
  claim tier.fine_risk(count, at) >= min(tier.beyond + 1, million * fine)

  if count > 0 {
    last = count - 1
    fine_risk_is_above_beyond(tier, last, at - tier.hazards[last].overrun)
    tail.fine_risk_at_the_ends(tier, last, at)
  }
}

pub proof fn floor_is_below_the_tier(tier: SpecTier, table: FloorTable, excess: Int) {
  require table.is_below(tier), excess >= 0
  claim table.floor_at(excess) <= tier.risk(excess / tier.step)

  stride = table.width / tier.step
  tail.table_falls(tier, excess / tier.step, (excess / table.width + 1) * stride - 1)
  tail.fine_risk_at_the_ends(tier, tier.hazards.size, excess / tier.step)
}
