// A quick lower bound on the table of risks in tail.stet.
//
// It takes the overruns in one at a time too, but every division rounds down. Two things make it
// quick. It can count several steps as one, and it only works on the entries where the risk is
// still falling, which in a large plan are a small part of the table.

must only panic explicitly

import ./chance { Millionths, million }
import ./hazards { total_of }
import ./tail { SpecTier, Tier, blended, fine }

part proofs/floor

// The entries count in millionths of a millionth.
const certain = million * million

type Rough = Int where 0 <= it <= certain

// A chance is rounded down to a binary fraction, which saves a division for each entry.
const chance_bits = 40
const whole_chance = 1 << chance_bits

type BinaryChance = Int where 0 <= it <= whole_chance

// An entry that's this close to the risk at either end of the table is left out from then on. That
// lowers the bound by so little that it's nearly always right to the millionth.
const tolerance = 64

// How many steps are counted as one.
pub type Stride = Int where 1 <= it <= million

// Returns a risk for each stride, which is no higher than the table's for any step in that stride.
// Past its end, the bound is `beyond`.
pub fn risks_of(tier: Tier, stride: Stride) -> List<Millionths> {
  spec exact = tier.as_spec()

  claim every at, risk in result { risk <= exact.risk((at + 1) * stride - 1) }

  // Below the steps' total, the risk is more than `beyond`, if only by a hair. Without that, plans
  // that tie on a huge overrun's chance would each seem a millionth safer than the best.
  least: Millionths = min(tier.beyond / fine + 1, million)
  var risks = List<Millionths>()

  // Entry 0 is for a total below 0, and the one at `first` stands for all of those before it.
  var table: List<Rough> = [certain], first: Size = 0
  lowest = tier.beyond / million
  for done, hazard in tier.hazards {
    invariant first < table.size and is_floor(exact, done, stride, table, first)
    invariant table.size - 1 <= risks.size and risks.size * stride <= total_of(tier.hazards[..done])
    invariant every risk in risks { risk == least }

    spec before = table
    highest = table[first]
    if hazard.overrun >= stride {
      take_in(edit table, first, hazard.overrun / stride, hazard.chance, lowest)
    }

    proof one_more_overrun(exact, done, stride, before, table, first)
    first = trim(edit table, first, highest, lowest)
    risks.grow_by(hazard.overrun / stride, least)
  }

  proof floor_is_below(exact, stride, table, first)
  proof risk_is_above_beyond(exact, stride)
  for at in 0..table.size - 1 {
    risks[at] = max(table[max(at + 1, first)].ceil_div(million), least)
  }

  risks
}

fn take_in(edit table: List<Rough>, first: Size, strides: Int, chance: Millionths, lowest: Rough) {
  proved require first < table.size, strides > 0
  claim is_taken_in(old table, first, strides, chance, lowest, table)

  table.grow_by(strides, lowest)
  binary = chance * whole_chance / million
  highest = table[first]

  // Going down leaves the lower entries as they were until they've been read.
  for at in reverse first + strides..table.size {
    table[at] = blend(binary, table[at - strides], table[at])
  }

  for at in first..first + strides { table[at] = blend(binary, highest, table[at]) }
}

// The average of two risks, rounded down, where the first has this chance.
fn blend(chance: BinaryChance, if_late: Rough, if_not: Rough) -> Rough {
  claim result == blended_down(chance, if_late, if_not)

  if_not + Int((i128(if_late - if_not) * chance) >> chance_bits)
}

// Drops the last entries that are about `lowest`, and returns the last that's about `highest`.
fn trim(edit table: List<Rough>, first: Size, highest: Rough, lowest: Rough) -> Size {
  proved require first < table.size
  claim first <= result < table.size and table.is_prefix_of(old table)

  last = table[first..].find_last_where(risk => risk > lowest + tolerance) else 0
  table.truncate(first + last + 1)
  first + (table[first + 1..].find_where(risk => risk < highest - tolerance) else last)
}
