// A floor under a tier's table of risks. A floor is a quick lower bound, so it's never too high,
// whereas a stated risk is never too low.
//
// Like tail.stet, it takes the overruns one at a time, but every division rounds down. Two things
// make it quick. It can count several steps as one, and it only works on the entries where the risk
// is still falling, which in a large plan are a small part of the table.

must only panic explicitly

import ./chance { Millionths, million }
import ./hazards { total_of }
import ./tail { Excess, SpecTier, Tier, blended, fine }

part proofs/floor_table

// The entries count in millionths of a millionth, which is a million times coarser than tail.stet.
const rough_certainty = million * million

type Rough = Int where 0 <= it <= rough_certainty

// A chance is rounded down to a binary fraction, which saves a division for each entry.
const chance_bits = 40
const whole_chance = 1 << chance_bits

type BinaryChance = Int where 0 <= it <= whole_chance

// An entry that's this close to the risk at either end of the table is left out from then on. That
// lowers the floor by so little that it's nearly always right to the millionth.
const tolerance = 64

// How many steps are counted as one.
pub type Stride = Int where 1 <= it <= million

pub type FloorTable {
  // The width of a stride, which may not fit in an Int.
  width: i128,
  floors: List<Millionths>,
  beyond: Millionths,
} where width >= 1

pub fn FloorTable.new(tier: Tier, stride: Stride) -> FloorTable {
  claim result.is_below(tier.as_spec())

  FloorTable {
    width: i128(tier.step) * stride,
    floors: floors_of(tier, stride),
    beyond: tier.beyond.ceil_div(fine),
  }
}

pub fn FloorTable.floor(self, excess: Excess) -> Millionths {
  claim result == @floor_at(excess)

  at = excess / @width
  if at < @floors.size { @floors[Int(at)] } else { @beyond }
}

// Returns a floor for each stride, which is no higher than the risk of any step in that stride.
// Past its end, the floor is `beyond`.
fn floors_of(tier: Tier, stride: Stride) -> List<Millionths> {
  spec exact = tier.as_spec()

  claim every at, floor in result { floor <= exact.risk((at + 1) * stride - 1) }

  // Below the steps' total, the risk is more than `beyond`, if only by a hair. Without that, plans
  // that tie on a huge overrun's chance would each seem a millionth safer than the best.
  least: Millionths = min(tier.beyond / fine + 1, million)
  var floors = List<Millionths>()

  // Entry 0 is for a total below 0, and the one at `first` stands for all of those before it.
  var table: List<Rough> = [rough_certainty], first: Size = 0
  lowest = tier.beyond / million
  for done, hazard in tier.hazards {
    // The table is a floor for the overruns so far.
    invariant first < table.size and is_floor(exact, done, stride, table, first)
    invariant table.size - 1 <= floors.size
      and floors.size * stride <= total_of(tier.hazards[..done])
    invariant every floor in floors { floor == least }

    spec before = table
    highest = table[first]
    if hazard.overrun >= stride {
      absorb(edit table, first, hazard.overrun / stride, hazard.chance, lowest)
    }

    proof absorbing_keeps_the_floor(exact, done, stride, before, table, first)
    first = trim(edit table, first, highest, lowest)
    floors.grow_by(hazard.overrun / stride, least)
  }

  proof entries_are_floors(exact, stride, table, first)
  proof risk_is_above_beyond(exact, stride)
  for at in 0..table.size - 1 {
    floors[at] = max(table[max(at + 1, first)].ceil_div(million), least)
  }

  floors
}

fn absorb(edit table: List<Rough>, first: Size, strides: Int, chance: Millionths, lowest: Rough) {
  proved require first < table.size, strides > 0
  claim is_absorbed(old table, first, strides, chance, lowest, table)

  table.grow_by(strides, lowest)
  binary = chance * whole_chance / million
  highest = table[first]

  // Going down leaves the lower entries as they were until they've been read.
  for at in reverse first + strides..table.size {
    table[at] = blend_down(binary, table[at - strides], table[at])
  }

  for at in first..first + strides { table[at] = blend_down(binary, highest, table[at]) }
}

// The average of two entries, rounded down, where the first has this chance.
fn blend_down(chance: BinaryChance, if_late: Rough, if_not: Rough) -> Rough {
  claim result == blended_down(chance, if_late, if_not)

  if_not + Int((i128(if_late - if_not) * chance) >> chance_bits)
}

// Drops the last entries that are about `lowest`, and returns the last that's about `highest`.
fn trim(edit table: List<Rough>, first: Size, highest: Rough, lowest: Rough) -> Size {
  proved require first < table.size
  claim first <= result < table.size and table.is_prefix_of(old table)

  last = table[first..].find_last_where(entry => entry > lowest + tolerance) else 0
  table.truncate(first + last + 1)
  first + (table[first + 1..].find_where(entry => entry < highest - tolerance) else last)
}

pub spec fn FloorTable.floor_at(self, excess: Int) -> Int {
  @floors.get(excess / @width) else @beyond
}

pub spec fn FloorTable.is_below(self, tier: SpecTier) -> Bool {
  stride = @width / tier.step
  @width == tier.step * stride
    and @beyond == tier.beyond.ceil_div(fine)
    and every at, floor in @floors { floor <= tier.risk((at + 1) * stride - 1) }
}
