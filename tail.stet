// The chance that some independent overruns add up to more than each number of steps.
//
// The table starts with no overrun, and takes them in one at a time. The total is then above a
// number if the new overrun happens and the others are above what's left, or if it doesn't and they
// are above all of it. Every division rounds up, so a chance is never too low and never sinks to 0.
//
// There may also be overruns that count as above any number. `beyond` is the chance of one of
// those.

must only panic explicitly

import ./chance { Millionths, are_chances, million }
import ./odds { Odds }

part proofs/tail

// The table counts in fine units, of which this many make a millionth. Each overrun adds less than
// one of them in rounding, so even the largest plan's errors stay within a millionth.
pub const fine = million * million
const certain = million * fine

pub type Fine = Int where 0 <= it <= certain

// Takes each overrun as a whole number of steps, with its chance. Returns the risk of each number
// of steps, from 0 up to but not including their total.
pub fn risks_of(steps: [Int], chances: [Int], beyond: Fine) -> List<Millionths> {
  proved require are_overruns(steps, chances, beyond)
  claim result.size == steps.sum()
  claim every at, risk in result { risk == table_risk(steps, chances, beyond, at) }

  var table = List<Fine>()
  for done, overrun in steps {
    // The table is for the overruns so far, and ends where their risk is `beyond`.
    invariant table.size == steps[..done].sum()
      and every at, risk in table { risk == fine_risk(steps, chances, beyond, done, at) }

    spec before = table
    if overrun > 0 { take_in(edit table, overrun, chances[done], beyond) }
    proof one_more_overrun(steps, chances, beyond, done, before, table)
  }

  table.map(risk => risk.ceil_div(fine))
}

fn take_in(edit table: List<Fine>, steps: Int, chance: Millionths, beyond: Fine) {
  proved require steps > 0
  claim is_taken_in(old table, steps, chance, beyond, table)

  table.grow_by(steps, beyond)

  // Going down leaves the lower entries as they were until they've been read.
  for at in reverse 0..table.size {
    if_late = if at < steps { certain } else { table[at - steps] }
    table[at] = blend(chance, if_late, table[at])
  }
}

// The chance that at least one of these things happens.
pub fn risk_of_any(chances: [Int]) -> Fine {
  proved require are_chances(chances.size, chances)
  claim result == any_late(chances)

  var risk: Fine = 0
  for chance in chances { risk = blend(chance, certain, risk) }

  risk
}

// The average of two risks, weighted by the chance of the first and rounded up. The gap between
// them is multiplied in two parts, since the whole product wouldn't fit in an Int.
fn blend(chance: Millionths, if_late: Fine, if_not: Fine) -> Fine {
  claim result == blended(chance, if_late, if_not)

  gap = if_late - if_not
  if_not + chance * (gap / million) + (chance * (gap % million)).ceil_div(million)
}

pub spec fn are_overruns(steps: [Int], chances: [Int], beyond: Int) -> Bool {
  are_chances(steps.size, chances)
    and 0 <= beyond <= certain
    and every overrun in steps { overrun >= 0 }
}

// The risk that the table gives for a total above `at` steps.
pub spec fn table_risk(steps: [Int], chances: [Int], beyond: Int, at: Int) -> Int {
  fine_risk(steps, chances, beyond, steps.size, at).ceil_div(fine)
}

// The same in fine units, once the first `count` overruns have been taken in.
pub spec fn fine_risk(steps: [Int], chances: [Int], beyond: Int, count: Int, at: Int) -> Int {
  decreases count

  if count <= 0 {
    return if at < 0 { certain } else { beyond }
  }

  blended(
    chances.get(count - 1) else 0,
    fine_risk(steps, chances, beyond, count - 1, at - (steps.get(count - 1) else 0)),
    fine_risk(steps, chances, beyond, count - 1, at),
  )
}

pub spec fn any_late(chances: [Int]) -> Int {
  chance = chances.last() else return 0
  blended(chance, certain, any_late(chances[..chances.size - 1]))
}

pub spec fn blended(chance: Int, if_late: Int, if_not: Int) -> Int {
  opaque

  (chance * if_late + (million - chance) * if_not).ceil_div(million)
}
