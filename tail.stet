// The chance that some independent overruns add up to more than each number of steps.
//
// The table starts with no overrun, and takes them in one at a time. The total is then above a
// number if the new overrun happens and the others are above what's left, or if it doesn't and they
// are above all of it. Every division rounds up, so a chance is never too low and never sinks to 0.

must only panic explicitly

import ./chance { Millionths, million }

// The table counts in fine units, of which this many make a millionth. Each overrun adds less than
// one of them in rounding, so even the largest plan's errors stay within a millionth.
const fine = million * million
const certain = million * fine

type Fine = Int where 0 <= it <= certain

// An overrun of a whole number of steps, and its chance.
pub data Hazard { steps: Size, chance: Millionths }

// Returns the risk of each number of steps, from 0 up to but not including the hazards' total.
pub fn risks_of(hazards: [Hazard]) -> List<Millionths> {
  var table = List<Fine>()
  for hazard in hazards {
    if hazard.steps > 0 { take_in(edit table, hazard) }
  }

  table.map(risk => risk.ceil_div(fine))
}

fn take_in(edit table: List<Fine>, hazard: Hazard) {
  table.grow_by(hazard.steps, 0)

  // Going down leaves the lower entries as they were until they've been read.
  for at in reverse 0..table.size {
    if_late = if at < hazard.steps { certain } else { table[at - hazard.steps] }
    table[at] = blend(hazard.chance, if_late, table[at])
  }
}

// The average of two risks, weighted by the chance of the first and rounded up. The gap between
// them is multiplied in two parts, since the whole product wouldn't fit in an Int.
fn blend(chance: Millionths, if_late: Fine, if_not: Fine) -> Fine {
  gap = if_late - if_not
  if_not + chance * (gap / million) + (chance * (gap % million)).ceil_div(million)
}
