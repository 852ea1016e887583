// A plan's risk at each amount, as some tables give it.

must only panic explicitly

import ./chance { Millionths, million }
import ./tiers { Table, lowest_in }

pub data Curve {
  usual: Int,
  // The highest bill that can occur, which leaves out the overruns that have no chance.
  highest_bill: Int,
  tables: List<Table>,
} where usual <= highest_bill

pub fn Curve.risk(self, amount: Int) -> Millionths {
  claim result == @risk_at(amount)

  if amount < @usual { return million }
  if amount >= @highest_bill { return 0 }

  // A higher bill can occur, even if a lower bound has lost sight of it.
  max(tiers.lowest_risk(@tables, i128(amount) - @usual), 1)
}

// The amount at which the risk comes down to what's accepted, found by halving the range.
pub fn Curve.first_accepted(self, accepted: Millionths) -> Int {
  claim @usual <= result <= @highest_bill and @risk_at(result) <= accepted
  claim result == @usual or @risk_at(result - 1) > accepted

  var low = @usual, high = @highest_bill
  while low < high {
    decreases high - low

    // The risk is accepted at the top of the range, and isn't just below it.
    invariant @usual <= low <= high <= @highest_bill and @risk_at(high) <= accepted
    invariant low == @usual or @risk_at(low - 1) > accepted

    middle = Int((i128(low) + high) >> 1)
    if @risk(middle) <= accepted { high = middle } else { low = middle + 1 }
  }

  high
}

pub spec fn Curve.risk_at(self, amount: Int) -> Int {
  if amount < @usual { return million }
  if amount >= @highest_bill { return 0 }
  max(lowest_in(@tables, amount - @usual), 1)
}
