// Finding where a test starts to pass, by halving a range of amounts.

must only panic explicitly

// Returns an amount that passes when the one below it doesn't. `high` is taken to pass, and
// anything below `low` to fail. If passing amounts are all above failing ones, it's the lowest that
// passes.
pub fn first_passing(low: Int, high: Int, passes: pure fn(Int) -> Bool) -> Int {
  proved require low <= high
  claim low <= result <= high
  claim (result == high or passes(result)) and (result == low or not passes(result - 1))

  var from = low, to = high
  while from < to {
    decreases to - from
    invariant low <= from <= to <= high

    // The top of the range passes, and the amount just below the range doesn't.
    invariant (to == high or passes(to)) and (from == low or not passes(from - 1))

    middle = Int((i128(from) + to) >> 1)
    if passes(middle) { to = middle } else { from = middle + 1 }
  }

  to
}
