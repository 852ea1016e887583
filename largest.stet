// The total of a list's largest few numbers, and the bounds that a threshold puts on it. This file
// is only for proofs, and none of it is compiled.

// The items in ascending order. This can't call `sorted`, which only takes lists that code can
// hold.
pub spec fn in_order<T: Exact + Ordered>(items: [T]) -> [T] {
  opaque

  claim result.size == items.size and is_permutation(result, items)
  claim result.sorted((a, b) => a < b)

  last = items.last() else return []
  earlier = in_order(items[..items.size - 1])
  at = earlier.find_where(item => item > last) else earlier.size
  earlier[..at] + [last] + earlier[at..]
}

// The total of the `count` largest numbers, or of all of them if there are fewer.
pub spec fn largest_total(numbers: [Int], count: Int) -> Int {
  in_order(numbers)[numbers.size - count.clamp(0, numbers.size)..].sum()
}

// The largest number that's left once the `count` largest are taken, or 0 if none is left.
pub spec fn next_largest(numbers: [Int], count: Int) -> Int {
  if 0 <= count < numbers.size { in_order(numbers)[numbers.size - 1 - count] } else { 0 }
}

// Adds up how far above `low` the numbers are, counting only those that reach `high`.
pub spec fn excess(numbers: [Int], low: Int, high: Int) -> Int {
  numbers.sum(number => if number >= high { number - low } else { 0 })
}

// This is why a range of thresholds can be skipped.
pub proof fn range_bounds_from_below(numbers: [Int], count: Int, low: Int, high: Int) {
  require (every number in numbers { number >= 0 }), count >= 0
  require 0 <= low <= next_largest(numbers, count) < high
  claim count * low + excess(numbers, low, high) <= largest_total(numbers, count)

  ascending = in_order(numbers)
  cut = numbers.size - count.clamp(0, numbers.size)
  excess_splits(numbers, cut, low, high)
  each_is_at_least(ascending[cut..], low, high)
}

// And this is why a single threshold never has to be split.
pub proof fn threshold_bounds_from_above(numbers: [Int], count: Int, low: Int, high: Int) {
  require count >= 0, 0 <= low <= high, every number in numbers { number <= low or number >= high }
  claim largest_total(numbers, count) <= count * low + excess(numbers, low, high)

  ascending = in_order(numbers)
  cut = numbers.size - count.clamp(0, numbers.size)
  excess_splits(numbers, cut, low, high)
  each_is_at_most(ascending[cut..], low, high)
}

proof fn excess_splits(numbers: [Int], cut: Int, low: Int, high: Int) {
  require 0 <= cut <= numbers.size
  claim excess(numbers, low, high)
    == excess(in_order(numbers)[..cut], low, high) + excess(in_order(numbers)[cut..], low, high)

  // Sorting doesn't change the excess.
  permutation_sum(in_order(numbers), numbers, number => if number >= high {
    number - low
  } else {
    0
  })
}

proof fn each_is_at_least(numbers: [Int], low: Int, high: Int) {
  require every number in numbers { number >= low }
  claim numbers.size * low + excess(numbers, low, high) <= numbers.sum()

  if numbers.size > 0 { each_is_at_least(numbers[..numbers.size - 1], low, high) }
}

proof fn each_is_at_most(numbers: [Int], low: Int, high: Int) {
  require every number in numbers { number <= low or number >= high }
  claim numbers.sum() <= numbers.size * low + excess(numbers, low, high)

  if numbers.size > 0 { each_is_at_most(numbers[..numbers.size - 1], low, high) }
}
