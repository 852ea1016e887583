import random

// The table's risk and the bound for each number of steps.
fn compared(steps: [Int], chances: [Int], beyond: Fine, stride: Stride) -> List<(Int, Int)> {
  bound = risks_of(steps, chances, beyond, stride)
  table = tail.risks_of(steps, chances, beyond)
  List.filled_by(
    table.size,
    at => (table[at], bound.get(at / stride) else beyond.ceil_div(tail.fine)),
  )
}

test "a stride of several steps rounds each overrun down" {
  expect risks_of([5, 2], [500_000, 100_000], 0, 1)
    == [550_000, 550_000, 500_000, 500_000, 500_000, 50_000, 50_000]
  expect risks_of([5, 2], [500_000, 100_000], 0, 2) == [550_000, 500_000, 50_000]
  expect risks_of([5, 2], [500_000, 100_000], 0, 3) == [500_000]
}

test "the bound is never above the table, and is within a millionth at a stride of 1" (
  seed: u64,
  count: u8,
  highest_chance: Millionths,
  beyond: Fine,
) {
  var rng = random.new(seed)
  steps = List.filled_by(count, _ => rng.below(9))
  chances = List.filled_by(count, _ => max(highest_chance - rng.below(highest_chance / 2 + 1), 1))
  expect compared(steps, chances, beyond, 1).all(((risk, bound)) => risk - 1 <= bound <= risk)
  expect compared(steps, chances, beyond, 3).all(((risk, bound)) => bound <= risk)
}

test "the bound stays above the chance of a huge overrun while a higher total can occur" {
  bound = risks_of(List.filled(1000, 1), List.filled(1000, 150_000), 10_000 * tail.fine, 1)
  expect bound.size == 1000 and bound[250..].all(risk => risk == 10_001)
}
