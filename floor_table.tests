import random
import ./hazards { Hazard }
import ./tail { Fine }

// Each pair is an overrun and its chance.
fn tier_with(hazards: [(Int, Int)], beyond: Fine) -> Tier {
  Tier { step: 1, hazards: hazards.map(((overrun, chance)) => Hazard { overrun, chance }), beyond }
}

// The table's risk and the floor for each number of steps.
fn compared(tier: Tier, stride: Stride) -> List<(Int, Int)> {
  floor = floors_of(tier, stride)
  table = tail.risks_of(tier)
  List.filled_by(
    table.size,
    at => (table[at], floor.get(at / stride) else tier.beyond.ceil_div(tail.fine)),
  )
}

test "a stride of several steps rounds each overrun down" {
  tier = tier_with([(5, 500_000), (2, 100_000)], 0)
  expect floors_of(tier, 1) == [550_000, 550_000, 500_000, 500_000, 500_000, 50_000, 50_000]
  expect floors_of(tier, 2) == [550_000, 500_000, 50_000]
  expect floors_of(tier, 3) == [500_000]
}

test "the floor is never above the table, and is within a millionth at a stride of 1" (
  seed: u64,
  count: u8,
  highest_chance: Millionths,
  beyond: Fine,
) {
  var rng = random.new(seed)
  steps = List.filled_by(count, _ => rng.below(9))
  chances = List.filled_by(count, _ => max(highest_chance - rng.below(highest_chance / 2 + 1), 1))
  tier = tier_with(List.filled_by(count, at => (steps[at], chances[at])), beyond)
  expect compared(tier, 1).all(((risk, floor)) => risk - 1 <= floor <= risk)
  expect compared(tier, 3).all(((risk, floor)) => floor <= risk)
}

test "the floor stays above the chance of a huge overrun while a higher total can occur" {
  floor = floors_of(tier_with(List.filled(1000, (1, 150_000)), 10_000 * tail.fine), 1)
  expect floor.size == 1000 and floor[250..].all(entry => entry == 10_001)
}
