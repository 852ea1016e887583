import random
import ./test/solvers { cheapest_few }

// Bertsimas and Sim's formula as they gave it, with no threshold skipped.
fn model_best_costs(estimates: [Estimate], team_size: Size, levels: [Size]) -> List<Int> {
  var best = List.filled(levels.size, Int.max_value())
  for threshold in estimates.map(estimate => Int(estimate.overrun)) + [0] {
    costs = estimates.map(estimate => estimate.usual + max(estimate.overrun - threshold, 0))
    total = cheapest_few(team_size, costs).sum(element => costs[element])
    for at, allowed in levels { best[at] = min(best[at], allowed * threshold + total) }
  }

  best
}

// The riskier elements tend to be cheaper, so that the best team changes from level to level.
fn market(seed: u64, count: Size, spread: Int) -> List<Estimate> {
  var rng = random.new(seed)
  List.filled_by(count, _ => {
    overrun = rng.below(spread)
    Estimate { usual: rng.below(spread / 2) - overrun / 2, overrun }
  })
}

fn search_teams(estimates: [Estimate], team_size: Size, levels: [Size]) -> (List<Int>, Int) {
  var calls = 0
  choices = best_choices(estimates, levels, costs => {
    calls += 1
    cheapest_few(team_size, costs)
  })

  (choices.map(choice => choice.worst_cost), calls)
}

type Level = Size where it <= 12

test "skipping ranges loses nothing" (seed: u64, has_ties: Bool, team_size: Level, level: Level) {
  estimates = market(seed, 40, if has_ties { 12 } else { 100_000 })
  different = Set.of(estimates.map(estimate => estimate.overrun)).size
  all_levels = List.filled_by(level + 1, allowed => Size(allowed))
  for levels in [all_levels, copy all_levels[level..]] {
    (worst_costs, calls) = search_teams(estimates, team_size, levels)
    expect worst_costs == model_best_costs(estimates, team_size, levels)
    expect calls <= 2 * different
  }
}

test "few of 2,000 thresholds need a call" {
  estimates = market(1, 2000, 1_000_000_000)
  expect search_teams(estimates, 20, [5]).1 <= 30
  expect search_teams(estimates, 20, List.filled_by(21, allowed => Size(allowed))).1 <= 150
}

test "answers that improve one threshold at a time don't take a call each" {
  estimates = List.filled_by(2000, risk => Estimate { usual: -risk, overrun: 2 * risk })
  (worst_costs, calls) = search_teams(estimates, 1, [1])
  expect worst_costs == [0] and calls <= 30
}

test "one call is enough if nothing may overrun, or the usual plan can't" {
  expect search_teams(market(1, 50, 1000), 5, [0]).1 == 1
  safe = [Estimate { usual: 1, overrun: 0 }, Estimate { usual: 2, overrun: 9 }]
  expect search_teams(safe, 1, [0, 1, 2]) == ([1, 1, 1], 1)
}
