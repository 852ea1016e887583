// Chooses large plans by risk at every level, where the solver returns thousands of plans.
import overruns { Estimate, Forecast }
import random
import /test/solvers { cheapest_few }

data WrongAnswer { what: Text }
data TooSlow { what: Text, took: Duration }

fn cheapest_half(costs: [Int]) -> List<Int> { cheapest_few(costs.size / 2, costs) }

fn check_half_of_ten_thousand() {
  estimates = List.filled_by(10_000, i => {
    Estimate { usual: 7_919 * i * i % 1_000_003, overrun: i * i * i % 999_983 }
  })

  chances = List.filled(estimates.size, 150_000)
  started = Clock.monotonic()
  promise =
    overruns.choose_by_risk(estimates, chances, 50_000, Int.max_value(), cheapest_half).promise
  took = Clock.monotonic() - started
  if took > 45s { fail TooSlow { what: "picking 5,000 of 10,000", took } }
  if (promise.amount, promise.risk, promise.level) != (1_635_422_523, 49_837, 405) {
    fail WrongAnswer { what: "{promise} for 5,000 of 10,000" }
  }
}

fn drawn_estimates(edit rng: random.Rng) -> List<Estimate> {
  List.filled_by(2_000, _ => Estimate {
    usual: rng.below(1_000_000),
    overrun: rng.below(1_000_000),
  })
}

// The solver returns about 300 different plans for those estimates. Choosing among them mustn't
// take as long as 100 forecasts.
fn check_few_forecasts(
  what: Str,
  estimates: [Estimate],
  chances: [Int],
  accepted: Int,
  unit: Int,
  solve: fn([Int]) -> List<Int>,
) {
  levels = Int.max_value()
  started = Clock.monotonic()
  chosen = overruns.choose_by_risk_rounded(estimates, chances, accepted, levels, unit, solve)
  took = Clock.monotonic() - started
  if Forecast(chosen.plan, chances).promise_rounded(accepted, unit) != chosen.promise {
    fail WrongAnswer { what }
  }

  one_forecast = Clock.monotonic() - started - took
  if took > one_forecast * 100 { fail TooSlow { what, took } }
}

// The figures may differ or all tie, and the best plan may come anywhere in the search.
fn check_risks_and_units() {
  var rng = random.new(1)
  for accepted in [0, 1, 50_000, 999_999, 1_000_000] {
    for (highest_chance, unit) in [(10_000, 1), (1_000_000, 1), (300_000, 1_000_000_000)] {
      estimates = drawn_estimates(edit rng)
      chances = List.filled_by(estimates.size, _ => 1 + rng.below(highest_chance))
      what = "accepting {accepted} in {unit}s, with chances up to {highest_chance}"
      check_few_forecasts(what, estimates, chances, accepted, unit, cheapest_half)
    }
  }
}

// Every plan ends with a ferry, and the figures tie so far above the roads' likely bills that each
// risk is only a hair above the ferry's chance.
fn check_shared_ferry() {
  var rng = random.new(0)
  roads = drawn_estimates(edit rng)
  estimates = roads + [Estimate { usual: 0, overrun: 1 << 60 }]
  chances = List.filled(roads.size, 150_000) + [10_000]
  check_few_forecasts("a shared ferry", estimates, chances, 50_000, 600_000_000, costs => {
    cheapest_half(costs[..roads.size]) + [roads.size]
  })
}

fn main() {
  check_shared_ferry()
  check_risks_and_units()
  check_half_of_ten_thousand()
}
