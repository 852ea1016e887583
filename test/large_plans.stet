// Chooses large plans by risk at every level, where the solver returns thousands of plans.
import overruns { Estimate }
import sorted

data WrongAnswer { what: Text }
data TooSlow { what: Text, took: Duration }

fn cheapest_half(costs: [Int]) -> List<Int> {
  var elements = List.filled_by(costs.size, element => element)
  sorted.select_nth(edit elements, costs.size / 2, (a, b) => (costs[a], a) < (costs[b], b))
  copy elements[..costs.size / 2]
}

fn check_half_of_ten_thousand() {
  estimates = List.filled_by(10_000, i => {
    Estimate { usual: 7_919 * i * i % 1_000_003, overrun: i * i * i % 999_983 }
  })

  chances = List.filled(estimates.size, 150_000)
  started = Clock.monotonic()
  promise =
    overruns.choose_by_risk(estimates, chances, 50_000, Int.max_value(), cheapest_half).promise
  took = Clock.monotonic() - started
  if took > 45s { fail TooSlow { what: "picking 5,000 of 10,000", took } }
  if (promise.amount, promise.risk, promise.level) != (1_635_422_523, 49_837, 405) {
    fail WrongAnswer { what: "{promise} for 5,000 of 10,000" }
  }
}

fn main() { check_half_of_ten_thousand() }
