// Promises at full size: plans of 1,000 elements, and every level among a million candidates.
import overruns { Estimate, Forecast, Plan }
import ./solvers { cheapest_few }

data WrongAnswer { what: Text }
data TooSlow { took: Duration }

// A promise should take a second at most. This leaves room for a slow or busy machine.
const time_limit = 5s

fn timed_forecast(amounts: [Int], chance: Int) -> Forecast {
  estimates = amounts.map(overrun => Estimate { usual: 0, overrun })
  plan = Plan(estimates, List.filled_by(estimates.size, element => element))
  started = Clock.monotonic()
  forecast = Forecast(plan, List.filled(estimates.size, chance))
  _ = forecast.promise(50_000)
  took = Clock.monotonic() - started
  if took > time_limit { fail TooSlow { took } }
  forecast
}

// With equal overruns, the risks are the binomial distribution's. Floats are close enough for it.
fn check_equal_overruns(overrun: Int) {
  forecast = timed_forecast(List.filled(1000, overrun), 150_000)
  var exactly = (0.85).powi(1000), above = 1.0
  for late in 0..1000 {
    above -= exactly
    exactly *= F64(1000 - late) / F64(late + 1) * 0.15 / 0.85

    // Any rounding of the overruns has to stay within a whole one for this to hold.
    risk = F64(forecast.risk((late + 1) * overrun - 1))
    if not above * 1e6 - 1e-3 <= risk <= above * 1e6 + 2.0 or risk == 0.0 {
      fail WrongAnswer { what: "a risk of {risk} that more than {late} overrun by {overrun}" }
    }
  }
}

// Of 1,000 overruns of 100, more than 169 happen under 5% of the time, and the next round figure
// covers 171.
fn check_round_figure() {
  forecast = timed_forecast(List.filled(1000, 100), 150_000)
  promise = forecast.promise_rounded(50_000, 300)
  if (promise.amount, promise.risk, promise.level) != (17_100, forecast.risk(17_100), 171) {
    fail WrongAnswer { what: "{promise} in a unit of 300" }
  }
}

fn check_one_huge_overrun() {
  amounts = List.filled_by(1000, at => if at == 0 { 1 << 62 } else { at })
  forecast = timed_forecast(amounts, 150_000)
  slack = amounts.sum() / 100
  if not 1 << 62 <= forecast.promise(50_000).amount <= (1 << 62) + slack
      or forecast.promise(0).amount != amounts.sum() {
    fail WrongAnswer { what: "a promise with one huge overrun" }
  }
}

// Each huge overrun takes a table of its own. This has 1,000 elements, and about as many full
// tables as fit in an Int, with most of the elements either below all of them or above.
fn check_many_huge_overruns(is_most_small: Bool) {
  var amounts = List.filled_by(if is_most_small { 991 } else { 1 }, at => 100_001 + at)
  for _ in 0..9 { amounts.push(10 * amounts.sum() + 1) }
  amounts.grow_to(1000, 10 * amounts.sum() + 1)
  amounts.reverse()
  forecast = timed_forecast(amounts, 1)
  if forecast.promise(50_000).amount != 0 or forecast.promise(0).amount != amounts.sum() {
    fail WrongAnswer { what: "a promise with many huge overruns" }
  }
}

// Candidate i usually costs -i, and may overrun by 4i. If no risk is accepted, 0 to 9 are best.
fn check_every_level() {
  estimates = List.filled_by(1_000_000, i => Estimate { usual: -i, overrun: 4 * i })
  chances = List.filled(estimates.size, 100_000)
  chosen = overruns.choose_by_risk(estimates, chances, 0, Int.max_value(), cheapest_ten)
  if chosen.promise.amount != 3 * 45 {
    fail WrongAnswer { what: "{chosen.promise} at every level" }
  }

  // If every risk is accepted, the ten with the lowest usual costs promise -9,999,945.
  levels = Int.max_value()
  tens = overruns.choose_by_risk_rounded(estimates, chances, 1_000_000, levels, 10, cheapest_ten)
  if tens.promise.amount != -9_999_940 {
    fail WrongAnswer { what: "{tens.promise} at every level, in tens" }
  }
}

fn cheapest_ten(costs: [Int]) -> List<Int> { cheapest_few(10, costs) }

fn main() {
  check_equal_overruns(100)
  check_equal_overruns(9_000_000_000_000_001)
  check_round_figure()
  check_one_huge_overrun()
  check_many_huge_overruns(true)
  check_many_huge_overruns(false)
  check_every_level()
}
