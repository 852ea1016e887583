// Times the package on routes across a square grid of one-way streets, where nearly every street
// has a different overrun. Its arguments are the grid's width and the most overruns to allow.
import overruns { Estimate }
import random

// Street 2c leads into crossing c from the west, and street 2c + 1 from the north.
fn cheapest_route(width: Int, costs: [Int]) -> List<Int> {
  crossings = width * width
  var totals = List.filled(crossings, 0), arrivals = List.filled(crossings, 0)
  for crossing in 1..crossings {
    var west = Int.max_value(), north = Int.max_value()
    if crossing % width > 0 { west = totals[crossing - 1] + costs[2 * crossing] }
    if crossing >= width { north = totals[crossing - width] + costs[2 * crossing + 1] }
    totals[crossing] = min(west, north)
    arrivals[crossing] = if west <= north { 2 * crossing } else { 2 * crossing + 1 }
  }

  var route = List<Int>(), at = crossings - 1
  while at > 0 {
    route.push(arrivals[at])
    at -= if arrivals[at] % 2 == 0 { 1 } else { width }
  }

  route
}

type Meter { started: MonotonicTime, calls: Int = 0, solving: Duration = 0s }

fn Meter.solve(edit self, width: Int, costs: [Int]) -> List<Int> {
  started = Clock.monotonic()
  route = cheapest_route(width, costs)
  @solving += Clock.monotonic() - started
  @calls += 1
  route
}

fn Meter.report(self, name: Str, outcome: Str) {
  own_time = Clock.monotonic() - @started - @solving
  Console.print(
    "{name}: {outcome} after {@calls} calls, with "
      + "{@solving.ms()} ms in the solver and {own_time.ms()} ms in the package"
  )
}

data Usage {}

Usage is Shown {
  fn text(self) -> LogLine {
    "usage: bench WIDTH ALLOWED, where WIDTH >= 1 and ALLOWED >= 0"
  }
}

fn main() {
  numbers = Env.args().map(argument => argument.to_int())
  [some(width), some(allowed)] = numbers else fail Usage {}
  if width < 1 or allowed < 0 { fail Usage {} }

  var rng = random.new(1)
  estimates = List.filled_by(2 * width * width, _ => {
    Estimate { usual: rng.below(1_000_000_000), overrun: rng.below(1_000_000_000) }
  })

  var one = Meter { started: Clock.monotonic() }
  choice = overruns.choose(estimates, allowed, costs => one.solve(width, costs))
  one.report("choose", "worst cost {choice.worst_cost}")

  var each_level = Meter { started: Clock.monotonic() }
  choices = overruns.choose_up_to(estimates, allowed, costs => each_level.solve(width, costs))
  each_level.report("choose_up_to", "worst cost {choices[allowed].worst_cost}")

  // Each street is late 15% of the time, and a risk of 5% is accepted.
  chances = List.filled(estimates.size, 150_000)
  var by_risk = Meter { started: Clock.monotonic() }
  quote = overruns.choose_by_risk(estimates, chances, 50_000, allowed, costs => {
    by_risk.solve(width, costs)
  })

  by_risk.report("choose_by_risk", "promise {quote.promise.amount} at level {quote.promise.level}")
}
