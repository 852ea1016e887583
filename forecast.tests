import big { Integer }
import ./helpers { estimates_of, one_in_ten, suppliers }

// The plan that has all of these elements.
fn whole_plan(costs: [(Int, Int)]) -> Plan {
  Plan(estimates_of(costs), List.filled_by(costs.size, element => element))
}

test "the risk falls at each bill that can occur" {
  forecast = Forecast(Plan(suppliers, [0, 1]), one_in_ten)
  expect [21, 22, 30, 31, 52, 60, 61].map(amount => Int(forecast.risk(amount)))
    == [1_000_000, 190_000, 190_000, 100_000, 10_000, 10_000, 0]
}

test "a chance belongs to its estimate, wherever that is in the plan" {
  forecast = Forecast(Plan(suppliers, [2, 0]), [300_000, 1, 500_000, 1])
  expect [24, 33, 54, 63].map(amount => Int(forecast.risk(amount)))
    == [650_000, 300_000, 150_000, 0]
}

test "an overrun may be certain or impossible" {
  forecast = Forecast(whole_plan([(-5, 7), (3, 100), (4, 2)]), [1_000_000, 0, 500_000])
  expect [8, 9, 10, 11].map(amount => Int(forecast.risk(amount)))
    == [1_000_000, 500_000, 500_000, 0]
}

test "a bill that can occur has a risk, however unlikely it is" {
  forecast = Forecast(whole_plan(List.filled(60, (1, 1))), List.filled(60, 1))
  expect forecast.risk(119) == 1 and forecast.risk(120) == 0
}

test "overruns that total 100,000 aren't rounded" {
  forecast = Forecast(whole_plan([(0, 33_333), (0, 66_667)]), [100_000, 200_000])
  expect [33_332, 33_333, 66_666, 66_667, 99_999].map(amount => Int(forecast.risk(amount)))
    == [280_000, 200_000, 200_000, 20_000, 20_000]
}

test "bills may reach both ends of an Int" {
  (least, most) = (Int.min_value(), Int.max_value())
  forecast = Forecast(whole_plan([(least, most), (0, most), (0, 1)]), List.filled(3, 500_000))
  expect [least, least / 2, most / 2, most - 1, most].map(amount => Int(forecast.risk(amount)))
    == [875_000, 750_000, 250_000, 250_000, 0]
}

fn promised(forecast: Forecast, accepted: Int) -> (Int, Int, Int) {
  promise = forecast.promise(accepted)
  (promise.amount, promise.risk, promise.level)
}

test "accepting less risk raises the promise" {
  forecast = Forecast(Plan(suppliers, [0, 1]), one_in_ten)
  expect promised(forecast, 190_000) == (22, 190_000, 0)
  expect promised(forecast, 189_999) == (31, 100_000, 1)
  expect promised(forecast, 0) == (61, 0, 2)
}

test "a promise starts at the usual cost, and leaves out an overrun that has no chance" {
  forecast = Forecast(whole_plan([(-5, 7), (3, 100), (4, 2)]), [1_000_000, 0, 500_000])
  expect promised(forecast, 1_000_000) == (2, 1_000_000, 0)
  expect promised(forecast, 999_999) == (9, 500_000, 1)
  expect promised(forecast, 0) == (11, 0, 1)
}

test "a plan with no elements promises nothing to pay" {
  expect promised(Forecast(Plan(suppliers, []), one_in_ten), each(0, 1_000_000)) == (0, 0, 0)
  expect promised(Forecast(whole_plan([]), []), 0) == (0, 0, 0)
}

test "accepting no risk promises every overrun that has a chance" {
  expect promised(Forecast(whole_plan(List.filled(60, (1, 1))), List.filled(60, 1)), 0)
    == (120, 0, 60)
}

test "a risk that's stated a millionth too high can cost a whole overrun" {
  forecast = Forecast(whole_plan(List.filled(21, (0, 1_000))), List.filled(21, 500_000))
  expect forecast.risk(10_000) == 500_001
  expect promised(forecast, 500_000) == (11_000, 331_812, 11)
  expect promised(forecast, 500_001) == (10_000, 500_001, 10)
}

test "an overrun is only huge if it's over ten times the smaller ones' total" {
  (largest, amount) = each((1_000_001, 33_333), (1_000_000, 33_341))
  forecast = Forecast(whole_plan([(0, 33_333), (0, 66_667), (0, largest)]), [100_000, 200_000, 1])
  expect promised(forecast, 250_000) == (amount, 200_001, 1)
}

test "huge overruns are rounded up, but never past their total" {
  plan = whole_plan([(0, 4_000_000_000_000_000_000), (0, 3_000_000_000_000_000_001)])
  forecast = Forecast(plan, [100_000, 100_000])
  expect 4_000_000_000_000_000_000 <= forecast.promise(50_000).amount <= 4_000_140_000_000_000_000
  expect promised(forecast, 0) == (7_000_000_000_000_000_001, 0, 2)
}

// A route along 48 roads, and then some crossings that have these overruns and chances.
fn route_with(crossings: [(Int, Int)]) -> Forecast {
  legs = List.filled(48, (60, 150_000)) + crossings
  Forecast(whole_plan(legs.map(((overrun, _)) => (100, overrun))), legs.map(leg => leg.1))
}

test "a bridge that almost never fails doesn't spoil the promise" {
  forecast = route_with([(1_000_000_000, 1)])
  expect promised(forecast, 50_000) == (5_560, 47_782, 1)
  expect forecast.risk(5_559) == 95_592
  expect promised(forecast, 0) == (1_000_007_780, 0, 49)
}

test "two huge overruns don't spoil the promise, whether they're alike or far apart" {
  ferry = each(4_000_000_000_000_000_001, 1_000_000_007)
  expect promised(route_with([(1_000_000_007, 1), (ferry, 10_000)]), 50_000) == (5_720, 31_550, 1)
}

test "a risk doesn't rise where a huge overrun stops breaking the amount alone" {
  // Only 100 is huge. Past it, the steps are over 1,000, and 1 is rounded up to a whole one.
  growing = List.filled_by(21, at => (0, 100 << at))
  forecast = Forecast(whole_plan([(0, 1)] + growing), [900_000] + List.filled(21, 1))
  expect [0, 1, 99, 100, 101].map(amount => Int(forecast.risk(amount))) == [900_003, 21, 21, 21, 21]
}

test "a promise may be further from the usual cost than an Int can count" {
  (least, most) = (Int.min_value(), Int.max_value())
  forecast = Forecast(whole_plan([(least, most), (0, most), (0, 1)]), List.filled(3, 500_000))
  expect promised(forecast, 1_000_000) == (least, 875_000, 0)
  expect promised(forecast, 0) == (most, 0, 3)
}

test "an accepted risk that's out of range is refused" {
  accepted = each(Int.min_value(), -1, 1_000_001, Int.max_value())
  forecast = Forecast(Plan(suppliers, [0, 1]), one_in_ten)
  expect forecast.promise(accepted) fails :risk_out_of_range(accepted)
}

test "bad chances are refused, even for elements that aren't in the plan" {
  plan = Plan(suppliers, [0])
  expect Forecast(plan, [0, 0, 0]) fails :wrong_count(3, 4)
  expect Forecast(plan, [0, 0, 0, 0, -1]) fails :wrong_count(5, 4)
  expect Forecast(plan, [0, 1_000_001, -1, 0]) fails :chance_out_of_range(1, 1_000_001)
  expect Forecast(plan, [0, 0, 0, -1]) fails :chance_out_of_range(3, -1)
}

fn rounded(forecast: Forecast, accepted: Int, unit: Int) -> (Int, Int, Int) {
  promise = forecast.promise_rounded(accepted, unit)
  (promise.amount, promise.risk, promise.level)
}

test "a round figure has its own risk and level" {
  forecast = Forecast(Plan(suppliers, [0, 1]), one_in_ten)
  expect rounded(forecast, 190_000, each(1, 11)) == (22, 190_000, 0)
  expect rounded(forecast, 190_000, each(4, 12)) == (24, 190_000, 1)
  expect rounded(forecast, 190_000, 35) == (35, 100_000, 1)
  expect rounded(forecast, 50_000, 13) == (52, 10_000, 1)
  expect rounded(forecast, 50_000, 11) == (55, 10_000, 2)
}

test "a route's round figure only covers its bridge if no risk is accepted" {
  forecast = route_with([(1_000_000_000, 1)])
  expect rounded(forecast, 50_000, 300) == (5_700, 9_054, 1)
  expect rounded(forecast, 1, 300) == (7_800, 1, 1)
  expect rounded(forecast, 0, 300) == (1_000_008_000, 0, 49)
}

test "a round figure may be negative or zero" {
  forecast = Forecast(whole_plan([(-17, 30)]), [100_000])
  expect rounded(forecast, 100_000, 5) == (-15, 100_000, 1)
  expect rounded(forecast, 100_000, 100) == (0, 100_000, 1)
  expect rounded(Forecast(whole_plan([]), []), 100_000, 300) == (0, 0, 0)
}

test "counting in cents doesn't raise a promise" {
  forecast = Forecast(whole_plan([(1_000_000, 500_000), (0, 200_000)]), [100_000, 100_000])
  expect promised(forecast, 50_000) == (1_500_000, 10_000, 1)
  expect rounded(forecast, 50_000, each(10_000, 100_000)) == (1_500_000, 10_000, 1)
}

test "counting in cents doesn't raise the promise of a route with a bridge" {
  route = whole_plan(List.filled(48, (10_000, 6_000)) + [(10_000, 100_000_000_000)])
  expect promised(Forecast(route, List.filled(48, 150_000) + [1]), 50_000) == (556_000, 47_782, 1)
}

test "a huge promise is rounded exactly" {
  forecast = Forecast(whole_plan([(4_000_000_000_000_000_600, 5_000)]), [10_000])
  expect rounded(forecast, 50_000, 1_000) == (4_000_000_000_000_001_000, 10_000, 1)
}

test "a closer multiple is passed over if its risk isn't accepted" {
  forecast = Forecast(Plan(suppliers, [0, 1]), one_in_ten)
  expect rounded(forecast, 50_000, 10) == (60, 10_000, 2)
  expect rounded(forecast, 999_999, 10) == (30, 190_000, 1)
}

test "a figure may be above the cost with every overrun, and has that cost's level" {
  forecast = Forecast(Plan(suppliers, [0, 1]), one_in_ten)
  expect rounded(forecast, 50_000, 61) == (61, 0, 2)
  expect rounded(forecast, 50_000, each(31, 62)) == (62, 0, 2)
  expect rounded(forecast, 50_000, 100) == (100, 0, 2)
  expect rounded(forecast, 50_000, Int.max_value()) == (Int.max_value(), 0, 2)
  expect rounded(forecast, 0, 10) == (70, 0, 2)
  expect rounded(Forecast(whole_plan([(19, 5)]), [10_000]), 50_000, 25) == (25, 0, 1)
}

test "a short, steady plan gets a round figure" {
  plan = whole_plan([(101_300, 4_000), (98_450, 0), (110_000, 5_500)])
  forecast = Forecast(plan, List.filled(3, 150_000))
  expect promised(forecast, 50_000) == (315_250, 22_500, 1)
  expect rounded(forecast, 50_000, 10_000) == (320_000, 0, 2)
}

test "a fixed price gets a round figure, unless that wouldn't fit in an Int" {
  (price, accepted, unit, expected): (Int, Int, Int, (Int, Int, Int)) = each(
    (22, 50_000, 10, (30, 0, 0)),
    (22, 1_000_000, 10, (20, 1_000_000, 0)),
    (27, 1_000_000, 10, (30, 0, 0)),
    (9_223_372_036_854_775_800, 50_000, 1_000, (9_223_372_036_854_775_800, 0, 0)),
  )

  expect rounded(Forecast(whole_plan([(price, 0)]), [0]), accepted, unit) == expected
}

test "a figure's level counts an overrun that has no chance" {
  forecast = Forecast(whole_plan([(7, 1), (0, 2)]), [500_000, 0])
  expect rounded(forecast, 0, 10) == (10, 0, 2)
}

test "accepting any risk lets a promise round down, though not in a tie" {
  forecast = Forecast(Plan(suppliers, [0, 1]), one_in_ten)
  expect rounded(forecast, 1_000_000, 10) == (20, 1_000_000, 0)
  expect rounded(forecast, 1_000_000, 4) == (24, 190_000, 1)

  // 20 is closer, though it's above the cost with every overrun.
  expect rounded(Forecast(whole_plan([(18, 1)]), [1]), 1_000_000, 10) == (20, 0, 1)
}

test "a multiple beyond either end of an Int is passed over" {
  (least, most) = (Int.min_value(), Int.max_value())
  forecast = Forecast(whole_plan([(least, most), (0, most), (0, 1)]), List.filled(3, 500_000))
  expect rounded(forecast, 1_000_000, 10) == (least + 8, 750_000, 1)
  expect rounded(forecast, 1_000_000, most) == (-most, 750_000, 1)
  expect rounded(forecast, 0, each(2, 10, most)) == (most, 0, 3)
  expect rounded(Forecast(whole_plan([(least, 1)]), [0]), 1_000_000, 10) == (least + 8, 0, 1)
}

test "a unit below 1 is refused, after the accepted risk" {
  unit = each(Int.min_value(), -5, 0)
  forecast = Forecast(Plan(suppliers, [0, 1]), one_in_ten)
  expect forecast.promise_rounded(50_000, unit) fails BadUnit { unit }
  expect forecast.promise_rounded(-1, unit) fails BadChance.risk_out_of_range(-1)
}

test "each refusal says what was wrong" {
  expect "{BadUnit { unit: -5 }}" == "the unit is -5, and should be at least 1"
  expect "{BadChance.wrong_count(1, 4)}" == "the number of chances is 1, and should be 4"
  expect "{BadChance.chance_out_of_range(2, -1)}"
    == "element 2 has a chance of -1, which isn't from 0 to 1,000,000"
  expect "{BadChance.risk_out_of_range(-1)}"
    == "the accepted risk is -1, which isn't from 0 to 1,000,000"
}

// One way that things can go. Its chance is exactly `weight` out of a million for each element.
data Outcome { bill: i128, weight: Integer }

// The model lists every way that things can go.
fn outcomes_of(plan: Plan, chances: [Int]) -> List<Outcome> {
  var outcomes: List<Outcome> = [Outcome { bill: plan.usual_cost, weight: Integer.from_int(1) }]
  for at, element in plan.elements {
    outcomes = outcomes.flat_map(before => [
      Outcome { bill: before.bill, weight: before.weight.mul_int(1_000_000 - chances[element]) },
      Outcome {
        bill: before.bill + plan.overruns[at],
        weight: before.weight.mul_int(chances[element]),
      },
    ])
  }

  outcomes
}

// The true risk, rounded up to a millionth.
fn model_risk(outcomes: [Outcome], amount: i128) -> Int {
  var above = Integer.from_int(0), all = Integer.from_int(0)
  for outcome in outcomes {
    all = all.add(outcome.weight)
    if outcome.bill > amount { above = above.add(outcome.weight) }
  }

  above.mul_int(1_000_000).div_rounded(all, :ceiling)?.to_int() else panic("a risk is small")
}

// The amounts at which the true risk falls, and those just before, in ascending order.
fn telling_amounts(outcomes: [Outcome]) -> List<Int> {
  outcomes.flat_map(outcome => [Int(outcome.bill) - 1, Int(outcome.bill)]).sorted()
}

// The risk of this amount may be that of one which is lower by this much.
fn model_slack(plan: Plan, amount: Int) -> i128 {
  var total = plan.overruns.sum(overrun => i128(overrun))
  for overrun in plan.overruns {
    smaller = plan.overruns.filter(other => other < overrun).sum(other => i128(other))
    if overrun > 10 * smaller and plan.usual_cost + overrun > amount { total = min(total, smaller) }
  }

  if total > 100_000 { total * plan.elements.size / 100_000 } else { 0 }
}

fn expect_true_risks(plan: Plan, chances: [Int]) {
  forecast = Forecast(plan, chances)
  outcomes = outcomes_of(plan, chances)
  var before = 1_000_000
  for amount in telling_amounts(outcomes) {
    slack = model_slack(plan, amount)
    risk = forecast.risk(amount)
    expect model_risk(outcomes, amount) <= risk <= model_risk(outcomes, amount - slack) + 1
    expect (risk == 0) == (model_risk(outcomes, amount) == 0)
    expect risk <= before
    before = risk
  }
}

// Tries each risk at which the promise could change, from the most accepted to the least.
fn expect_lowest_promises(plan: Plan, chances: [Int]) {
  forecast = Forecast(plan, chances)
  outcomes = outcomes_of(plan, chances)
  stated = telling_amounts(outcomes).map(amount => Int(forecast.risk(amount)))
  var before = plan.usual_cost
  for accepted in reverse stated.flat_map(risk => [max(risk - 1, 0), risk]).sorted() {
    Promise { amount, risk, level } = forecast.promise(accepted)
    expect model_risk(outcomes, amount) <= risk <= accepted and risk == forecast.risk(amount)
    expect amount == plan.usual_cost or forecast.risk(amount - 1) > accepted
    expect before <= amount <= plan.usual_cost + plan.overruns.sum()
    expect plan.worst_cost(level) >= amount and (level == 0 or plan.worst_cost(level - 1) < amount)
    before = amount
  }
}

// The model tries the multiples on both sides of the unrounded promise, and some further out.
fn model_round_figure(forecast: Forecast, accepted: Int, unit: Unit) -> Int {
  unrounded = forecast.promise(accepted).amount
  multiples = List.filled_by(7, at => (unrounded / unit + at - 3) * unit)
  allowed = multiples.filter(amount => forecast.risk(amount) <= accepted)
  allowed.min_by(amount => ((amount - unrounded).abs(), -amount)) else unrounded
}

// Tries each risk at which the promise could change, from the most accepted to the least.
fn expect_round_promises(plan: Plan, chances: [Int], unit: Unit) {
  forecast = Forecast(plan, chances)
  outcomes = outcomes_of(plan, chances)
  stated = telling_amounts(outcomes).map(amount => Int(forecast.risk(amount)))
  var before = Int.min_value()
  for accepted in reverse stated.flat_map(risk => [max(risk - 1, 0), risk]).sorted() {
    Promise { amount, risk, level } = forecast.promise_rounded(accepted, unit)
    expect amount % unit == 0 and amount == model_round_figure(forecast, accepted, unit)
    expect model_risk(outcomes, amount) <= risk <= accepted and risk == forecast.risk(amount)
    dearest = plan.usual_cost + plan.overruns.sum()
    expect before <= amount < dearest + unit
    covered = min(amount, dearest)
    expect plan.worst_cost(level) >= covered
      and (level == 0 or plan.worst_cost(level - 1) < covered)
    expect forecast.promise_rounded(accepted, 1) == forecast.promise(accepted)
    before = amount
  }
}

type Few<T> = List<T> where it.size <= 5

test "small overruns have the risks and promises of trying every outcome" (
  elements: Few<(i8, u8, Millionths)>,
) {
  plan = whole_plan(elements.map(((usual, overrun, _)) => (Int(usual), Int(overrun))))
  chances = elements.map(element => Int(element.2))
  expect_true_risks(plan, chances)
  expect_lowest_promises(plan, chances)
}

// Five of these can be added up, and shifting one right gives an overrun of any magnitude.
type Large = Int where 0 <= it <= 1 << 60
type Shift = Int where 0 <= it <= 50

test "large overruns have risks and promises within the allowed slack" (
  elements: Few<(i32, Large, Millionths)>,
  shift: Shift,
) {
  plan = whole_plan(elements.map(((usual, overrun, _)) => (Int(usual), overrun >> shift)))
  chances = elements.map(element => Int(element.2))
  expect_true_risks(plan, chances)
  expect_lowest_promises(plan, chances)
}

test "overruns of very different sizes have risks and promises within the allowed slack" (
  elements: Few<(i32, Large, Shift, Millionths)>,
) {
  plan = whole_plan(elements.map(((usual, overrun, shift, _)) => (Int(usual), overrun >> shift)))
  chances = elements.map(element => Int(element.3))
  expect_true_risks(plan, chances)
  expect_lowest_promises(plan, chances)
}

test "a small round figure is the closest multiple that can be promised" (
  elements: Few<(i8, u8, Millionths)>,
  unit: u8,
) {
  plan = whole_plan(elements.map(((usual, overrun, _)) => (Int(usual), Int(overrun))))
  expect_round_promises(plan, elements.map(element => Int(element.2)), Int(unit) + 1)
}

test "a large round figure is the closest multiple that can be promised" (
  elements: Few<(i32, Large, Millionths)>,
  unit: Large,
  shift: Shift,
) {
  plan = whole_plan(elements.map(((usual, overrun, _)) => (Int(usual), overrun >> shift)))
  expect_round_promises(plan, elements.map(element => Int(element.2)), (unit >> shift) / 2 + 1)
}

type Factor = Int where 1 <= it <= 1 << 20

test "a plan's risks, promises and levels don't depend on the unit that it's counted in" (
  elements: Few<(i32, Large, Shift, Millionths)>,
  factor: Factor,
  unit: u32,
) {
  costs = elements.map(((usual, overrun, shift, _)) => (Int(usual), overrun >> (20 + shift / 2)))
  chances = elements.map(element => Int(element.3))
  plan = whole_plan(costs)
  scaled_plan = whole_plan(costs.map(((usual, overrun)) => (factor * usual, factor * overrun)))
  (dollars, cents) = (Forecast(plan, chances), Forecast(scaled_plan, chances))
  for amount in telling_amounts(outcomes_of(plan, chances)) {
    risk = dollars.risk(amount)
    expect cents.risk(factor * amount) == risk
    (unrounded, its_risk, level) = promised(dollars, risk)
    expect promised(cents, risk) == (factor * unrounded, its_risk, level)
    figure = rounded(dollars, risk, Int(unit) + 1)
    expect rounded(cents, risk, factor * (Int(unit) + 1)) == (factor * figure.0, figure.1, figure.2)
  }
}
