// The estimates, solvers and checks that several files of tests use.
import ./overruns { Estimate, Forecast, Plan, Promise, Quote }
import ./test/solvers { cheapest_few }

// Each pair is a usual cost and an overrun.
pub fn estimates_of(costs: [(Int, Int)]) -> List<Estimate> {
  costs.map(((usual, overrun)) => Estimate { usual, overrun })
}

pub const suppliers = estimates_of([(10, 30), (12, 9), (14, 9), (22, 0)])
pub const one_in_ten: List<Int> = [100_000, 100_000, 100_000, 100_000]

pub fn cheapest_one(costs: [Int]) -> List<Int> { cheapest_few(1, costs) }

pub fn cheapest_two(costs: [Int]) -> List<Int> { cheapest_few(2, costs).sorted() }

// A solver for plans that are listed in advance. In a tie, it returns the first.
pub fn cheapest(plans: [List<Int>], costs: [Int]) -> List<Int> {
  plans.min_by(elements => elements.sum(element => i128(costs[element]))) else panic("no plans")
}

// Each bit of a mask says whether the plan has one of eight elements.
pub fn plan_of(mask: u8) -> List<Int> {
  [0, 1, 2, 3, 4, 5, 6, 7].filter(element => (mask >> element) & 1 == 1)
}

pub data NoPlan {}

// With so few different costs and chances, many plans tie.
pub type Small = Int where 0 <= it <= 4
pub type Quarters = Int where 0 <= it <= 4

// The elements in ascending order, and the promise's amount, risk and level.
pub fn summary(chosen: Quote) -> (List<Int>, Int, Int, Int) {
  (chosen.plan.elements.sorted(), chosen.promise.amount, chosen.promise.risk, chosen.promise.level)
}

// What a solver was passed at each call, and what it answered.
pub data Transcript { calls: List<List<Int>> = [], answers: List<List<Int>> = [] }

pub fn Transcript.record(edit self, costs: [Int], answer: [Int]) -> List<Int> {
  @calls.push(copy costs)
  @answers.push(copy answer)
  copy answer
}

// A solver for listed plans. If it isn't exact, it answers with each plan in turn.
pub fn Transcript.solve(edit self, plans: [List<Int>], is_exact: Bool, costs: [Int]) -> List<Int> {
  in_turn = plans[(@calls.size + 1) % plans.size]
  @record(costs, if is_exact { cheapest(plans, costs) } else { in_turn })
}

// The model makes a forecast of every different answer. The lowest figure wins, then the lower
// risk, and then the earlier answer, since the sort is stable.
pub fn Transcript.expect_winner(
  self,
  chosen: Quote,
  estimates: [Estimate],
  chances: [Int],
  promise_of: fn(Forecast) -> Promise,
) {
  quotes = Set.of(@answers).map(answer => {
    (answer, promise_of(Forecast(Plan(estimates, answer), chances)))
  })

  expect (chosen.plan.elements, chosen.promise)
    == quotes.sorted_by(((_, promise)) => (promise.amount, promise.risk))[0]
}
