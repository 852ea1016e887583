// The estimates, solvers and checks that several files of tests use.
import ./overruns { Estimate, Quote }
import ./test/solvers { cheapest_few }

// Each pair is a usual cost and an overrun.
pub fn estimates_of(costs: [(Int, Int)]) -> List<Estimate> {
  costs.map(((usual, overrun)) => Estimate { usual, overrun })
}

pub const suppliers = estimates_of([(10, 30), (12, 9), (14, 9), (22, 0)])
pub const one_in_ten: List<Int> = [100_000, 100_000, 100_000, 100_000]

pub fn cheapest_one(costs: [Int]) -> List<Int> { cheapest_few(1, costs) }

pub fn cheapest_two(costs: [Int]) -> List<Int> { cheapest_few(2, costs).sorted() }

// A solver for plans that are listed in advance. In a tie, it returns the first.
pub fn cheapest(plans: [List<Int>], costs: [Int]) -> List<Int> {
  plans.min_by(elements => elements.sum(element => i128(costs[element]))) else panic("no plans")
}

// Each bit of a mask says whether the plan has one of eight elements.
pub fn plan_of(mask: u8) -> List<Int> {
  [0, 1, 2, 3, 4, 5, 6, 7].filter(element => (mask >> element) & 1 == 1)
}

pub data NoPlan {}

// With so few different costs and chances, many plans tie.
pub type Small = Int where 0 <= it <= 4
pub type Quarters = Int where 0 <= it <= 4

// The elements in ascending order, and the promise's amount, risk and level.
pub fn summary(chosen: Quote) -> (List<Int>, Int, Int, Int) {
  (chosen.plan.elements.sorted(), chosen.promise.amount, chosen.promise.risk, chosen.promise.level)
}
