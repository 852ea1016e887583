// The estimates and the solvers that several files of tests use.
import ./plan { Estimate }
import ./test/solvers { cheapest_few }

// Each pair is a usual cost and an overrun.
pub fn estimates_of(costs: [(Int, Int)]) -> List<Estimate> {
  costs.map(((usual, overrun)) => Estimate { usual, overrun })
}

pub const suppliers = estimates_of([(10, 30), (12, 9), (14, 9), (22, 0)])
pub const one_in_ten: List<Int> = [100_000, 100_000, 100_000, 100_000]

pub fn cheapest_one(costs: [Int]) -> List<Int> { cheapest_few(1, costs) }

pub fn cheapest_two(costs: [Int]) -> List<Int> { cheapest_few(2, costs).sorted() }
