// The solver that the tests, the scripts and the benchmarks share.
import sorted

// Returns the `count` cheapest elements, or all of them if there are fewer. The lower number wins a
// tie. They're in no particular order, as a real solver's might be.
pub fn cheapest_few(count: Size, costs: [Int]) -> List<Int> {
  var elements = List.filled_by(costs.size, element => element)
  if count < costs.size {
    sorted.select_nth(edit elements, count, (a, b) => (costs[a], a) < (costs[b], b))
  }

  copy elements.first_items(count)
}
