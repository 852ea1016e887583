import ./helpers { estimates_of }
import ./odds { odds_of_plan }

test "a floor that rounds every overrun away still knows that a higher bill can occur" {
  plan = Plan(estimates_of([(10, 5), (0, 2)]), [0, 1])
  chances = [500_000, 100_000]
  ascending = hazards.ascending(plan, chances)
  floor = Floor(proof_only(odds_of_plan(plan, chances)), plan, ascending, 256)
  expect [9, 10, 16, 17].map(amount => Int(floor.least_risk(amount))) == [1_000_000, 1, 1, 0]
  expect floor.least_figure(1, 4) == 12 and floor.least_figure(0, 4) == 20
}
