import ./plan { Estimate }

test "a plan's hazards are in ascending order, with 0 for an overrun that has no chance" {
  estimates = [9, 70, 5, 9, 3].map(overrun => Estimate { usual: 1, overrun })
  expect ascending(Plan(estimates, [0, 1, 2, 3]), [20, 0, 30, 10, 40])
      .map(hazard => (Int(hazard.overrun), Int(hazard.chance)))
    == [(0, 0), (5, 30), (9, 10), (9, 20)]
}
