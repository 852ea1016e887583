test "a plan is kept once, as it was first returned" {
  estimates = List.filled(3, Estimate { usual: 1, overrun: 1 })
  answers: List<List<Int>> = [[1, 0], [1, 0], [1], [0, 1], [], [2, 1], [1]]
  var found = Candidates()
  for answer in answers { found.add(Frozen.of(Plan(estimates, answer))) }
  expect found.kept.map(candidate => (Int(candidate.call), candidate.plan.elements))
    == [(0, [1, 0]), (2, [1]), (4, []), (5, [2, 1])]
}
