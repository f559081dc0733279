test "every problem is counted, and only the first 1,000 are listed" {
  (earlier, listed, last) =
    each((997, 999, "b"), (998, 1_000, "b"), (999, 1_000, "a"), (1_001, 1_000, "z"))
  var problems = SiteProblems()
  problems.add(:compartment("north"), SubjectProblems {
    listed: List.filled(earlier, Problem.no_schedule(:first, "z")),
  })

  problems.add(:compartment("south"), SubjectProblems {
    listed: [:no_schedule(:first, "a"), :no_schedule(:first, "b")],
  })

  expect problems.count == earlier + 2 and problems.listed.size == listed
  expect problems.listed[listed - 1].problem is :no_schedule(:first, name) and name == last
}
