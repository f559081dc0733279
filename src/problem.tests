test "every problem is counted, and only the first 1,000 are listed" {
  (earlier, listed, last) =
    each((997, 999, "b"), (998, 1_000, "b"), (999, 1_000, "a"), (1_001, 1_000, "z"))
  var findings = Findings()
  findings.add(:compartment("north"), Problems {
    listed: List.filled(earlier, Problem.no_schedule(:first, "z")),
  })

  findings.add(:compartment("south"), Problems {
    listed: [:no_schedule(:first, "a"), :no_schedule(:first, "b")],
  })

  expect findings.count == earlier + 2 and findings.listed.size == listed
  expect findings.listed[listed - 1].problem is :no_schedule(:first, name) and name == last
}
