test "every count is printed, even 0, and has no commas" {
  findings = List.filled(1200, Finding.outcome_changes) + List.filled(1000, Finding.same)
  expect line(findings)
    == "checked 2200: same 1000, outcome holds 0, outcome changes 1200, unreadable 0\n"
}
