// Counts what `check` found in its files.

import ./compare
import ./playback { Turn }

// What a file is counted under. The totals are printed in this order.
pub table Finding | label: Str {
  same            | "same"
  outcome_holds   | "outcome holds"
  outcome_changes | "outcome changes"
  unreadable      | "unreadable"
}

pub fn finding_for(turns: [Turn]) -> Finding {
  claim (result == :same) == compare.always_agree(turns)
  claim (result == :outcome_holds)
    == (compare.outcome_holds(turns) and not compare.always_agree(turns))
  claim (result == :outcome_changes) == not compare.outcome_holds(turns)
  claim result != :unreadable

  match compare.gravest_symptom(turns) {
    none => :same
    some(:state | :draws) => :outcome_holds
    some(:finish | :order) => :outcome_changes
  }
}

pub fn line(findings: [Finding]) -> Text {
  // Each total is printed beside its own words, and they add up to the number checked.
  spec same = findings.count(finding => finding == :same)
  spec holds = findings.count(finding => finding == :outcome_holds)
  spec changes = findings.count(finding => finding == :outcome_changes)
  spec unreadable = findings.count(finding => finding == :unreadable)
  claim same + holds + changes + unreadable == findings.size
    and result
      == "checked {findings.size}: same {same}, outcome holds {holds}, outcome changes {changes}, unreadable {unreadable}\n"

  counts = Finding.all.map(kind => "{kind.label} {findings.count(finding => finding == kind)}")
  "checked {findings.size}: {counts.join(", ")}\n"
}
