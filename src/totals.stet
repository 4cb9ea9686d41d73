// Counts what `check` found in its files.

import ./compare
import ./playback { Turn }

// What a file is counted under. The totals are printed in this order.
pub table Finding | label: Str {
  same            | "same"
  outcome_holds   | "outcome holds"
  outcome_changes | "outcome changes"
  unreadable      | "unreadable"
}

pub fn finding_for(turns: [Turn]) -> Finding {
  match compare.gravest_symptom(turns) {
    none => :same
    some(:state | :draws) => :outcome_holds
    some(:finish | :order) => :outcome_changes
  }
}

pub fn line(findings: [Finding]) -> Text {
  counts = Finding.all.map(kind => "{kind.label} {findings.count(finding => finding == kind)}")
  "checked {findings.size}: {counts.join(", ")}\n"
}
