// Puts a comparison into words.

import unicode
import ./compare { Symptom }
import ./game { Effect, Lineup, Status }
import ./old_bugs { Bug }
import ./playback { Frame, Turn }

pub table headline(symptom: Symptom?) -> Str {
  none    => "the same"
  :state  => "a runner differs, but the outcome holds"
  :draws  => "the random draws differ, but the outcome holds"
  :finish => "the outcome changes: a runner finishes in only one version"
  :order  => "the outcome changes: the runners end in another order"
}

fn verdict(turns: [Turn]) -> Str {
  claim (result == "the same") == compare.always_agree(turns)

  // A studio is told that the outcome changes exactly when somebody's place or finish does, and
  // any other match that differs is said to keep its outcome.
  claim result.starts_with("the outcome changes") == not compare.outcome_holds(turns)
  claim result.ends_with("the outcome holds")
    == (compare.outcome_holds(turns) and not compare.always_agree(turns))

  // The words are those for the gravest difference, whatever the order of Symptom's cases.
  claim result.ends_with("in another order") == not compare.end_in_same_order(turns)
  claim result.starts_with("the random draws differ")
    == (compare.outcome_holds(turns) and not compare.draw_alike(turns))

  headline(compare.gravest_symptom(turns))
}

// A comment in this text has the verdict of these turns, and doesn't put it down to another match.
pub spec fn gives_verdict(text: [u8], turns: [Turn]) -> Bool {
  text.contains("# {verdict(turns)}\n") or text.contains("# whole replay: {verdict(turns)}\n")
}

// How a report begins, whether or not it's brief.
fn opening(turns: [Turn]) -> Text {
  if compare.first_difference(turns) is none {
    "{verdict(turns)} after {turns.size.with_noun("turn", "turns")}"
  } else {
    verdict(turns)
  }
}

fn status_text(status: Status) -> Text {
  if status.stacks == 0 { return "none" }
  "x{status.stacks} for {Int(status.turns_left).with_noun("turn", "turns")}"
}

// Each thing that's compared, with its name. Two frames of one match give the same names.
fn facts(frame: Frame, lineup: Lineup) -> List<(Text, Text)> {
  var all: List<(Text, Text)> = [("random draws", "{frame.draws}")]
  for lane, animal in lineup {
    standing = frame.standings[lane]
    condition = frame.conditions[lane]
    all.push(("{animal.name} square", "{standing.position}"))
    all.push(("{animal.name} place", "{standing.place}"))
    all.push(("{animal.name} speed", "{condition.abilities.speed}"))
    all.push(("{animal.name} grip", "{condition.abilities.grip}"))
    all.push(("{animal.name} aim", "{condition.abilities.aim}"))
    for effect in Effect.all {
      all.push(("{animal.name} {effect.name}", status_text(condition.statuses[Int(effect)])))
    }
  }

  all
}

fn indented(rows: [List<Text>]) -> Text {
  unicode.format_table(rows, []).lines().map(line => "    {line}\n").join("")
}

table bug_text(bug: Bug) -> Str {
  :fourth_haste => "a fourth stack of haste from a pad, though the limit is three"
  :extra_grip   => "back more grip than fatigue took from it"
}

fn first_difference_text(turn: Turn, number: Int, lineup: Lineup, suspect: Str) -> Text {
  var rows: List<List<Text>> = [["", "old", "new"]]
  new_facts = facts(turn.newer, lineup)
  for at, (name, old_value) in facts(turn.older, lineup) {
    new_value = new_facts[at].1
    if old_value != new_value { rows.push([name, old_value, new_value]) }
  }

  var text = "  The first difference is in turn {number}:\n{indented(rows)}"
  bugs = old_bugs.met_in([turn.older], lineup)
  for (animal, bug) in bugs {
    text += "  The old core gave the {animal.name} {bug_text(bug)}.\n"
  }

  if bugs.is_empty() {
    text += "  No known bug of the old core shows, so suspect {suspect}.\n"
  }

  text
}

fn draws_row(turn: Turn, at: Size) -> List<Text> {
  ["turn {at + 1}", "{turn.older.draws}", "{turn.newer.draws}"]
}

fn draws_rows(turns: [Turn]) -> List<List<Text>> {
  // There's a row for each turn whose draws differ, in order, and no other.
  claim result == compare.turns_with_unequal_draws(turns).map(at => draws_row(turns[at], at))

  compare.unequal_draws(turns).map(at => draws_row(turns[at], at))
}

fn draws_table(rows: List<List<Text>>) -> Text {
  header: List<List<Text>> = [["", "old", "new"]]
  "  The number of random draws differs in:\n{indented(header + rows)}"
}

fn draws_text(turns: [Turn]) -> Text {
  rows = draws_rows(turns)
  if rows.is_empty() { "" } else { draws_table(rows) }
}

fn order_text(frame: Frame, lineup: Lineup) -> Text {
  lanes = List.filled_by(lineup.size, lane => lane).sorted_by(lane => frame.standings[lane].place)
  names = lanes.map(lane => {
    "{lineup[lane].name}{if frame.standings[lane].has_finished { "" } else { " (still running)" }}"
  })

  names.join(", ")
}

fn outcome_text(last: Turn, number: Int, lineup: Lineup) -> Text {
  "  The order after turn {number}:\n"
    + indented([["old", order_text(last.older, lineup)], ["new", order_text(last.newer, lineup)]])
}

type Form = full | brief

// What a report says of the replay's fixes. `first_fixed_turn` is none if it has no fixes.
fn patched_remark(turns: [Turn], first_fixed_turn: Size?, form: Form) -> Text {
  claim (result == "") == (first_fixed_turn is none)
  claim if first_fixed_turn is not none {
    (every turn in turns { compare.have_same_squares(turn) }) == match form {
      :full => result == "  Patched, and the squares agree after every turn.\n"
      :brief => result == " (patched)"
    }
  }

  if first_fixed_turn is none { return "" }
  caveat = compare.first_unequal_squares(turns)
    .map(at => ", but the squares first differ in turn {at + 1}")
  match form {
    :full => "  Patched{caveat else ", and the squares agree after every turn"}.\n"
    :brief => " (patched{caveat else ""})"
  }
}

// The indented lines that say how the versions differ. It's empty if they don't.
fn differences_text(turns: [Turn], lineup: Lineup, first_fixed_turn: Size?) -> Text {
  claim compare.draw_alike(turns) or result.contains(draws_table(draws_rows(turns)))

  at = compare.first_difference(turns) else return ""
  is_after_fix = first_fixed_turn is some(fixed) and fixed <= at
  suspect = if is_after_fix { "the fixes" } else { "the new rules" }
  first_difference_text(turns[at], at + 1, lineup, suspect)
    + draws_text(turns)
    + outcome_text(turns[turns.size - 1], turns.size, lineup)
}

// The first line is the verdict, and the others are indented below it.
pub fn comparison(turns: [Turn], lineup: Lineup, first_fixed_turn: Size? = none) -> Text {
  claim result.starts_with(verdict(turns))
  claim result.starts_with("{opening(turns)}\n")

  // Whatever the verdict, the turns whose draws differ are reported.
  claim compare.draw_alike(turns) or result.contains(draws_table(draws_rows(turns)))

  // So is whether a patched replay's squares agree.
  claim result.ends_with(patched_remark(turns, first_fixed_turn, :full))

  "{opening(turns)}\n"
    + differences_text(turns, lineup, first_fixed_turn)
    + patched_remark(turns, first_fixed_turn, :full)
}

// The comparison of a cut match, as comments. `whole` is how the replay played before it was cut.
pub fn cut_comments(whole: [Turn], part: [Turn], lineup: Lineup) -> Text {
  claim gives_verdict(result, whole)

  heading = if verdict(part) == verdict(whole) {
    "# {verdict(whole)}\n"
  } else {
    "# whole replay: {verdict(whole)}\n# cut match: {verdict(part)}\n"
  }

  differences = differences_text(part, lineup, first_fixed_turn: none)
  heading + differences.lines().map(line => "# {line}\n").join("")
}

fn draws_note(turns: [Turn]) -> Text {
  // It names each turn whose draws differ, once and in order, and no other.
  claim (result == "") == compare.draw_alike(turns)
  spec named = compare.turns_with_unequal_draws(turns).map(at => "{at + 1}").join(", ")
  claim result == ""
    or result == "; unequal draws in turn {named}"
    or result == "; unequal draws in turns {named}"

  numbers = compare.unequal_draws(turns).map(at => "{at + 1}")
  if numbers.is_empty() { return "" }
  "; unequal draws in {if numbers.size == 1 { "turn" } else { "turns" }} {numbers.join(", ")}"
}

// One line that stands in for the whole comparison.
pub fn brief(turns: [Turn], first_fixed_turn: Size? = none) -> Text {
  // It has the full report's verdict and first line, and only adds to that if there's a fix or a
  // turn whose draws differ.
  claim result.starts_with(verdict(turns))
  claim if first_fixed_turn is none {
    result == "{opening(turns)}{draws_note(turns)}\n"
  } else {
    result
      == "{opening(turns)}{patched_remark(turns, first_fixed_turn, :brief)}{draws_note(turns)}\n"
  }

  "{opening(turns)}{patched_remark(turns, first_fixed_turn, :brief)}{draws_note(turns)}\n"
}
