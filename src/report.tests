import ./game { Abilities }
import ./matches { Pattern }
import ./playback

test "the report has a row for each turn whose draws differ, and for no other" (pattern: Pattern) {
  saved = pattern.replay(30)
  turns = playback.play(saved)
  text = comparison(turns, saved.setup.lineup)
  rows = text.lines().map(line => line.words().list().join(" "))
  var expected = List<Text>()
  for at, turn in turns {
    if turn.older.draws != turn.newer.draws {
      expected.push("turn {at + 1} {turn.older.draws} {turn.newer.draws}")
    }
  }

  expect rows.filter(row => row.starts_with("turn ")) == expected
}

test "a difference that the old core's bugs don't explain is laid on the new rules" {
  var turns = matches.play("seed 1\ntrack {".".repeat(20)}\nrunners toad hare\n. .")
  turns[0].newer.standings.reverse()
  expect comparison(turns, [:toad, :hare]) == """
    the outcome changes: the runners end in another order
      The first difference is in turn 1:
                     old  new
        toad square  3    5
        toad place   2    1
        hare square  5    3
        hare place   1    2
      No known bug of the old core shows, so suspect the new rules.
      The order after turn 1:
        old  hare (still running), toad (still running)
        new  toad (still running), hare (still running)

    """
}

test "the report names the old core's grip bug" {
  turns = matches.play("seed 1\ntrack {".".repeat(200)}\nrunners hare\n{"sprint\n".repeat(20)}")
  expect comparison(turns, [:hare])
    .contains("The old core gave the hare back more grip than fatigue took from it.")
}

test "the report names the first turn that differs, and each runner that met a bug in it" {
  turns =
    matches.play("seed 1\ntrack {">".repeat(100)}\nrunners hare fox\n{"drink drink\n".repeat(5)}")
  text = comparison(turns, [:hare, :fox])
  expect text.contains("The first difference is in turn 2:")
  expect text.contains("The old core gave the {each("hare", "fox")} a fourth stack of haste")
}

test "the report shows every ability and effect that differs, under its own runner" {
  var turns = matches.play("seed 1\ntrack {".".repeat(20)}\nrunners toad hare\n. .")
  edit hare = turns[0].newer.conditions[1]
  hare.abilities = Abilities { speed: 1, grip: 2, aim: 3 }
  for at in 0..5 {
    hare.statuses[at] = Status { stacks: u8(at + 1), turns_left: 6 }
  }

  expect comparison(turns, [:toad, :hare]) == """
    a runner differs, but the outcome holds
      The first difference is in turn 1:
                       old   new
        hare speed     15    1
        hare grip      25    2
        hare aim       50    3
        hare haste     none  x1 for 6 turns
        hare mud       none  x2 for 6 turns
        hare immunity  none  x3 for 6 turns
        hare fatigue   none  x4 for 6 turns
        hare stuck     none  x5 for 6 turns
      No known bug of the old core shows, so suspect the new rules.
      The order after turn 1:
        old  hare (still running), toad (still running)
        new  hare (still running), toad (still running)

    """
}

test "the report ends with the last turn's order, and says who hasn't finished" {
  var turns = matches.play("seed 1\ntrack ........\nrunners toad hare\n. .\nguard .")
  turns[0].newer.conditions[0].abilities.aim += 1
  turns[1].newer.standings[0].has_finished = true
  text = comparison(turns, [:toad, :hare])
  expect text.starts_with("the outcome changes: a runner finishes in only one version\n")
  expect text.ends_with("""
      The order after turn 2:
        old  hare, toad (still running)
        new  hare, toad

    """)
}

test "the fixes are only suspected if one came by the turn of the first difference" {
  (fixed, suspect) = each((0, "the fixes"), (1, "the fixes"), (2, "the new rules"))
  var turns = matches.play("seed 1\ntrack {".".repeat(20)}\nrunners toad\n.\n.\n.")
  turns[1].newer.conditions[0].abilities.aim += 1
  turns[2].newer.standings[0].position += 1
  text = comparison(turns, [:toad], fixed)
  expect text.contains("\n  No known bug of the old core shows, so suspect {suspect}.\n")
  expect text.ends_with("\n  Patched, but the squares first differ in turn 3.\n")
}

test "a brief line names the first turn whose squares differ, even if they agree again later" {
  var turns = matches.play("seed 1\ntrack {".".repeat(20)}\nrunners toad\n.\n.\n.")
  turns[0].newer.conditions[0].abilities.aim += 1
  verdict_text = "a runner differs, but the outcome holds"
  expect brief(turns, first_fixed_turn: 0) == "{verdict_text} (patched)\n"
  turns[1].newer.standings[0].position += 1
  expect brief(turns, first_fixed_turn: 0)
    == "{verdict_text} (patched, but the squares first differ in turn 2)\n"
  expect brief(turns, first_fixed_turn: none) == "{verdict_text}\n"
}

// The words that a reader would take for the numbers of turns with unequal draws, in any report.
fn turns_named_unequal(text: Str) -> List<Text> {
  var named = List<Text>()
  for line in text.lines() {
    if line.words().list() is ["turn", number, _, _] { named.push(number) }
    if line.cut_text("unequal draws in turn").1 is some(rest) {
      for number in rest.trim_prefix("s").split(',') { named.push(number.trim()) }
    }
  }

  named
}

test "every report names just the turns whose draws differ, whatever else does" (
  is_late: Bool,
  draws: List<(u8, u8)>,
  has_fixes: Bool,
  swaps: Bool,
  finishes: Bool,
) {
  even = matches.play("seed 1\ntrack {".".repeat(20)}\nrunners toad hare\n. .")[0]

  // A late turn has four digits, which mustn't be parted by a comma.
  var turns = List.filled(if is_late { 998 } else { 0 }, even), expected = List<Text>()
  for (older, newer) in draws {
    var turn = even
    turn.older.draws = older % 3
    turn.newer.draws = newer % 3
    turns.push(turn)
    if older % 3 != newer % 3 { expected.push("{turns.size}") }
  }

  if edit turns.last() is some(last) {
    if swaps { last.newer.standings.reverse() }
    if finishes { last.newer.standings[0].has_finished = true }
  }

  first_fixed_turn: Size? = if has_fixes { 0 } else { none }
  expect turns_named_unequal(comparison(turns, [:toad, :hare], first_fixed_turn)) == expected
  expect turns_named_unequal(brief(turns, first_fixed_turn)) == expected
}
