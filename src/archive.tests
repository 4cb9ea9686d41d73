// The replays that the commands' tests find on their disk, each under a name for what it shows.

import ./matches

// A race before its first turn. If both just run, the fox finishes in turn 3 and the goat in 4.
pub const short_race = "seed 7\ntrack ......~.....\nrunners fox goat\n"

pub fn without_fixes(saved: Str) -> Text {
  saved.lines().filter(line => not line.starts_with("fix ")).join("\n") + "\n"
}

const patched_swap = """
  seed 633
  track ~*>>>>~*>>..~.>.~...~...>>...>
  runners fox badger
  . sprint
  drink .
  drink .
  drink sprint
  drink drink
  fix fox 24 haste 3 2
  fix badger 27 haste 3 2
  . drink
  fix fox 33 haste 3 1

  """

const swap_with_equal_draws = """
  seed 937
  track >...>...>.>...>...~..>....>>.
  runners toad stoat
  . drink
  sprint sprint
  . drink
  drink throw
  drink .
  sprint sprint
  """

const swap_and_finish = """
  seed 860
  track .......>>>>>~~.~......>>......
  runners toad goat fox
  . . sprint
  sprint drink drink
  throw drink .
  drink guard drink
  . sprint .
  throw drink drink
  """

const lone_finish = """
  seed 355
  track >.>...>>.~..>.>.>...
  runners toad hare goat
  drink . drink
  drink sprint sprint
  drink drink .
  . drink throw

  """

const finish_and_draws = """
  seed 529
  track ...>.~>.>..>..>>>*...>>.~...>.
  runners stoat badger fox
  drink sprint sprint
  drink throw sprint
  sprint drink throw
  . . .
  drink drink .
  . drink drink
  drink drink .
  drink drink throw
  """

const unequal_draws = """
  seed 855
  track .>>.~.....>.>.>..>>.>>>
  runners stoat toad
  throw drink
  drink .
  drink throw
  drink drink
  drink drink
  . drink
  """

const extra_grip = """
  seed 811
  track >...~~...>>.~.~~.>~.>..
  runners fox hare
  sprint sprint
  . throw
  . sprint
  drink sprint
  guard drink
  drink throw
  . sprint

  """

const both_bugs = """
  seed 243
  track ..>...>...>...>..>..>.>.>>..>.>.>.>.
  runners hare stoat
  sprint drink
  sprint drink
  sprint drink
  sprint .
  sprint .

  """

const grip_then_draws = """
  seed 841
  track ....~~.~~.~.*...~~~..~.*~*~~*....~.~.~~~
  runners toad hare fox
  throw sprint .
  drink sprint .
  drink . throw
  sprint sprint throw
  throw sprint .
  drink sprint throw
  drink sprint throw
  sprint . .
  sprint sprint .
  guard . throw

  """

const six_runners = """
  seed 598
  track ..~..>>>.>>.>>~...>...~....>>.
  runners stoat goat badger toad fox hare
  drink drink throw drink drink .
  . . drink throw throw drink
  drink throw throw drink drink sprint
  throw drink throw drink throw throw
  . throw throw drink drink throw
  throw drink drink drink drink throw
  throw drink drink drink sprint drink

  """

pub const files: List<(Text, Text)> = [
  // The versions agree.
  ("no_turns", short_race),
  ("one_turn", short_race + ". .\n"),
  ("whole_race", short_race + ". .\n".repeat(4)),
  ("agreeing", "seed 1\ntrack ....~.....\nrunners hare fox\n. drink\nthrow .\n"),

  // The old core meets its bugs.
  ("fourth_haste", matches.fourth_haste),
  ("extra_grip", extra_grip),
  ("grip_then_draws", grip_then_draws),
  ("both_bugs", both_bugs),
  ("unequal_draws", unequal_draws),
  ("lone_finish", lone_finish),
  ("finish_and_draws", finish_and_draws),
  ("swap_and_finish", swap_and_finish),
  ("swap_with_equal_draws", swap_with_equal_draws),
  ("six_runners", six_runners),
  ("unpatched_swap", without_fixes(patched_swap)),
  ("unpatched_haste", without_fixes(matches.patched_haste)),

  // These have the fixes that they need.
  ("patched_swap", patched_swap),
  ("patched_haste", matches.patched_haste),
  ("patched_grip", matches.patched_grip),

  // These have fixes that somebody wrote by hand.
  ("fix_moves_runner", short_race + ". .\nfix fox 6 fatigue 1 2 mud 3 4\n. .\n"),
  ("fix_adds_effect", short_race + ". .\nfix fox 4 immunity 1 2\n"),
  ("fix_makes_finish", short_race + ". .\nfix goat 12\n. .\nfix goat 0 haste 1 1\n. .\n. .\n"),
  ("fix_undoes_finish", short_race + ". .\n. .\n. .\nfix fox 0\nfix fox 11\n"),
  ("harmless_fixes", short_race + ". .\nfix fox 4\n. .\n. .\n. .\n. .\nfix fox 0 stuck 1 3\n"),
  ("unplayed_fix", short_race + ". .\n".repeat(5) + "fix fox 0 stuck 1 3\n"),
  ("seed_fix", short_race + ". .\nfix seed 4\n"),

  // These can't be read.
  ("bad_move", "seed 1\ntrack ...\nrunners hare\njump\n"),
  ("too_few_moves", short_race + ". .\n.\n"),
  ("fix_past_limit", short_race + ". .\nfix fox 4 haste 4 2\n"),
  ("clashing_fix", short_race + ". .\n. .\nfix goat 7 stuck 1 1 immunity 1 2\n"),
]

pub fn text_of(name: Str) -> Text {
  (_, text) = files.first_where(file => file.0 == name) else panic("the archive has that file")
  text
}

// What `check fourth_haste` prints.
pub const fourth_haste_report = """
  fourth_haste: the random draws differ, but the outcome holds
    The first difference is in turn 2:
                    old             new
      random draws  3               2
      hare speed    31              27
      hare haste    x4 for 3 turns  x3 for 3 turns
    The old core gave the hare a fourth stack of haste from a pad, though the limit is three.
    The number of random draws differs in:
              old  new
      turn 2  3    2
    The order after turn 2:
      old  hare (still running)
      new  hare (still running)

  """
