// `linger cut`, run on a simulated machine.

import server/scenarios { CommandResult, run_command }
import ../archive
import ../main { with_tool }
import ../matches

fn cut_of(saved: Str, options: Str = "") -> Text {
  result = run_command("cut - {options}", input: saved)
  expect result.exit_code == 0 and result.stderr == ""
  result.stdout
}

test "cut prints a smaller replay, which check reports in the same words" with scenarios {
  with_tool(() => {
    busy = "seed 1\ntrack .~>>>>>>>>..*...\nrunners hare toad\ndrink .\ndrink .\nsprint guard\n"
    result = run_command("cut - --keep draws", input: busy)
    (saved, some(remarks)) = result.stdout.cut_text("\n# ") else panic("it has remarks")
    expect result.exit_code == 0
    expect saved
      == "seed 1\ntrack ....>....>......\nrunners  hare\n         drink\n         drink\n"
    expect run_command("check -", input: result.stdout)
      == CommandResult { exit_code: 1, stdout: "-: {remarks.replace("\n# ", "\n")}" }
  })
}

// README.md shows the start of this.
const cut_of_sample_25 = """
  seed 25
  track .......>...........>.......................................
  runners  goat   stoat  hare   badger
           drink  .      .      .
           drink  .      .      throw
           .      .      .      sprint
           .      .      throw  sprint
           throw  .      .      .
           throw  .      .      .

  # the outcome changes: the runners end in another order
  #   The first difference is in turn 4:
  #                    old             new
  #     random draws   7               6
  #     goat speed     29              25
  #     goat haste     x4 for 3 turns  x3 for 1 turn
  #     stoat square   15              17
  #     hare square    15              14
  #     hare place     3               4
  #     badger square  14              15
  #     badger place   4               3
  #   The old core gave the goat a fourth stack of haste from a pad, though the limit is three.
  #   The number of random draws differs in:
  #             old  new
  #     turn 4  7    6
  #     turn 5  7    6
  #   The order after turn 6:
  #     old  goat (still running), stoat (still running), hare (still running), badger (still running)
  #     new  stoat (still running), goat (still running), hare (still running), badger (still running)

  """

test "cut keeps the gravest difference, unless it's asked for another" with scenarios {
  with_tool(() => {
    saved = run_command("sample 25").stdout
    expect run_command("cut -", input: saved) == CommandResult { stdout: cut_of_sample_25 }
    for_draws = run_command("cut - --keep draws", input: saved).stdout
    expect for_draws != cut_of_sample_25
    expect for_draws.contains("\n#   The number of random draws differs in:\n")
  })
}

test "cut keeps all six runners if each of them matters" with scenarios {
  with_tool(() => {
    expect run_command("cut six_runners") == CommandResult {
      stdout: """
        seed 598
        track ......>>..>.>.~...............
        runners  stoat  goat   badger  toad   fox    hare
                 drink  drink  throw   drink  drink  .
                 .      .      drink   throw  throw  drink
                 drink  throw  throw   drink  drink  sprint
                 throw  drink  throw   drink  throw  throw
                 .      .      throw   .      .      throw

        # the outcome changes: the runners end in another order
        #   The first difference is in turn 3:
        #                   old             new
        #     random draws  18              17
        #     fox speed     30              26
        #     fox haste     x4 for 2 turns  x3 for 2 turns
        #   The old core gave the fox a fourth stack of haste from a pad, though the limit is three.
        #   The number of random draws differs in:
        #             old  new
        #     turn 3  18   17
        #     turn 4  11   15
        #     turn 5  11   12
        #   The order after turn 5:
        #     old  fox (still running), goat (still running), stoat (still running), toad (still running), badger (still running), hare (still running)
        #     new  fox (still running), goat (still running), toad (still running), stoat (still running), badger (still running), hare (still running)

        """,
    }
  })
}

test "cut keeps unequal draws that come long after the first difference" with scenarios {
  with_tool(() => {
    expect run_command("cut grip_then_draws") == CommandResult {
      stdout: """
        seed 841
        track ....~~..~...*.....~.......~~.......~...~
        runners  toad    hare    fox
                 throw   sprint  .
                 drink   sprint  .
                 drink   .       throw
                 sprint  sprint  throw
                 throw   sprint  .
                 drink   .       .
                 drink   .       .
                 sprint  sprint  .
                 .       .       throw

        # the random draws differ, but the outcome holds
        #   The first difference is in turn 3:
        #                old  new
        #     hare grip  30   25
        #   The old core gave the hare back more grip than fatigue took from it.
        #   The number of random draws differs in:
        #             old  new
        #     turn 9  9    11
        #   The order after turn 9:
        #     old  toad (still running), hare (still running), fox (still running)
        #     new  toad (still running), hare (still running), fox (still running)

        """,
    }
  })
}

test "cut doesn't say that the outcome changes, of a replay whose outcome holds" with scenarios {
  with_tool(() => {
    saved = run_command("sample 399").stdout
    verdict = "the random draws differ, but the outcome holds\n"
    expect run_command("check -", input: saved).stdout.starts_with("-: {verdict}")
    expect run_command("cut -", input: saved).stdout.contains("\n# {verdict}")
  })
}

test "cut blames the bug and the runner that check does, if there's only one" with scenarios {
  (seed, blame) = each((46, "the hare back more grip"), (4, "the stoat a fourth stack"))
  with_tool(() => {
    saved = run_command("sample {seed}").stdout
    expect run_command("check -", input: saved).stdout.contains(blame)
    expect run_command("cut -", input: saved).stdout.contains(blame)
  })
}

test "cut doesn't show a swap of other runners than the replay's" with scenarios {
  with_tool(() => {
    saved = """
      seed 197
      track .......>....>..
      runners toad fox goat
      drink . drink
      . drink drink
      . sprint drink
      . . drink
      """

    expect cut_of(saved) == """
      seed 197
      track .......>....>..
      runners  toad   fox     goat
               drink  .       drink
               .      drink   drink
               .      sprint  drink
               .      .       .

      # the outcome changes: the runners end in another order
      #   The first difference is in turn 3:
      #                   old             new
      #     random draws  6               5
      #     goat speed    29              25
      #     goat haste    x4 for 3 turns  x3 for 1 turn
      #   The old core gave the goat a fourth stack of haste from a pad, though the limit is three.
      #   The number of random draws differs in:
      #             old  new
      #     turn 3  6    5
      #     turn 4  4    5
      #   The order after turn 4:
      #     old  toad, fox, goat
      #     new  fox, toad, goat

      """
  })
}

test "cut doesn't show the replay's swap in reverse" with scenarios {
  with_tool(() => {
    saved = """
      seed 62
      track ...>..>........>.
      runners badger hare fox
      sprint . drink
      drink . drink
      . drink .
      . drink .
      """

    expect cut_of(saved) == """
      seed 62
      track ...>...........>.
      runners  badger  hare   fox
               sprint  .      drink
               drink   .      drink
               .       drink  .
               .       drink  .

      # the outcome changes: the runners end in another order
      #   The first difference is in turn 3:
      #                   old             new
      #     random draws  5               4
      #     fox speed     30              26
      #     fox haste     x4 for 2 turns  x3 for 1 turn
      #   The old core gave the fox a fourth stack of haste from a pad, though the limit is three.
      #   The number of random draws differs in:
      #             old  new
      #     turn 3  5    4
      #     turn 4  4    5
      #   The order after turn 4:
      #     old  fox, badger, hare
      #     new  fox, hare, badger

      """
  })
}

test "cut doesn't show a lone finish in the other version" with scenarios {
  with_tool(() => {
    saved = """
      seed 45
      track .............>......>>
      runners fox stoat
      . drink
      drink drink
      . .
      drink drink
      sprint drink
      """

    expect cut_of(saved) == """
      seed 45
      track ....................>.
      runners  fox     stoat
               .       drink
               drink   drink
               .       .
               drink   drink
               sprint  .

      # the outcome changes: a runner finishes in only one version
      #   The first difference is in turn 4:
      #                   old             new
      #     random draws  5               4
      #     stoat speed   30              26
      #     stoat haste   x4 for 3 turns  x3 for 2 turns
      #   The old core gave the stoat a fourth stack of haste from a pad, though the limit is three.
      #   The number of random draws differs in:
      #             old  new
      #     turn 4  5    4
      #   The order after turn 5:
      #     old  stoat, fox (still running)
      #     new  stoat, fox

      """
  })
}

test "cut doesn't add a lone finish to the replay's swap" with scenarios {
  with_tool(() => {
    saved = """
      seed 527
      track ...>....>......
      runners fox hare
      throw drink
      drink drink
      drink drink
      . drink
      """

    expect cut_of(saved) == """
      seed 527
      track ...>....>......
      runners  fox    hare
               throw  drink
               .      drink
               .      drink
               .      drink

      # the outcome changes: the runners end in another order
      #   The first difference is in turn 2:
      #                   old             new
      #     random draws  5               4
      #     hare speed    31              27
      #     hare haste    x4 for 3 turns  x3 for 3 turns
      #   The old core gave the hare a fourth stack of haste from a pad, though the limit is three.
      #   The number of random draws differs in:
      #             old  new
      #     turn 2  5    4
      #     turn 4  1    2
      #   The order after turn 4:
      #     old  hare, fox
      #     new  fox, hare

      """
  })
}

test "cut adds no swap when it's asked to keep the draws" with scenarios {
  with_tool(() => {
    saved = """
      seed 420
      track ....>.>..>.........
      runners toad hare badger
      drink sprint .
      drink . drink
      . . drink
      . drink drink
      """

    expect cut_of(saved, "--keep draws") == """
      seed 420
      track ....>....>.........
      runners  toad   hare
               drink  sprint
               drink  .
               .      .

      # whole replay: the outcome changes: the runners end in another order
      # cut match: the random draws differ, but the outcome holds
      #   The first difference is in turn 2:
      #                   old             new
      #     random draws  5               3
      #     toad place    1               2
      #     toad speed    28              24
      #     toad haste    x4 for 3 turns  x3 for 3 turns
      #     hare square   9               10
      #     hare place    2               1
      #     hare speed    19              15
      #     hare haste    x1 for 3 turns  none
      #   The old core gave the toad a fourth stack of haste from a pad, though the limit is three.
      #   The number of random draws differs in:
      #             old  new
      #     turn 2  5    3
      #   The order after turn 3:
      #     old  toad (still running), hare (still running)
      #     new  toad (still running), hare (still running)

      """
  })
}

test "cut gives both verdicts if the replay's outcome changes, and the cut match's holds"
    with scenarios {
  with_tool(() => {
    saved = run_command("sample 25").stdout
    expect cut_of(saved, "--keep state") == """
      seed 25
      track .......>...........>.......................................
      runners  goat   stoat  hare
               drink  .      .
               drink  .      .
               throw  .      throw
               .      drink  throw

      # whole replay: the outcome changes: the runners end in another order
      # cut match: a runner differs, but the outcome holds
      #   The first difference is in turn 4:
      #                   old             new
      #     goat speed    29              12
      #     goat grip     60              45
      #     goat haste    x4 for 2 turns  none
      #     goat fatigue  none            x1 for 2 turns
      #     stoat square  16              15
      #     hare square   13              14
      #   The old core gave the goat a fourth stack of haste from a pad, though the limit is three.
      #   The order after turn 4:
      #     old  goat (still running), stoat (still running), hare (still running)
      #     new  goat (still running), stoat (still running), hare (still running)

      """
  })
}

test "cut gives both verdicts if the outcome changes in another way" with scenarios {
  with_tool(() => {
    expect cut_of(archive.text_of("swap_and_finish"), "--keep finish") == """
      seed 860
      track .......>>..>...........>......
      runners  toad    fox
               .       sprint
               sprint  drink
               throw   .
               drink   .
               .       .
               .       .

      # whole replay: the outcome changes: the runners end in another order
      # cut match: the outcome changes: a runner finishes in only one version
      #   The first difference is in turn 5:
      #                   old             new
      #     random draws  4               3
      #     toad speed    28              24
      #     toad haste    x4 for 3 turns  x3 for 1 turn
      #   The old core gave the toad a fourth stack of haste from a pad, though the limit is three.
      #   The number of random draws differs in:
      #             old  new
      #     turn 5  4    3
      #     turn 6  2    3
      #   The order after turn 6:
      #     old  toad, fox (still running)
      #     new  toad (still running), fox (still running)

      """
  })
}

test "cut gives both verdicts if they differ, even though the outcome holds" with scenarios {
  with_tool(() => {
    saved = """
      seed 504
      track ....>.....>>.~>..~..>.~.
      runners hare badger toad
      drink drink drink
      sprint drink throw
      drink drink drink
      guard . .
      drink drink drink
      throw sprint drink
      """

    expect cut_of(saved, "--keep state") == """
      seed 504
      track ....>.....>.............
      runners  hare   badger
               drink  drink
               drink  .

      # whole replay: the random draws differ, but the outcome holds
      # cut match: a runner differs, but the outcome holds
      #   The first difference is in turn 2:
      #                    old             new
      #     hare speed     31              27
      #     hare haste     x4 for 2 turns  x3 for 2 turns
      #     badger square  9               10
      #     badger speed   21              25
      #     badger haste   x2 for 1 turn   x3 for 2 turns
      #   The old core gave the hare a fourth stack of haste from a pad, though the limit is three.
      #   The order after turn 2:
      #     old  hare (still running), badger (still running)
      #     new  hare (still running), badger (still running)

      """
  })
}

test "cut gives one verdict if it's the replay's too, whatever it was asked to keep"
    with scenarios {
  with_tool(() => {
    saved = """
      seed 221
      track ..>....~>>..>.>..>
      runners fox goat toad
      drink drink drink
      drink drink drink
      drink drink .
      throw throw throw
      throw drink drink
      """

    expect cut_of(saved, "--keep draws") == """
      seed 221
      track ..............>...
      runners  fox    goat   toad
               drink  .      drink
               drink  drink  .
               drink  drink  .

      # the outcome changes: the runners end in another order
      #   The first difference is in turn 3:
      #                   old             new
      #     random draws  6               5
      #     fox speed     30              26
      #     fox haste     x4 for 3 turns  x3 for 3 turns
      #     goat square   12              13
      #     goat place    3               2
      #     toad square   13              12
      #     toad place    2               3
      #   The old core gave the fox a fourth stack of haste from a pad, though the limit is three.
      #   The number of random draws differs in:
      #             old  new
      #     turn 3  6    5
      #   The order after turn 3:
      #     old  fox (still running), toad (still running), goat (still running)
      #     new  fox (still running), goat (still running), toad (still running)

      """
  })
}

test "check and cut find a difference that only comes late in a long replay" with scenarios {
  with_tool(() => {
    start = "seed 1\ntrack {".".repeat(140)}{">".repeat(110)}\nrunners toad\n{"guard\n".repeat(60)}"
    expect run_command("check -", input: start).stdout == "-: the same after 60 turns\n"
    saved = start + "drink\n".repeat(12)
    expect run_command("check -", input: saved).exit_code == 1
    expect run_command("cut -", input: saved).stdout.contains("the toad a fourth stack")
  })
}

test "cut refuses a replay that doesn't show the difference" with scenarios {
  with_tool(() => {
    expect run_command("cut agreeing") == CommandResult {
      exit_code: 2,
      stderr: "linger: agreeing: nothing to cut, as there's no difference in state\n",
    }

    expect run_command("cut fourth_haste --keep order").exit_code == 2
    expect run_command("cut grip_then_draws --keep order") == CommandResult {
      exit_code: 2,
      stderr: "linger: grip_then_draws: nothing to cut, as there's no difference in order\n",
    }

    expect run_command("cut bad_move") == CommandResult {
      exit_code: 2,
      stderr: "linger: bad_move:4: a move is one of . sprint drink throw guard\n",
    }
  })
}

test "cut refuses a replay that has a fix, even after a turn that isn't played" with scenarios {
  saved = each(matches.patched_haste, "{matches.fourth_haste}{".\n".repeat(30)}fix seed 1\n")
  with_tool(() => {
    expect run_command("cut -", input: saved)
      == CommandResult { exit_code: 2, stderr: "linger: -: can't cut a replay that has a fix\n" }
  })
}
