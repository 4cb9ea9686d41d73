// `linger check`, with its full reports, run on a simulated machine.

import server/scenarios { CommandResult, run_command }
import ../archive { fourth_haste_report, short_race }
import ../main { with_tool }
import ../matches

test "check says when a replay is the same, and reports when it isn't" with scenarios {
  with_tool(() => {
    expect run_command("check agreeing")
      == CommandResult { stdout: "agreeing: the same after 2 turns\n" }
    expect run_command("check fourth_haste agreeing") == CommandResult {
      exit_code: 1,
      stdout: "{fourth_haste_report}agreeing: the same after 2 turns\n",
    }

    expect run_command("check -", input: matches.fourth_haste).exit_code == 1
  })
}

test "check names each bug that shows at the first difference, lane by lane" with scenarios {
  with_tool(() => {
    expect run_command("check both_bugs") == CommandResult {
      exit_code: 1,
      stdout: """
        both_bugs: the random draws differ, but the outcome holds
          The first difference is in turn 4:
                          old             new
            random draws  5               4
            hare grip     30              25
            stoat speed   30              26
            stoat haste   x4 for 3 turns  x3 for 1 turn
          The old core gave the hare back more grip than fatigue took from it.
          The old core gave the stoat a fourth stack of haste from a pad, though the limit is three.
          The number of random draws differs in:
                    old  new
            turn 4  5    4
            turn 5  4    5
          The order after turn 5:
            old  hare (still running), stoat (still running)
            new  hare (still running), stoat (still running)

        """,
    }
  })
}

test "check goes on past a replay that it can't read, and exits with 2" with scenarios {
  with_tool(() => {
    expect run_command("check missing bad_move fourth_haste") == CommandResult {
      exit_code: 2,
      stdout: fourth_haste_report,
      stderr: """
        linger: "missing": no such file or folder
        linger: bad_move:4: a move is one of . sprint drink throw guard

        """,
    }

    expect run_command("check").exit_code == 2
  })
}

test "a bad fix is an error, with its line number" with scenarios {
  with_tool(() => {
    expect run_command("check fix_past_limit") == CommandResult {
      exit_code: 2,
      stderr: "linger: fix_past_limit:5: an effect's stacks are from 1 to its limit\n",
    }
  })
}

test "a patched replay still shows the old core's bugs and unequal draws" with scenarios {
  with_tool(() => {
    expect run_command("check patched_haste patched_grip") == CommandResult {
      exit_code: 1,
      stdout: """
        patched_haste: a runner differs, but the outcome holds
          The first difference is in turn 4:
                        old             new
            goat speed  29              25
            goat haste  x4 for 2 turns  x3 for 2 turns
          The old core gave the goat a fourth stack of haste from a pad, though the limit is three.
          The order after turn 17:
            old  badger, hare, goat, stoat
            new  badger, hare, goat, stoat
          Patched, and the squares agree after every turn.
        patched_grip: the random draws differ, but the outcome holds
          The first difference is in turn 5:
                       old  new
            hare grip  30   25
          The old core gave the hare back more grip than fatigue took from it.
          The number of random draws differs in:
                     old  new
            turn 6   6    7
            turn 10  6    8
          The order after turn 12:
            old  hare, toad
            new  hare, toad
          Patched, and the squares agree after every turn.

        """,
    }
  })
}

test "check says where a patched replay's squares differ, and suspects its fixes" with scenarios {
  with_tool(() => {
    expect run_command("check fix_moves_runner fix_makes_finish fix_undoes_finish harmless_fixes")
      == CommandResult {
        exit_code: 1,
        stdout: """
          fix_moves_runner: a runner differs, but the outcome holds
            The first difference is in turn 1:
                           old   new
              fox square   4     6
              fox speed    14    7
              fox grip     35    20
              fox aim      70    40
              fox mud      none  x3 for 4 turns
              fox fatigue  none  x1 for 2 turns
            No known bug of the old core shows, so suspect the fixes.
            The order after turn 2:
              old  fox (still running), goat (still running)
              new  fox (still running), goat (still running)
            Patched, but the squares first differ in turn 1.
          fix_makes_finish: the outcome changes: the runners end in another order
            The first difference is in turn 1:
                           old  new
              fox place    1    2
              goat square  4    12
              goat place   2    1
            No known bug of the old core shows, so suspect the fixes.
            The number of random draws differs in:
                      old  new
              turn 2  2    1
            The order after turn 4:
              old  fox, goat
              new  goat, fox
            Patched, but the squares first differ in turn 1.
          fix_undoes_finish: the outcome changes: a runner finishes in only one version
            The first difference is in turn 3:
                          old  new
              fox square  13   11
            No known bug of the old core shows, so suspect the fixes.
            The order after turn 3:
              old  fox, goat (still running)
              new  fox (still running), goat (still running)
            Patched, but the squares first differ in turn 3.
          harmless_fixes: the same after 4 turns
            Patched, and the squares agree after every turn.

          """,
      }
  })
}

test "a fix that's never applied, or only changes the seed, leaves a match the same"
    with scenarios {
  fixes = each(". .\nfix fox 0\n", "fix seed 1\n")
  with_tool(() => {
    expect run_command("check -", input: short_race + ". .\n".repeat(4) + fixes) == CommandResult {
      stdout: "-: the same after 4 turns\n  Patched, and the squares agree after every turn.\n",
    }
  })
}
