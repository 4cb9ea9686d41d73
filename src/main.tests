// These tests run the real main on a simulated machine.
import server/scenarios { CommandResult, run_command, write_file }
import ./archive { short_race, without_fixes }
import ./matches

pub fn with_tool(scene: fn()) {
  scenarios.run(main, autostart: false, () => {
    for (name, saved) in archive.files { write_file(name, saved) }
    scene()
  })
}

const fourth_haste_report = """
  fourth_haste: the random draws differ, but the outcome holds
    The first difference is in turn 2:
                    old             new
      random draws  3               2
      hare speed    31              27
      hare haste    x4 for 3 turns  x3 for 3 turns
    The old core gave the hare a fourth stack of haste from a pad, though the limit is three.
    The number of random draws differs in:
              old  new
      turn 2  3    2
    The order after turn 2:
      old  hare (still running)
      new  hare (still running)

  """

test "check says when a replay is the same, and reports when it isn't" with scenarios {
  with_tool(() => {
    expect run_command("check agreeing")
      == CommandResult { stdout: "agreeing: the same after 2 turns\n" }
    expect run_command("check fourth_haste agreeing") == CommandResult {
      exit_code: 1,
      stdout: "{fourth_haste_report}agreeing: the same after 2 turns\n",
    }

    expect run_command("check -", input: matches.fourth_haste).exit_code == 1
  })
}

test "check goes on past a replay that it can't read, and exits with 2" with scenarios {
  with_tool(() => {
    expect run_command("check missing bad_move fourth_haste") == CommandResult {
      exit_code: 2,
      stdout: fourth_haste_report,
      stderr: """
        linger: "missing": no such file or folder
        linger: bad_move:4: a move is one of . sprint drink throw guard

        """,
    }

    expect run_command("check").exit_code == 2
  })
}

test "a lone carriage return ends a comment, so the moves after it are played" with scenarios {
  with_tool(() => {
    start = "seed 14\ntrack {".".repeat(30)}\nrunners hare\n"
    write_file("heat.replay", start + "# heat one\rsprint\rsprint # tired\r\nguard\r")
    expect run_command("check heat.replay") == CommandResult {
      exit_code: 1,
      stdout: """
        heat.replay: a runner differs, but the outcome holds
          The first difference is in turn 3:
                       old  new
            hare grip  30   25
          The old core gave the hare back more grip than fatigue took from it.
          The order after turn 3:
            old  hare (still running)
            new  hare (still running)

        """,
    }

    plain = run_command("cut -", input: start + "sprint\nsprint\nguard\n")
    expect plain.exit_code == 0 and plain.stderr == ""
    expect run_command("cut heat.replay") == plain
  })
}

test "an error's line number counts each kind of line ending once" with scenarios {
  command = each("check", "cut")
  with_tool(() => {
    saved = "seed 14\r\ntrack {".".repeat(30)}\rrunners hare\n# heat one\r\rsprint\r\njump\n"
    write_file("heat.replay", saved)
    expect run_command("{command} heat.replay") == CommandResult {
      exit_code: 2,
      stderr: "linger: heat.replay:7: a move is one of . sprint drink throw guard\n",
    }
  })
}

test "hunt gives a seed the verdict that check gives its sample" with scenarios {
  with_tool(() => {
    for seed in [1, 2, 3, 4, 8, 4_294_967_295] {
      checked = run_command("check -", input: run_command("sample {seed}").stdout)
      hunted = run_command("hunt --from {seed} --to {seed}")
      expect hunted.exit_code == checked.exit_code and hunted.stderr == ""
      verdict = checked.stdout.lines()[0].trim_prefix("-: ").cut_text(" after ").0
      expect hunted.stdout.contains(" 1  {verdict}  ")
    }

    expect run_command("hunt --from 1 --to 3").exit_code == 0
    expect run_command("hunt --from 3 --to 5").exit_code == 1
    expect run_command("hunt --from 2 --to 1").exit_code == 2
  })
}

test "a bad fix is an error, with its line number" with scenarios {
  with_tool(() => {
    expect run_command("check fix_past_limit") == CommandResult {
      exit_code: 2,
      stderr: "linger: fix_past_limit:5: an effect's stacks are from 1 to its limit\n",
    }
  })
}

test "a patched replay still shows the old core's bugs and unequal draws" with scenarios {
  with_tool(() => {
    expect run_command("check patched_haste patched_grip") == CommandResult {
      exit_code: 1,
      stdout: """
        patched_haste: a runner differs, but the outcome holds
          The first difference is in turn 4:
                        old             new
            goat speed  29              25
            goat haste  x4 for 2 turns  x3 for 2 turns
          The old core gave the goat a fourth stack of haste from a pad, though the limit is three.
          The order after turn 17:
            old  badger, hare, goat, stoat
            new  badger, hare, goat, stoat
          Patched, and the squares agree after every turn.
        patched_grip: the random draws differ, but the outcome holds
          The first difference is in turn 5:
                       old  new
            hare grip  30   25
          The old core gave the hare back more grip than fatigue took from it.
          The number of random draws differs in:
                     old  new
            turn 6   6    7
            turn 10  6    8
          The order after turn 12:
            old  hare, toad
            new  hare, toad
          Patched, and the squares agree after every turn.

        """,
    }
  })
}

test "check says where a patched replay's squares differ, and suspects its fixes" with scenarios {
  with_tool(() => {
    expect run_command("check fix_moves_runner fix_makes_finish fix_undoes_finish harmless_fixes")
      == CommandResult {
        exit_code: 1,
        stdout: """
          fix_moves_runner: a runner differs, but the outcome holds
            The first difference is in turn 1:
                           old   new
              fox square   4     6
              fox speed    14    7
              fox grip     35    20
              fox aim      70    40
              fox mud      none  x3 for 4 turns
              fox fatigue  none  x1 for 2 turns
            No known bug of the old core shows, so suspect the fixes.
            The order after turn 2:
              old  fox (still running), goat (still running)
              new  fox (still running), goat (still running)
            Patched, but the squares first differ in turn 1.
          fix_makes_finish: the outcome changes: the runners end in another order
            The first difference is in turn 1:
                           old  new
              fox place    1    2
              goat square  4    12
              goat place   2    1
            No known bug of the old core shows, so suspect the fixes.
            The number of random draws differs in:
                      old  new
              turn 2  2    1
            The order after turn 4:
              old  fox, goat
              new  goat, fox
            Patched, but the squares first differ in turn 1.
          fix_undoes_finish: the outcome changes: a runner finishes in only one version
            The first difference is in turn 3:
                          old  new
              fox square  13   11
            No known bug of the old core shows, so suspect the fixes.
            The order after turn 3:
              old  fox, goat (still running)
              new  fox (still running), goat (still running)
            Patched, but the squares first differ in turn 3.
          harmless_fixes: the same after 4 turns
            Patched, and the squares agree after every turn.

          """,
      }
  })
}

test "a fix that's never applied, or only changes the seed, leaves a match the same"
    with scenarios {
  fixes = each(". .\nfix fox 0\n", "fix seed 1\n")
  with_tool(() => {
    expect run_command("check -", input: short_race + ". .\n".repeat(4) + fixes) == CommandResult {
      stdout: "-: the same after 4 turns\n  Patched, and the squares agree after every turn.\n",
    }
  })
}

test "patch adds the fixes that a replay needs, and keeps its other lines" with scenarios {
  with_tool(() => {
    expect run_command("patch unpatched_haste") == CommandResult { stdout: matches.patched_haste }
  })
}

test "patch drops stale fixes, keeps unplayed moves and prints line feeds" with scenarios {
  stale = without_fixes(matches.patched_grip)
    .replace("throw throw\n", "throw throw\nfix toad 40 haste 2 2  # stale\n  fix seed 1\n")
    .trim_end()
    .replace("\n", "\r\n")
  with_tool(() => {
    expect run_command("patch -", input: stale) == CommandResult { stdout: matches.patched_grip }
  })
}

test "patch writes no fix for the hare's extra grip alone" with scenarios {
  drift = matches.patched_grip.lines()[..8].join("\n") + "\n"
  with_tool(() => {
    write_file("drift", drift)
    expect run_command("check drift").stdout.contains("the hare back more grip")
    expect run_command("patch drift") == CommandResult { stdout: drift }
  })
}

test "patch prints nothing if it can't read the replay, or one of its fixes" with scenarios {
  with_tool(() => {
    expect run_command("patch clashing_fix") == CommandResult {
      exit_code: 2,
      stderr: "linger: clashing_fix:6: haste can't go with mud, nor immunity with mud or stuck\n",
    }

    expect run_command("patch missing")
      == CommandResult { exit_code: 2, stderr: "linger: \"missing\": no such file or folder\n" }
  })
}

test "a replay's first word is found past a byte order mark, comments and spaces" with scenarios {
  race = archive.text_of("whole_race")
  with_tool(() => {
    write_file("notes", "\u{feff}# saved\r\n\r# in spring\nseeds 7\n{race}")
    write_file("marked", "\u{feff}# saved\r\n\r  # in spring\n  {race}")
    expect run_command("check --brief notes marked") == CommandResult {
      exit_code: 2,
      stdout: """
        marked: the same after 4 turns
        checked 2: same 1, outcome holds 0, outcome changes 0, unreadable 1

        """,
      stderr: "linger: notes:4: expected `seed` and a number from 0 to 4294967295\n",
    }
  })
}

// Each of these stands in for `seed`, and has the position of the first byte that rules that out.
const first_words: List<(Text, Int?)> = [
  ("seed", none),
  ("x", 0),
  ("sé", 1),
  ("s s", 1),
  ("s#s", 1),
  ("see", 3),
  ("see\r", 3),
  ("seeds", 4),
]

test "a file is read to its end unless its first 64 KB show that it's no replay" with scenarios {
  (filler, lines_in_each) = each((" ", 0), ("#", 0), ("\n", 1), ("# seed\r", 1), ("\t#\r\n", 1))
  start = each(5, 65_531, 65_532, 65_533, 65_534, 65_535, 65_536, 150_000)

  // After a byte order mark and the filler, the first word is at `start`.
  fillers = (start - 5) / filler.size
  opening = "\u{feff}{filler.repeat(fillers)}" + " ".repeat((start - 5) % filler.size) + " \n"
  line_number = fillers * lines_in_each + 2
  (word, wrong_at) = each(first_words)
  rest = "{matches.fourth_haste.trim_prefix("seed")}#{" ".repeat(300_000)}"
  with_tool(() => {
    write_file("fourth_haste", opening + word + rest)
    expect run_command("check fourth_haste")
      == if wrong_at is none {
        CommandResult { exit_code: 1, stdout: fourth_haste_report }
      } else {
        CommandResult {
          exit_code: 2,
          stderr: "linger: fourth_haste:{line_number}: expected `seed` and a number from 0 to 4294967295\n",
        }
      }

    is_read_on = Disk.read_at_yielding.calls.any(call => call.args.at > 200_000)
    expect is_read_on == not (wrong_at is some(at) and start + at < 65_536)
  })
}

test "the rest of a refused standard input can't pass for a second replay" with scenarios {
  with_tool(() => {
    stray = "\nx{" ".repeat(300_000)}{matches.fourth_haste}"
    message = "expected `seed` and a number from 0 to 4294967295"
    expect run_command("check - agreeing -", input: stray) == CommandResult {
      exit_code: 2,
      stdout: "agreeing: the same after 2 turns\n",
      stderr: "linger: -:2: {message}\nlinger: -:1: {message}\n",
    }
  })
}
