// These tests run the real main on a simulated machine. They cover how the commands read their
// files, and each command's own tests are in commands/.

import server/scenarios { CommandResult, run_command, write_file }
import ./archive { fourth_haste_report }
import ./matches

// Runs the scene on a machine that has the program and the archive's files.
pub fn with_tool(scene: fn()) {
  scenarios.run(main, autostart: false, () => {
    for (name, saved) in archive.files { write_file(name, saved) }
    scene()
  })
}

test "a lone carriage return ends a comment, so the moves after it are played" with scenarios {
  with_tool(() => {
    start = "seed 14\ntrack {".".repeat(30)}\nrunners hare\n"
    write_file("heat.replay", start + "# heat one\rsprint\rsprint # tired\r\nguard\r")
    expect run_command("check heat.replay") == CommandResult {
      exit_code: 1,
      stdout: """
        heat.replay: a runner differs, but the outcome holds
          The first difference is in turn 3:
                       old  new
            hare grip  30   25
          The old core gave the hare back more grip than fatigue took from it.
          The order after turn 3:
            old  hare (still running)
            new  hare (still running)

        """,
    }

    plain = run_command("cut -", input: start + "sprint\nsprint\nguard\n")
    expect plain.exit_code == 0 and plain.stderr == ""
    expect run_command("cut heat.replay") == plain
  })
}

test "an error's line number counts each kind of line ending once" with scenarios {
  command = each("check", "cut")
  with_tool(() => {
    saved = "seed 14\r\ntrack {".".repeat(30)}\rrunners hare\n# heat one\r\rsprint\r\njump\n"
    write_file("heat.replay", saved)
    expect run_command("{command} heat.replay") == CommandResult {
      exit_code: 2,
      stderr: "linger: heat.replay:7: a move is one of . sprint drink throw guard\n",
    }
  })
}

test "a replay's first word is found past a byte order mark, comments and spaces" with scenarios {
  race = archive.text_of("whole_race")
  with_tool(() => {
    write_file("notes", "\u{feff}# saved\r\n\r# in spring\nseeds 7\n{race}")
    write_file("marked", "\u{feff}# saved\r\n\r  # in spring\n  {race}")
    expect run_command("check --brief notes marked") == CommandResult {
      exit_code: 2,
      stdout: """
        marked: the same after 4 turns
        checked 2: same 1, outcome holds 0, outcome changes 0, unreadable 1

        """,
      stderr: "linger: notes:4: expected `seed` and a number from 0 to 4294967295\n",
    }
  })
}

// Each of these stands in for `seed`, and has the position of the first byte that rules that out.
const first_words: List<(Text, Int?)> = [
  ("seed", none),
  ("x", 0),
  ("sé", 1),
  ("s s", 1),
  ("s#s", 1),
  ("see", 3),
  ("see\r", 3),
  ("seeds", 4),
]

test "a file is read to its end unless its first 64 KB show that it's no replay" with scenarios {
  (filler, lines_in_each) = each((" ", 0), ("#", 0), ("\n", 1), ("# seed\r", 1), ("\t#\r\n", 1))
  start = each(5, 65_531, 65_532, 65_533, 65_534, 65_535, 65_536, 150_000)

  // After a byte order mark and the filler, the first word is at `start`.
  fillers = (start - 5) / filler.size
  opening = "\u{feff}{filler.repeat(fillers)}" + " ".repeat((start - 5) % filler.size) + " \n"
  line_number = fillers * lines_in_each + 2
  (word, wrong_at) = each(first_words)
  rest = "{matches.fourth_haste.trim_prefix("seed")}#{" ".repeat(300_000)}"
  with_tool(() => {
    write_file("fourth_haste", opening + word + rest)
    expect run_command("check fourth_haste")
      == if wrong_at is none {
        CommandResult { exit_code: 1, stdout: fourth_haste_report }
      } else {
        CommandResult {
          exit_code: 2,
          stderr: "linger: fourth_haste:{line_number}: expected `seed` and a number from 0 to 4294967295\n",
        }
      }

    is_read_on = Disk.read_at_yielding.calls.any(call => call.args.at > 200_000)
    expect is_read_on == not (wrong_at is some(at) and start + at < 65_536)
  })
}

test "the rest of a refused standard input can't pass for a second replay" with scenarios {
  with_tool(() => {
    stray = "\nx{" ".repeat(300_000)}{matches.fourth_haste}"
    message = "expected `seed` and a number from 0 to 4294967295"
    expect run_command("check - agreeing -", input: stray) == CommandResult {
      exit_code: 2,
      stdout: "agreeing: the same after 2 turns\n",
      stderr: "linger: -:2: {message}\nlinger: -:1: {message}\n",
    }
  })
}
