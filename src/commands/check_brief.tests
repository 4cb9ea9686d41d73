// `linger check --brief`, run on a simulated machine.

import server/scenarios { CommandResult, run_command, write_file }
import ../archive
import ../main { with_tool }

test "--brief gives one line to each replay that can be read, and then the totals" with scenarios {
  files = "whole_race unpatched_swap too_few_moves patched_swap fix_undoes_finish"
  with_tool(() => {
    expect run_command("check --brief {files}") == CommandResult {
      exit_code: 2,
      stdout: """
        whole_race: the same after 4 turns
        unpatched_swap: the outcome changes: the runners end in another order
        patched_swap: a runner differs, but the outcome holds (patched)
        fix_undoes_finish: the outcome changes: a runner finishes in only one version (patched, but the squares first differ in turn 3)
        checked 5: same 1, outcome holds 1, outcome changes 2, unreadable 1

        """,
      stderr: "linger: too_few_moves:5: a turn needs exactly one move for each runner\n",
    }
  })
}

test "--brief can come before, among or after the files" with scenarios {
  arguments = each(
    "--brief no_turns one_turn whole_race",
    "no_turns --brief one_turn whole_race",
    "no_turns one_turn whole_race --brief",
  )
  with_tool(() => {
    expect run_command("check {arguments}") == CommandResult {
      stdout: """
        no_turns: the same after 0 turns
        one_turn: the same after 1 turn
        whole_race: the same after 4 turns
        checked 3: same 3, outcome holds 0, outcome changes 0, unreadable 0

        """,
    }
  })
}

test "--brief checks and counts a file twice if it's named twice" with scenarios {
  with_tool(() => {
    expect run_command("check --brief lone_finish extra_grip lone_finish") == CommandResult {
      exit_code: 1,
      stdout: """
        lone_finish: the outcome changes: a runner finishes in only one version
        extra_grip: a runner differs, but the outcome holds
        lone_finish: the outcome changes: a runner finishes in only one version
        checked 3: same 0, outcome holds 1, outcome changes 2, unreadable 0

        """,
    }
  })
}

test "--brief reads standard input" with scenarios {
  with_tool(() => {
    saved = archive.text_of("patched_swap").replace("\n", "\r\n")
    expect run_command("check --brief -", input: saved) == CommandResult {
      exit_code: 1,
      stdout: """
        -: a runner differs, but the outcome holds (patched)
        checked 1: same 0, outcome holds 1, outcome changes 0, unreadable 0

        """,
    }
  })
}

test "--brief finds standard input empty the second time that it's named" with scenarios {
  with_tool(() => {
    write_file("no_ending", "seed 7\ntrack ......~.....\nrunners fox")
    saved = archive.text_of("whole_race")
    expect run_command("check --brief - no_ending -", input: saved) == CommandResult {
      exit_code: 2,
      stdout: """
        -: the same after 4 turns
        no_ending: the same after 0 turns
        checked 3: same 2, outcome holds 0, outcome changes 0, unreadable 1

        """,
      stderr: "linger: -:1: expected `seed` and a number from 0 to 4294967295\n",
    }
  })
}

test "--brief prints the totals even if no replay can be read" with scenarios {
  with_tool(() => {
    expect run_command("check --brief missing fix_past_limit") == CommandResult {
      exit_code: 2,
      stdout: "checked 2: same 0, outcome holds 0, outcome changes 0, unreadable 2\n",
      stderr: """
        linger: "missing": no such file or folder
        linger: fix_past_limit:5: an effect's stacks are from 1 to its limit

        """,
    }
  })
}

test "--brief calls a replay patched if it has any fix, even one that's never applied"
    with scenarios {
  with_tool(() => {
    expect run_command("check --brief fix_moves_runner fix_adds_effect unplayed_fix")
      == CommandResult {
        exit_code: 1,
        stdout: """
          fix_moves_runner: a runner differs, but the outcome holds (patched, but the squares first differ in turn 1)
          fix_adds_effect: a runner differs, but the outcome holds (patched)
          unplayed_fix: the same after 4 turns (patched)
          checked 3: same 1, outcome holds 2, outcome changes 0, unreadable 0

          """,
      }
  })
}

test "--brief calls a match the same if only the generators' states differ" with scenarios {
  with_tool(() => {
    expect run_command("check --brief seed_fix") == CommandResult {
      stdout: """
        seed_fix: the same after 1 turn (patched)
        checked 1: same 1, outcome holds 0, outcome changes 0, unreadable 0

        """,
    }
  })
}

test "--brief ends a line with the turns whose draws differ, whatever its verdict" with scenarios {
  files = "unpatched_haste swap_and_finish whole_race finish_and_draws unequal_draws "
    + "swap_with_equal_draws"
  with_tool(() => {
    expect run_command("check --brief {files}") == CommandResult {
      exit_code: 1,
      stdout: """
        unpatched_haste: the outcome changes: the runners end in another order; unequal draws in turns 5, 6, 9, 10, 11, 12, 13, 14, 15
        swap_and_finish: the outcome changes: the runners end in another order; unequal draws in turn 5
        whole_race: the same after 4 turns
        finish_and_draws: the outcome changes: a runner finishes in only one version; unequal draws in turns 3, 5, 6, 7, 8
        unequal_draws: the random draws differ, but the outcome holds; unequal draws in turns 4, 5
        swap_with_equal_draws: the outcome changes: the runners end in another order
        checked 6: same 1, outcome holds 1, outcome changes 4, unreadable 0

        """,
    }
  })
}

test "--brief names the turns whose draws differ after any patched note" with scenarios {
  with_tool(() => {
    expect run_command("check --brief patched_grip fix_makes_finish patched_haste")
      == CommandResult {
        exit_code: 1,
        stdout: """
          patched_grip: the random draws differ, but the outcome holds (patched); unequal draws in turns 6, 10
          fix_makes_finish: the outcome changes: the runners end in another order (patched, but the squares first differ in turn 1); unequal draws in turn 2
          patched_haste: a runner differs, but the outcome holds (patched)
          checked 3: same 0, outcome holds 2, outcome changes 1, unreadable 0

          """,
      }
  })
}

// What --brief should print, worked out from the words of the full reports.
fn shortened(reports: Str, checked: Size) -> Text {
  var lines = List<Text>(), unequal = List<List<Text>>()
  for line in reports.lines() {
    if not line.starts_with(" ") {
      lines.push(line)
      unequal.push([])
    } else if line.words().list() is ["turn", number, _, _] {
      unequal[lines.size - 1].push(number)
    } else if line == "  Patched, and the squares agree after every turn." {
      lines[lines.size - 1] += " (patched)"
    } else if line.strip_prefix("  Patched, ") is some(rest) {
      lines[lines.size - 1] += " (patched, {rest.trim_suffix(".")})"
    }
  }

  for at, numbers in unequal {
    if numbers.size == 1 { lines[at] += "; unequal draws in turn {numbers[0]}" }
    if numbers.size > 1 { lines[at] += "; unequal draws in turns {numbers.join(", ")}" }
  }

  same = lines.count(line => line.contains("the same"))
  holds = lines.count(line => line.contains("outcome holds"))
  changes = lines.count(line => line.contains("outcome changes"))
  lines.map(line => "{line}\n").join("")
    + "checked {checked}: same {same}, outcome holds {holds}, outcome changes {changes}, "
    + "unreadable {checked - lines.size}\n"
}

test "--brief has the verdicts, the errors and the exit code of the full reports" with scenarios {
  first = each("agreeing", "fourth_haste", "unpatched_swap", "missing")
  with_tool(() => {
    for (name, _) in archive.files {
      full = run_command("check {first} {name}")
      expect run_command("check --brief {first} {name}")
        == CommandResult { ..full, stdout: shortened(full.stdout, checked: 2) }
    }
  })
}
