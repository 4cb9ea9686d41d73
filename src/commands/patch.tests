// `linger patch`, run on a simulated machine.

import server/scenarios { CommandResult, run_command, write_file }
import ../archive { without_fixes }
import ../main { with_tool }
import ../matches

test "patch adds the fixes that a replay needs, and keeps its other lines" with scenarios {
  with_tool(() => {
    expect run_command("patch unpatched_haste") == CommandResult { stdout: matches.patched_haste }
  })
}

test "patch drops stale fixes, keeps unplayed moves and prints line feeds" with scenarios {
  stale = without_fixes(matches.patched_grip)
    .replace("throw throw\n", "throw throw\nfix toad 40 haste 2 2  # stale\n  fix seed 1\n")
    .trim_end()
    .replace("\n", "\r\n")
  with_tool(() => {
    expect run_command("patch -", input: stale) == CommandResult { stdout: matches.patched_grip }
  })
}

test "patch keeps a byte order mark, comments and blank lines, and ends each line" with scenarios {
  with_tool(() => {
    start = "\u{feff}# saved\nseed 1\ntrack ..>>>>>>>>{".".repeat(26)}\nrunners hare\ndrink\n\n"
    write_file("marked", "{start}\tdrink # again\n.\n.\nfix hare 1".replace("\n", "\r"))
    expect run_command("patch marked") == CommandResult {
      stdout: start + """
        \tdrink # again
        fix seed 2516284547
        .
        fix hare 17 haste 3 2
        .
        fix hare 25 haste 3 1

        """,
    }
  })
}

test "patch writes no fix for the hare's extra grip alone" with scenarios {
  drift = matches.patched_grip.lines()[..8].join("\n") + "\n"
  with_tool(() => {
    write_file("drift", drift)
    expect run_command("check drift").stdout.contains("the hare back more grip")
    expect run_command("patch drift") == CommandResult { stdout: drift }
  })
}

test "patch prints nothing if it can't read the replay, or one of its fixes" with scenarios {
  with_tool(() => {
    expect run_command("patch clashing_fix") == CommandResult {
      exit_code: 2,
      stderr: "linger: clashing_fix:6: haste can't go with mud, nor immunity with mud or stuck\n",
    }

    expect run_command("patch missing")
      == CommandResult { exit_code: 2, stderr: "linger: \"missing\": no such file or folder\n" }
  })
}
