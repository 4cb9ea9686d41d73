// `linger sample` and `linger hunt`, run on a simulated machine.

import server/scenarios { CommandResult, run_command }
import ../main { with_tool }

test "sample makes a replay from the last seed" with scenarios {
  with_tool(() => {
    expect run_command("sample 4294967295") == CommandResult {
      stdout: """
        seed 4294967295
        track >....~>*~....~.>.*~..~....*.............*..>........>>>
        runners  goat    badger  hare
                 throw   drink   guard
                 .       throw   .
                 .       .       drink
                 sprint  throw   sprint
                 .       sprint  .
                 .       .       drink
                 sprint  guard   sprint
                 throw   drink   .
                 throw   .       .
                 throw   throw   throw
                 sprint  drink   .
                 drink   sprint  throw
                 .       throw   .
                 drink   .       .
                 throw   sprint  drink

        """,
    }
  })
}

test "hunt gives a seed the verdict that check gives its sample" with scenarios {
  with_tool(() => {
    for seed in [1, 2, 3, 4, 8, 4_294_967_295] {
      checked = run_command("check -", input: run_command("sample {seed}").stdout)
      hunted = run_command("hunt --from {seed} --to {seed}")
      expect hunted.exit_code == checked.exit_code and hunted.stderr == ""
      verdict = checked.stdout.lines()[0].trim_prefix("-: ").cut_text(" after ").0
      expect hunted.stdout.contains(" 1  {verdict}  ")
    }

    expect run_command("hunt --from 1 --to 3").exit_code == 0
    expect run_command("hunt --from 3 --to 5").exit_code == 1
    expect run_command("hunt --from 2 --to 1").exit_code == 2
  })
}

test "hunt counts each seed up to the last one" with scenarios {
  with_tool(() => {
    expect run_command("hunt --from 4294967288 --to 4294967295") == CommandResult {
      exit_code: 1,
      stdout: """
        matches  verdict                                                       first seeds
              6  the same                                                      4294967288 4294967289 4294967290 4294967291 4294967292
              0  the outcome changes: the runners end in another order
              0  the outcome changes: a runner finishes in only one version
              2  the random draws differ, but the outcome holds                4294967293 4294967294
              0  a runner differs, but the outcome holds
              0  of these differences aren't from a known bug of the old core

        """,
    }
  })
}
