// `linger sample` and `linger hunt`, run on a simulated machine.

import server/scenarios { run_command }
import ../main { with_tool }

test "hunt gives a seed the verdict that check gives its sample" with scenarios {
  with_tool(() => {
    for seed in [1, 2, 3, 4, 8, 4_294_967_295] {
      checked = run_command("check -", input: run_command("sample {seed}").stdout)
      hunted = run_command("hunt --from {seed} --to {seed}")
      expect hunted.exit_code == checked.exit_code and hunted.stderr == ""
      verdict = checked.stdout.lines()[0].trim_prefix("-: ").cut_text(" after ").0
      expect hunted.stdout.contains(" 1  {verdict}  ")
    }

    expect run_command("hunt --from 1 --to 3").exit_code == 0
    expect run_command("hunt --from 3 --to 5").exit_code == 1
    expect run_command("hunt --from 2 --to 1").exit_code == 2
  })
}
