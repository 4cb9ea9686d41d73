// The command line. Only this module reads files or prints.

import cli
import io
import printf
import system
import ./compare
import ./playback
import ./replay { Replay }
import ./report

// Replays races under the old effect rules and the new ones, to see whether anything changes.
type Command =
  | check(replays: Files)  // compare the two versions of each replay, turn by turn

Command is cli.Cli

type Files = List<cli.FileOrDash> where it.size > 0

// As with diff, the worst one decides the exit code.
table Exit | code: u8 {
  ok       | 0
  differs  | 1
  trouble  | 2
}

type Unreadable { message: Text }

fn load(file: cli.FileOrDash) -> Replay {
  bytes = io.reader_or_stdin(file.path()).read_all() catch e { fail Unreadable { message: "{e}" } }
  replay.parse(bytes.utf8_lossy()) catch e {
    fail Unreadable { message: "{file.text()}:{e.line_number}: {e.problem.message}" }
  }
}

fn complain(message: Str) -> u8 {
  io.report(Exit.trouble.code, "linger: {system.unquoted_line(message)}")
}

fn check_file(file: cli.FileOrDash) -> u8 {
  saved = load(file) catch e { return complain(e.message) }
  turns = playback.play(saved)
  name = printf.replace_control_chars(file.text())
  io.write_stdout("{name}: {report.comparison(turns, saved.setup.lineup)}")
  if compare.gravest_symptom(turns) is none { Exit.ok.code } else { Exit.differs.code }
}

// A replay that can't be read doesn't stop the others from being checked.
fn check_files(files: Files) -> u8 {
  var code = Exit.ok.code
  for file in files { code = max(code, check_file(file)) }
  code
}

fn run(command: Command) -> u8 {
  match command {
    :check(files) => check_files(files)
  }
}

fn main() -> u8 {
  command = cli.read<Command>("linger") catch e { return cli.report(e) }
  run(command) catch e { complain("{e}") }
}
