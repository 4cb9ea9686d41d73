// The command line. Only this module reads files or prints.

import cli
import io
import printf
import system
import ./compare { Symptom }
import ./cut
import ./hunt
import ./patch
import ./playback
import ./replay { Replay }
import ./report
import ./sample
import ./totals { Finding }

// Replays races under the old effect rules and the new ones, to see whether anything changes.
type Command =
  | check(replays: Files, CheckOptions)  // compare the two versions of each replay, turn by turn
  | cut(replay: cli.FileOrDash, CutOptions)  // print a replay cut down to the moves that matter
  | patch(replay: cli.FileOrDash)  // print a replay with the fixes that the new rules need
  | sample(seed: u32)  // print a made-up replay
  | hunt(HuntOptions)  // compare many made-up replays, and count the verdicts

data CheckOptions {
  brief: Bool,  // print one line for each replay, and then the totals
}

data CutOptions {
  keep: Symptom?,  // the difference to keep, if not the gravest that the replay shows
}

data HuntOptions {
  from: u32 = 1,   // the seed of the first sample
  to: u32 = 1000,  // the seed of the last
} where from <= to, "--from is above --to"

Command is cli.Cli
HuntOptions is cli.Cli { from as "--from SEED", to as "--to SEED" }
CutOptions is cli.Cli { keep as "--keep" }
CheckOptions is cli.Cli { brief as "--brief" }

type Files = List<cli.FileOrDash> where it.size > 0

// As with diff, the worst one decides the exit code.
table Exit | code: u8 {
  ok       | 0
  differs  | 1
  trouble  | 2
}

table exit_for(finding: Finding) -> Exit {
  :same                              => :ok
  :outcome_holds or :outcome_changes => :differs
  :unreadable                        => :trouble
}

type Unreadable { message: Text, is_refused_early: Bool = false }

fn problem_text(file: cli.FileOrDash, invalid: replay.Invalid) -> Text {
  "{file.text()}:{invalid.line_number}: {invalid.problem.message}"
}

// A file is refused without being read to its end if this much of it shows that it's no replay.
const opening_bytes = 64 * 1024

fn read_source(file: cli.FileOrDash) -> List<u8> {
  {
    var input = io.reader_or_stdin(file.path())
    if input.fill(opening_bytes) >= opening_bytes
        and replay.problem_in_opening(input.buffered()[..opening_bytes]) is some(invalid) {
      fail Unreadable { message: problem_text(file, invalid), is_refused_early: true }
    }

    input.read_all()
  } catch io.Error(e) {
    fail Unreadable { message: "{e}" }
  }
}

fn parse_source(file: cli.FileOrDash, source: [u8]) -> Replay {
  replay.parse(source) catch e { fail Unreadable { message: problem_text(file, e) } }
}

fn load(file: cli.FileOrDash) -> Replay { parse_source(file, read_source(file)) }

fn complain(message: Str) -> u8 {
  io.report(Exit.trouble.code, "linger: {system.unquoted_line(message)}")
}

// Reads the files of `check`, which alone can name standard input twice. Once that's been refused
// early, it counts as used up, so that the rest of it can't pass for a replay.
type Inputs { has_left_stdin: Bool = false }

fn Inputs.load(edit self, file: cli.FileOrDash) -> Replay {
  is_stdin = file.path() is none
  if is_stdin and @has_left_stdin { return parse_source(file, []) }

  load(file) catch e {
    if is_stdin and e.is_refused_early { @has_left_stdin = true }
    fail e
  }
}

fn check_file(edit inputs: Inputs, file: cli.FileOrDash, is_brief: Bool) -> Finding {
  // It plays the replay that it read, and the report and the exit code are both about those turns.
  claim before playback.play(played) {
    any Inputs.load(_, _) returned saved { saved == played }
  }

  claim if succeeds and Inputs.load failed _ {
    result == :unreadable and exit_for(result).code == 2 and io.write_stdout never called
  }

  claim if succeeds and Inputs.load never failed {
    any playback.play(played) returned turns {
      exit_for(result).code == (if compare.always_agree(turns) { 0 } else { 1 })
        and result == totals.finding_for(turns)
        and io.printed() is some(out)
        and if is_brief {
          any report.brief(compared, first_fixed_turn) returned text {
            compared == turns
              and first_fixed_turn == played.first_fixed_turn()
              and out.ends_with(text)
          }
        } else {
          any report.comparison(compared, lineup, first_fixed_turn) returned text {
            compared == turns
              and lineup == played.setup.lineup
              and first_fixed_turn == played.first_fixed_turn()
              and out.ends_with(text)
          }
        }
    }
  }

  saved = inputs.load(file) catch e {
    _ = complain(e.message)
    return :unreadable
  }

  turns = playback.play(saved)
  name = printf.replace_control_chars(file.text())
  remarks = if is_brief {
    report.brief(turns, saved.first_fixed_turn())
  } else {
    report.comparison(turns, saved.setup.lineup, saved.first_fixed_turn())
  }

  io.write_stdout("{name}: {remarks}")
  totals.finding_for(turns)
}

// A replay that can't be read doesn't stop the others from being checked.
fn check_files(files: Files, is_brief: Bool) -> u8 {
  // Every file is checked, and none is hidden behind a better one's exit code.
  claim before check_file(_, file, brief) {
    files.get(check_file.calls.size) == file and brief == is_brief
  }

  claim if succeeds {
    check_file.calls.size == files.size
      and (every check_file(_, _, _) returned finding { exit_for(finding).code <= result })
      and any check_file(_, _, _) returned finding { exit_for(finding).code == result }
  }

  // The totals count each file once, by what was found in it. They come last, and only if brief.
  claim before totals.line(counted) {
    counted.size == files.size
      and every at in 0..files.size { check_file.calls.get(at)?.result == counted[at] }
  }

  claim if not is_brief { totals.line never called }
  claim if succeeds and is_brief {
    any totals.line(_) returned text { last io.write_stdout(out) returned _ and out == text.bytes }
  }

  var inputs = Inputs {}, findings = List<Finding>(), code = Exit.ok.code
  for file in files {
    invariant findings.is_empty()
      or any check_file(_, _, _) returned found { exit_for(found).code == code }
    invariant not findings.is_empty() or code == 0

    finding = check_file(edit inputs, file, is_brief)
    findings.push(finding)
    code = max(code, exit_for(finding).code)
  }

  if is_brief { io.write_stdout(totals.line(findings)) }
  code
}

fn cut_file(file: cli.FileOrDash, keep: Symptom?) -> u8 {
  claim if any load(_) returned saved { saved.has_fixes() } {
    succeeds and result == 2 and io.write_stdout never called
  }

  // Somebody who's only sent the cut match still learns what `check` says of the whole replay.
  claim before io.write_stdout(out) {
    any load(_) returned saved {
      any playback.play(played) returned turns {
        played == saved and report.gives_verdict(out, turns)
      }
    }
  }

  saved = load(file) catch e { return complain(e.message) }
  if saved.has_fixes() {
    return complain("{file.text()}: can't cut a replay that has a fix")
  }

  turns = playback.play(saved)
  symptom = keep else compare.gravest_symptom(turns) else :state

  // Moves after the end of the race can't matter, however many there are.
  played = Replay { setup: saved.setup, turns: copy saved.turns[..turns.size] }
  least = cut.keeping(played, symptom) else return complain(
    "{file.text()}: nothing to cut, as there's no difference in {symptom.name}"
  )

  comments = report.cut_comments(turns, playback.play(least), least.setup.lineup)
  io.write_stdout("{least.text()}\n{comments}")
  Exit.ok.code
}

fn patch_file(file: cli.FileOrDash) -> u8 {
  claim if succeeds {
    if read_source failed _ or replay.parse failed _ {
      result == 2 and io.write_stdout never called
    } else {
      result == 0 and io.printed() is some(out) and patch.was_played_as_one_race(out)
    }
  }

  source = read_source(file) catch e { return complain(e.message) }
  patched = patch.with_needed_fixes(source) catch e { return complain(problem_text(file, e)) }
  io.write_stdout(patched)
  Exit.ok.code
}

fn print_sample(seed: u32) -> u8 {
  io.write_stdout(sample.record(seed).text())
  Exit.ok.code
}

fn hunt_samples(options: HuntOptions) -> u8 {
  claim if succeeds {
    result
      == if any playback.play(_) returned turns { not compare.always_agree(turns) } { 1 } else { 0 }
  }

  // It searches just the seeds that it's asked for, once.
  claim before hunt.search(first, last) { first == options.from and last == options.to }
  claim if succeeds { hunt.search.calls.size == 1 }

  tally = hunt.search(options.from, options.to)
  io.write_stdout(tally.text())
  if tally.has_differences() { Exit.differs.code } else { Exit.ok.code }
}

fn run(command: Command) -> u8 {
  match command {
    :check(files, options) => check_files(files, options.brief)
    :cut(file, options) => cut_file(file, options.keep)
    :patch(file) => patch_file(file)
    :sample(seed) => print_sample(seed)
    :hunt(options) => hunt_samples(options)
  }
}

fn main() -> u8 {
  command = cli.read<Command>("linger") catch e { return cli.report(e) }
  run(command) catch e { complain("{e}") }
}
