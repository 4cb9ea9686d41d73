fn problem_in(text: Str) -> (Int, Problem)? {
  _ = parse(text) catch e { return (e.line_number, e.problem) }
  none
}

test problem_in {
  ""                                        => (1, :no_seed)
  "seed -1"                                 => (1, :no_seed)
  "seed 4294967296"                         => (1, :no_seed)
  "seed 4294967295\n\n"                     => (3, :no_track)
  "seed 1\ntrack"                           => (2, :no_track)
  "seed 1\ntrack .é"                        => (2, :bad_square)
  "seed 1\ntrack .\nrunners"                => (3, :no_runners)
  "seed 1\ntrack .\nrunners cat"            => (3, :bad_animal)
  "seed 1\ntrack .\nrunners fox fox"        => (3, :same_animal)
  "seed 1\ntrack .\nrunners fox"            => none
  "seed 1\ntrack .\nrunners fox\n# x\njump" => (5, :bad_move)
  "seed 1\ntrack .\nrunners fox\n.\n. ."    => (5, :move_count)
  "seed 1\ntrack .\nrunners fox toad\n."    => (4, :move_count)
}

test "the longest track is 250 squares" {
  expect problem_in("seed 1\ntrack {".".repeat(250)}\nrunners fox") is none
  expect problem_in("seed 1\ntrack {".".repeat(251)}\nrunners fox") == (2, :long_track)
}

table Ending | characters: Str {
  lf         | "\n"
  cr_lf      | "\r\n"
  cr         | "\r"
}

data Line { move: Move?, has_comment: Bool, ending: Ending }

test "every line is read and counted once, whichever ending it has" (
  header_endings: [Ending; 3],
  lines: List<Line>,
) {
  var text = "", line_count = 3
  for at, words in ["seed 1", "track .", "runners fox"] {
    text += "{words}{header_endings[at].characters}"
  }

  var turns = List<List<Move>>()
  for line in lines {
    var written = ""
    if line.move is some(move) {
      turns.push([move])
      written += move_word(move)
    }

    if line.has_comment { written += "# guard" }
    written += line.ending.characters

    // A line feed straight after a carriage return is the rest of that ending, and not a new line.
    if not (text.ends_with("\r") and written == "\n") { line_count += 1 }
    text += written
  }

  expect parse(text) == Replay { setup: Setup { seed: 1, track: [:grass], lineup: [:fox] }, turns }
  expect problem_in(text + "jump") == (line_count + 1, :bad_move)
}

test "a fix belongs to the turn above it, and lists its effects in any order" {
  saved = parse("""
    seed 1
    track .
    runners fox goat
    . .
    . .
    # too slow

      fix   goat 999 stuck 1 2 haste 3 4  # much better
    fix seed 4294967295
    fix fox 0
    . .
    """)

  var statuses = no_effects
  statuses[Int(Effect.haste)] = Status { stacks: 3, turns_left: 4 }
  statuses[Int(Effect.stuck)] = Status { stacks: 1, turns_left: 2 }
  expect saved.turns.size == 3 and saved.first_fixed_turn() == 1
  expect saved.fixes_after(0).is_empty() and saved.fixes_after(2).is_empty()
  expect saved.fixes_after(1)
    == [Fix.runner(1, 999, statuses), :seed(4_294_967_295), :runner(0, 0, no_effects)]
}

test "a fix can't come before the first turn" {
  at = each(0..=3)
  var lines: List<Str> = ["seed 1", "track .", "runners fox", "."]
  lines.insert(at, "fix seed 1")
  problems: List<Problem> = [:no_seed, :no_track, :no_runners, :early_fix]
  expect problem_in(lines.join("\n")) == (at + 1, problems[at])
}

// The race is over after one turn, so this fix would never be applied.
fn problem_in_fix(line: Str) -> Problem? {
  (line_number, problem) = try problem_in("seed 1\ntrack .\nrunners fox\n.\n.\n{line}\n.")
  expect line_number == 6
  problem
}

test problem_in_fix {
  "fix"                           => :bad_fix
  "fix seed"                      => :bad_fix
  "fix fox"                       => :bad_fix
  "fix seed 0"                    => none
  "fix seed -1"                   => :bad_fix_seed
  "fix seed 4294967296"           => :bad_fix_seed
  "fix seed 1 2"                  => :bad_fix_seed
  "fix goat 1"                    => :not_racing
  "fix cat 1"                     => :not_racing
  "fix fox 1000"                  => :bad_position
  "fix fox -1"                    => :bad_position
  "fix fox +1"                    => :bad_position
  "fix fox haste 1 1"             => :bad_position
  "fix fox 1 haste"               => :bad_effect
  "fix fox 1 haste 1"             => :bad_effect
  "fix fox 1 haste 1 1 1"         => :bad_effect
  "fix fox 1 luck 1 1"            => :bad_effect
  "fix fox 1 haste 1 1 haste 1 1" => :same_effect
  "fix fox 1 haste 257 1"         => :bad_stacks
  "fix fox 1 haste x 1"           => :bad_stacks
  "fix fox 1 haste 1 257"         => :bad_turns
}

test "a fix's stacks and turns are within README.md's table" {
  (name, limit, longest) =
    each(("haste", 3, 4), ("mud", 3, 5), ("immunity", 1, 4), ("fatigue", 2, 3), ("stuck", 1, 3))
  for stacks in 0..=6 {
    for turns in 0..=6 {
      is_accepted = problem_in_fix("fix fox 1 {name} {stacks} {turns}") is none
      expect is_accepted == (1 <= stacks <= limit and 1 <= turns <= longest)
    }
  }
}

test "any two effects go together, but for haste with mud, and immunity with mud or stuck" {
  (first, second) = (each(Effect.all), each(Effect.all))
  clashes: List<(Effect, Effect)> = [(:haste, :mud), (:immunity, :mud), (:immunity, :stuck)]
  problem = problem_in_fix("fix fox 1 {first.name} 1 1 {second.name} 1 1")
  if first == second {
    expect problem == :same_effect
  } else if clashes.has((first, second)) or clashes.has((second, first)) {
    expect problem == :clash
  } else {
    expect problem is none
  }
}
