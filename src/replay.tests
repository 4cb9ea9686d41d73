const sample = """
  seed 7
  track ..>~*
  runners  hare    fox
           sprint  .
           drink   throw
           .       guard

  """

test "a replay is read and written" {
  replay = Replay {
    setup: Setup {
      seed: 7,
      track: [:grass, :grass, :pad, :puddle, :clover],
      lineup: [:hare, :fox],
    },
    turns: [[:sprint, :run], [:drink, :throw], [:run, :guard]],
  }

  expect parse(sample) == replay
  expect replay.text() == sample
}

test "comments, blank lines and spacing don't matter" {
  loose =
    "# a final\r\n\r\nseed\t7\r\ntrack ..>~*\nrunners hare fox\nsprint . # go\ndrink throw\n. guard"
  expect parse(loose) == parse(sample)
}

test "what's written reads back the same" (
  seed: u32,
  track: Track,
  lineup: Lineup,
  moves: List<[Move; 6]>,
) {
  var animals = List<Animal>()
  for animal in lineup { animals.push_unique(animal) }
  turns = moves.map(turn => copy turn[..animals.size])
  replay = Replay { setup: Setup { seed, track, lineup: animals }, turns }
  expect parse(replay.text()) == replay
}

fn problem_in(text: Str) -> (Int, Problem)? {
  _ = parse(text) catch e { return (e.line_number, e.problem) }
  none
}

test problem_in {
  ""                                        => (1, :no_seed)
  "seed -1"                                 => (1, :no_seed)
  "seed 4294967296"                         => (1, :no_seed)
  "seed 4294967295\n\n"                     => (3, :no_track)
  "seed 1\ntrack"                           => (2, :no_track)
  "seed 1\ntrack .é"                        => (2, :bad_square)
  "seed 1\ntrack .\nrunners"                => (3, :no_runners)
  "seed 1\ntrack .\nrunners cat"            => (3, :bad_animal)
  "seed 1\ntrack .\nrunners fox fox"        => (3, :same_animal)
  "seed 1\ntrack .\nrunners fox"            => none
  "seed 1\ntrack .\nrunners fox\n# x\njump" => (5, :bad_move)
  "seed 1\ntrack .\nrunners fox\n.\n. ."    => (5, :move_count)
  "seed 1\ntrack .\nrunners fox toad\n."    => (4, :move_count)
}

test "the longest track is 250 squares" {
  expect problem_in("seed 1\ntrack {".".repeat(250)}\nrunners fox") is none
  expect problem_in("seed 1\ntrack {".".repeat(251)}\nrunners fox") == (2, :long_track)
}

table Ending | characters: Str {
  lf         | "\n"
  cr_lf      | "\r\n"
  cr         | "\r"
}

data Line { move: Move?, has_comment: Bool, ending: Ending }

test "every line is read and counted once, whichever ending it has" (
  header_endings: [Ending; 3],
  lines: List<Line>,
) {
  var text = "", line_count = 3
  for at, words in ["seed 1", "track .", "runners fox"] {
    text += "{words}{header_endings[at].characters}"
  }

  var turns = List<List<Move>>()
  for line in lines {
    var written = ""
    if line.move is some(move) {
      turns.push([move])
      written += move_word(move)
    }

    if line.has_comment { written += "# guard" }
    written += line.ending.characters

    // A line feed straight after a carriage return is the rest of that ending, and not a new line.
    if not (text.ends_with("\r") and written == "\n") { line_count += 1 }
    text += written
  }

  expect parse(text) == Replay { setup: Setup { seed: 1, track: [:grass], lineup: [:fox] }, turns }
  expect problem_in(text + "jump") == (line_count + 1, :bad_move)
}
