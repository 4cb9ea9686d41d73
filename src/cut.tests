import random
import ./core { Race }
import ./game { Animal, Move, Setup, Square }
import ./matches { Pattern }
import ./old_bugs
import ./playback
import ./replay as replays
import ./sample

// Every match that's one turn, runner, move or square smaller, made without the cutter's help.
fn neighbors(replay: Replay) -> List<Replay> {
  setup = replay.setup
  var all = List<Replay>()
  for at, moves in replay.turns {
    all.push(Replay { setup, turns: replay.turns[..at] + replay.turns[at + 1..] })
    for lane, move in moves {
      var turns = replay.turns
      turns[at][lane] = :run
      if move != :run { all.push(Replay { setup, turns }) }
    }
  }

  for at, square in setup.track {
    track = setup.track[..at] + [Square.grass] + setup.track[at + 1..]
    if square != :grass {
      all.push(Replay { ..replay, setup: Setup { ..setup, track } })
    }
  }

  if setup.lineup.size == 1 { return all }
  for lane in 0..setup.lineup.size {
    all.push(Replay {
      setup: Setup { ..setup, lineup: setup.lineup[..lane] + setup.lineup[lane + 1..] },
      turns: replay.turns.map(moves => moves[..lane] + moves[lane + 1..]),
    })
  }

  all
}

// Like a real divergence, this comes and goes unpredictably as a match is cut.
fn checksum(replay: Replay) -> Int {
  var sum = 0
  for byte in replay.text().bytes { sum = (sum * 31 + byte) % 1_000_003 }
  sum % 5
}

// That holds even if cuts are skipped that shouldn't be.
test "a cut match keeps what was asked for, and has nothing more to lose" (
  pattern: Pattern,
  skipped: u8,
) {
  whole = pattern.replay(24)
  least = smallest(
    whole,
    replay => checksum(replay) == checksum(whole),
    (_, cuts) => cuts.chunks(Int(skipped) + 1).filter_map(chunk => chunk.get(skipped)),
  ) else panic("the whole match has its own checksum")
  expect checksum(least) == checksum(whole)
  expect neighbors(least).all(replay => checksum(replay) != checksum(whole))
}

fn busy_match(first_turn: Str) -> Replay {
  replays.parse("""
    seed 1
    track .~>>>>>>>>>>>>>>..*...~.....
    runners toad hare fox
    {first_turn}
    throw drink guard
    . drink throw
    sprint . .
    """)
}

test "a match that plays the same isn't cut, though a part of it would differ" {
  whole = busy_match("guard drink sprint")
  expect compare.gravest_symptom(playback.play(whole)) is none
  expect keeping(whole, :draws) is none
}

test "a busy match is cut to the few moves that overflow haste" {
  whole = busy_match("guard drink guard")
  least = keeping(whole, :draws) else panic("its draws differ")
  expect compare.shows(playback.play(least), :draws)
  expect neighbors(least).all(replay => not compare.shows(playback.play(replay), :draws))
  expect least.setup.lineup == [:hare] and least.turns == [[Move.drink], [:drink]]
}

test "no runner meets a bug in a cut match that it didn't meet in the replay" {
  set_time_limit(120s)  // Each cut makes thousands of calls into the core's process.
  saved = sample.record(u32(each(1..=50)))
  symptom = each(Symptom.all)
  whole = playback.play(saved)
  found = keeping(saved, symptom)
  expect (found is not none) == compare.shows(whole, symptom)

  least = found else return
  met = whole.flat_map(turn => old_bugs.met_in([turn.older], saved.setup.lineup))
  for turn in playback.play(least) {
    expect old_bugs.met_in([turn.older], least.setup.lineup).all(bug => met.has(bug))
  }
}

// Six runners who mostly throw, so that the race is long and most of its moves matter.
fn muddy_match(seed: u32) -> Replay {
  var rng = random.new(seed)
  squares: List<Square> = [:grass, :grass, :pad, :puddle]
  moves: List<Move> = [:run, :sprint, :drink, :drink, :throw, :throw, :throw, :throw]
  track = List.filled_by(40, _ => squares[rng.below(squares.size)])
  turns = List.filled_by(12, _ => List.filled_by(6, _ => moves[rng.below(moves.size)]))
  Replay { setup: Setup { seed, track, lineup: copy Animal.all[..] }, turns }
}

// The turns, runners, moves and squares that a cut could take.
fn things_in(replay: Replay) -> Size { neighbors(replay).size }

// Each Race is played through about twenty calls into the sandbox for every turn.
test "a match is only played call by call if it's kept, or is a cut of the one that's left" {
  set_time_limit(120s)
  whole = muddy_match(u32(each(1..=3)))
  least = keeping(whole, each(Symptom.all)) else return
  most_kept = 3 + things_in(whole) - things_in(least)
  expect Race.start.calls.size <= most_kept + cuts_to_try(least).size
}

fn without_skipping(replay: Replay, symptom: Symptom) -> Replay? {
  whole = try_out(replay)
  smallest(replay, smaller => is_faithful(try_out(smaller), whole, symptom), (_, _) => [])
}

test "skipping leads to the same cut match as trying every cut" {
  set_time_limit(120s)
  saved = each(muddy_match(1), sample.record(18), sample.record(21), sample.record(46))
  symptom = each(Symptom.all)
  expect keeping(saved, symptom) == without_skipping(saved, symptom)
}
