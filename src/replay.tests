const sample = """
  seed 7
  track ..>~*
  runners  hare    fox
           sprint  .
           drink   throw
           .       guard

  """

test "a replay is read and written" {
  replay = Replay {
    setup: Setup {
      seed: 7,
      track: [:grass, :grass, :pad, :puddle, :clover],
      lineup: [:hare, :fox],
    },
    turns: [[:sprint, :run], [:drink, :throw], [:run, :guard]],
  }

  expect parse(sample) == replay
  expect replay.text() == sample
}

test "comments, blank lines and spacing don't matter" {
  loose =
    "# a final\r\n\r\nseed\t7\r\ntrack ..>~*\nrunners hare fox\nsprint . # go\ndrink throw\n. guard"
  expect parse(loose) == parse(sample)
}

test "what's written reads back the same" (
  seed: u32,
  track: Track,
  lineup: Lineup,
  moves: List<[Move; 6]>,
) {
  var animals = List<Animal>()
  for animal in lineup { animals.push_unique(animal) }
  turns = moves.map(turn => copy turn[..animals.size])
  replay = Replay { setup: Setup { seed, track, lineup: animals }, turns }
  expect parse(replay.text()) == replay
}
