import ./matches { Pattern }
import ./sample

fn with_seed(saved: Replay, seed: u32) -> Replay {
  Replay { ..saved, setup: Setup { ..saved.setup, seed } }
}

fn Lockstep.plays_as_one_by_one(edit self, replays: [Replay]) -> Bool {
  var batch = replays.map(saved => BatchEntry(with_seed(saved, @seed)))
  @play(edit batch)
  batch.all(entry => entry.turns == playback.play(entry.replay))
}

test "matches of any lanes and lengths play in lockstep as they do alone" (
  first: Pattern,
  others: [(Pattern, u8); 3],
) {
  // The second batch draws the values that the first has left, and may need more.
  var lockstep = Lockstep(first.replay(12).setup)
  expect lockstep.plays_as_one_by_one([first.replay(12)])
  expect lockstep.plays_as_one_by_one(
    others.map(((other, length)) => other.replay(1 + length % 40))
  )
}

test "whole races play in lockstep as they do alone, and stop when both versions have finished" {
  races = List.filled_by(40, seed => sample.record(u32(seed)))
  var lockstep = Lockstep(races[each(0..3)].setup)
  expect lockstep.plays_as_one_by_one(races.map(saved => Replay {
    ..saved,
    turns: saved.turns + saved.turns,
  }))

  expect lockstep.plays_as_one_by_one([])
}
