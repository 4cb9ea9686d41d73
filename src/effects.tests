const hare = Abilities { speed: 15, grip: 25, aim: 50 }

// No grip under 99 dodges on this draw, and it adds no turn to a duration.
fn unlucky() -> Draw { 98 }

fn hare_with(effects: [Effect]) -> Runner {
  var runner = Runner(hare)
  for effect in effects { runner.gain(effect, unlucky) }
  runner
}

fn Runner.after(self, turns: Size) -> Runner {
  var runner = self
  for _ in 0..turns { runner.end_turn(unlucky) }
  runner
}

fn Runner.active(self) -> List<(Effect, u8)> {
  Effect.all.filter(effect => @has(effect)).map(effect => (effect, @stacks(effect)))
}

test "effects stack up to their limits" {
  expect hare_with([:haste, :haste, :haste, :haste]).active() == [(:haste, 3)]
  expect hare_with([:fatigue, :fatigue, :fatigue]).active() == [(:fatigue, 2)]
  expect hare_with([:immunity, :immunity]).active() == [(:immunity, 1)]
}

test "each stack changes abilities, but not below zero" {
  expect hare_with([:haste, :haste]).abilities() == Abilities { speed: 23, grip: 25, aim: 50 }
  expect hare_with([:mud, :mud, :mud]).abilities() == Abilities { speed: 5, grip: 25, aim: 20 }
  expect hare_with([:fatigue, :fatigue]).abilities() == Abilities { speed: 13, grip: 0, aim: 50 }
}

test "haste and mud cancel one for one, and trigger nothing" {
  expect hare_with([:haste, :haste, :mud]).active() == [(:haste, 1)]
  expect hare_with([:mud, :haste]).active() == []
  expect hare_with([:haste, :mud]).after(3).active() == []
}

test "immunity ends mud and keeps it off, but not fatigue" {
  expect hare_with([:mud, :mud, :mud, :immunity, :mud, :fatigue]).active()
    == [(:immunity, 1), (:fatigue, 1)]
}

test "grip dodges mud" {
  var runner = Runner(hare)
  runner.gain(:mud, () => 124)
  expect not runner.has(:mud)
  runner.gain(:mud, () => 125)
  expect runner.has(:mud)
}

test "haste leaves fatigue, which gets all of its turns" {
  expect hare_with([:haste]).after(2).active() == [(:haste, 1)]
  expect hare_with([:haste]).after(4).active() == [(:fatigue, 1)]
  expect hare_with([:haste]).after(5).active() == []
}

test "the third stack of mud sticks a runner, who comes out clean and immune" {
  expect hare_with([:mud, :mud, :mud]).active() == [(:mud, 3), (:stuck, 1)]
  expect hare_with([:mud, :mud, :mud]).after(2).active() == [(:immunity, 1)]
}

fn draws_to_gain(effect: Effect, had: [Effect]) -> Int {
  var runner = hare_with(had), draws = 0
  runner.gain(effect, () => {
    draws += 1
    unlucky()
  })

  draws
}

test draws_to_gain {
  :haste, []                       => 1
  :haste, [:haste, :haste, :haste] => 0
  :haste, [:mud]                   => 0
  :mud, []                         => 2
  :mud, [:immunity]                => 1
  :mud, [:mud, :mud]               => 3
}

test "whatever a runner gains, it's back to its base values seven turns later" (
  steps: List<(Effect?, Draw)>,
  last_draw: Draw,
) {
  var runner = Runner(hare)
  for (gained, draw) in steps {
    if gained is some(effect) {
      runner.gain(effect, () => draw)
    } else {
      runner.end_turn(() => draw)
    }
  }

  for _ in 0..7 { runner.end_turn(() => last_draw) }
  expect runner.condition() == Condition { abilities: hare, statuses: no_effects }
}
