// The new rules by which effects stack, cancel, trigger others and expire.
//
// Saved replays depend on when a random value is drawn, so each draw here matches one in
// legacy/effects.c, even where its value goes unused.

import ./game { Abilities, Condition, Draw, Effect, Status, Statuses, no_effects }

// The most stacks that a runner can have.
pub table limit(effect: Effect) -> u8 {
  :haste or :mud      => 3
  :fatigue            => 2
  :immunity or :stuck => 1
}

// How many turns a new stack lasts, counting this one. A coin toss may add another.
table duration(effect: Effect) -> u8 {
  :mud                => 4
  :haste or :immunity => 3
  :fatigue or :stuck  => 2
}

pub fn longest(effect: Effect) -> u8 { duration(effect) + 1 }

data Modifier { speed: i8 = 0, grip: i8 = 0, aim: i8 = 0 }

// What each stack adds to a runner's abilities.
table modifier(effect: Effect) -> Modifier {
  :haste    => Modifier { speed: 4 }
  :mud      => Modifier { speed: -2, aim: -10 }
  :immunity => Modifier {}
  :fatigue  => Modifier { speed: -1, grip: -15 }
  :stuck    => Modifier { speed: -4 }
}

// Opposites cancel each other, one stack for one.
table opposite(effect: Effect) -> Effect? {
  :haste => :mud
  :mud   => :haste
  else   => none
}

// Immunity ends these, and keeps them off while it lasts.
fn is_warded(effect: Effect) -> Bool { effect is :mud | :stuck }

table triggered_at_limit(effect: Effect) -> Effect? {
  :mud => :stuck
  else => none
}

// An effect that's canceled triggers nothing.
table triggered_on_expiry(effect: Effect) -> Effect? {
  :haste => :fatigue
  :stuck => :immunity
  else   => none
}

// Abilities are worked out afresh and never stored, so there's nothing to undo when an effect ends.
fn abilities_under(base: Abilities, statuses: Statuses) -> Abilities {
  var speed = Int(base.speed), grip = Int(base.grip), aim = Int(base.aim)
  for effect in Effect.all {
    stacks = Int(statuses[Int(effect)].stacks)
    speed += stacks * modifier(effect).speed
    grip += stacks * modifier(effect).grip
    aim += stacks * modifier(effect).aim
  }

  // It's a rule of the game that no ability falls below zero.
  Abilities { speed: u16(max(speed, 0)), grip: u16(max(grip, 0)), aim: u16(max(aim, 0)) }
}

// Effects that a runner may have together, each within its limits.
pub type AllowedStatuses = Statuses where are_allowed(it)

fn are_allowed(statuses: Statuses) -> Bool {
  Effect.all.all(effect => {
    status = statuses[Int(effect)]
    if status.stacks == 0 { return status.turns_left == 0 }
    is_kept_off = is_warded(effect) and statuses[Int(Effect.immunity)].stacks > 0
    is_canceled = opposite(effect) is some(other) and statuses[Int(other)].stacks > 0
    status.stacks <= limit(effect)
      and 1 <= status.turns_left <= longest(effect)
      and not is_kept_off
      and not is_canceled
  })
}

pub type Runner { pub readonly base: Abilities, pub readonly statuses: Statuses }
  // An effect never stacks past its limit.
  claim every effect: Effect { @statuses[Int(effect)].stacks <= limit(effect) }
  claim every method { @base == old @base }

  // An effect always has an end, and it's never far off.
  claim every effect: Effect {
    status = @statuses[Int(effect)]
    (status.stacks == 0) == (status.turns_left == 0) and status.turns_left <= duration(effect) + 1
  }

  // An immune runner is never muddy or stuck, and nobody is both hasted and muddy.
  claim if is_active(@statuses, :immunity) {
    not is_active(@statuses, :mud) and not is_active(@statuses, :stuck)
  }
  claim not (is_active(@statuses, :haste) and is_active(@statuses, :mud))

spec fn is_active(statuses: Statuses, effect: Effect) -> Bool { statuses[Int(effect)].stacks > 0 }

// The most turns that an effect can have left, along with the one that it triggers as it expires.
spec fn turns_to_wear_off(statuses: Statuses, effect: Effect) -> Int {
  if not is_active(statuses, effect) { return 0 }
  aftermath = if triggered_on_expiry(effect) is some(next) { duration(next) + 1 } else { 0 }
  statuses[Int(effect)].turns_left + aftermath
}

spec fn wears_off_within(statuses: Statuses, turns: Int) -> Bool {
  every effect: Effect { turns_to_wear_off(statuses, effect) <= turns }
}

// Whatever the runner's effects had left to run, with all that they trigger, is a turn shorter.
pub spec fn Runner.is_a_turn_nearer_rest(self, before: Runner) -> Bool {
  every turns in 0..7 {
    if wears_off_within(before.statuses, turns + 1) { wears_off_within(@statuses, turns) }
  }
}

// No effect but this one lasts longer than it did.
spec fn adds_only_itself(before: Statuses, after: Statuses, added: Effect) -> Bool {
  every effect: Effect {
    effect == added or turns_to_wear_off(after, effect) <= turns_to_wear_off(before, effect)
  }
}

// With the claims of `end_turn` and `NewGame.play`, this shows that a runner who gains nothing for
// seven turns has no effects.
pub proof fn effects_wear_off(runner: Runner) {
  claim wears_off_within(runner.statuses, 7)
  claim if wears_off_within(runner.statuses, 0) {
    every effect: Effect { not runner.has(effect) }
  }
}

pub fn Runner.new(base: Abilities) -> Runner {
  claim result.base == base and every effect: Effect { not result.has(effect) }

  Runner { base, statuses: no_effects }
}

fn Runner.stacks(self, effect: Effect) -> u8 { @statuses[Int(effect)].stacks }
fn Runner.has(self, effect: Effect) -> Bool { @stacks(effect) > 0 }

pub fn Runner.abilities(self) -> Abilities {
  // When all effects have ended, the abilities are exactly the base values.
  claim if every effect: Effect { not @has(effect) } { result == @base }

  abilities_under(@base, @statuses)
}

// The spec's two rules for what a runner shows. The limits are written out again here, so that a
// slip in `limit` can't change the rule along with the code.
pub spec fn keeps_the_rules(condition: Condition, base: Abilities) -> Bool {
  statuses = condition.statuses
  statuses[Int(Effect.haste)].stacks <= 3
    and statuses[Int(Effect.mud)].stacks <= 3
    and statuses[Int(Effect.immunity)].stacks <= 1
    and statuses[Int(Effect.fatigue)].stacks <= 2
    and statuses[Int(Effect.stuck)].stacks <= 1
    and if every effect: Effect { not is_active(statuses, effect) } { condition.abilities == base }
}

pub fn Runner.condition(self) -> Condition {
  claim result.statuses == @statuses and result.abilities == @abilities()
  claim keeps_the_rules(result, @base)

  Condition { abilities: @abilities(), statuses: @statuses }
}

// Leaves the runner with just these effects. Those that it loses or gains here trigger nothing.
pub fn Runner.set_statuses(edit self, statuses: AllowedStatuses) {
  claim @statuses == statuses

  @statuses = statuses
}

// Gives the runner one stack of an effect, and then whatever that triggers.
pub fn Runner.gain(edit self, effect: Effect, draw: fn() -> Draw) {
  claim if effect is :fatigue | :immunity { adds_only_itself(old @statuses, @statuses, effect) }

  var next = @receive(effect, draw)
  while next is some(triggered) {
    invariant if effect is :fatigue | :immunity {
      next is none and adds_only_itself(old @statuses, @statuses, effect)
    }

    next = @receive(triggered, draw)
  }
}

// Returns the effect that this one triggers.
fn Runner.receive(edit self, effect: Effect, draw: fn() -> Draw) -> Effect? {
  claim if effect is :fatigue | :immunity {
    result is none and adds_only_itself(old @statuses, @statuses, effect)
  }

  // This comes before immunity is looked at, because the old core draws for an immune runner too.
  if effect == :mud and draw() % 100 < @abilities().grip { return none }
  if is_warded(effect) and @has(:immunity) { return none }
  if opposite(effect) is some(other) and @has(other) {
    @remove_stack(other)
    return none
  }

  if @stacks(effect) == limit(effect) { return none }
  if effect == :immunity { @end_warded_effects() }

  turns = duration(effect) + u8(draw() % 2)
  edit status = @statuses[Int(effect)]
  status = Status { stacks: status.stacks + 1, turns_left: max(status.turns_left, turns) }
  if status.stacks == limit(effect) { triggered_at_limit(effect) } else { none }
}

fn Runner.remove_stack(edit self, effect: Effect) {
  require @has(effect)

  edit status = @statuses[Int(effect)]
  if status.stacks == 1 { status = Status {} } else { status.stacks -= 1 }
}

fn Runner.end_warded_effects(edit self) {
  for effect in Effect.all {
    if is_warded(effect) { @statuses[Int(effect)] = Status {} }
  }
}

// Counts every effect down before any trigger fires, so a triggered effect gets all of its turns.
pub fn Runner.end_turn(edit self, draw: fn() -> Draw) {
  // Triggers can't keep each other going forever.
  claim @is_a_turn_nearer_rest(old self)

  before = @statuses
  for edit status in @statuses {
    if status.turns_left <= 1 { status = Status {} } else { status.turns_left -= 1 }
  }

  for effect in Effect.all {
    has_expired = before[Int(effect)].turns_left == 1
    if has_expired and triggered_on_expiry(effect) is some(next) { @gain(next, draw) }
  }
}
