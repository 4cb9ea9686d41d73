import ./game { no_effects }

// A hare's base grip is 25.
fn has_extra_grip(fatigue: u8, grip: u16) -> Bool {
  base = Core.base_abilities(:hare)
  var statuses = no_effects
  statuses[Int(Effect.fatigue)].stacks = fatigue
  Bug.extra_grip.shows_in(Condition { abilities: Abilities { ..base, grip }, statuses }, base)
}

test has_extra_grip {
  0, 25 => false
  0, 26 => true
  1, 10 => false
  1, 11 => true
  2, 0  => false
  2, 1  => true
}
