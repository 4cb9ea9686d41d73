// Puts a replay, or one of its fixes, into words.

part of replay

pub fn Replay.text(self) -> Text {
  require not @has_fixes()

  var text = "seed {@setup.seed}\ntrack "
  for square in @setup.track { text.push(square_symbol(square)) }

  // The moves line up below their runners.
  var rows: List<List<Text>> = [["runners"] + @setup.lineup.map(animal => Text(animal.name))]
  for moves in @turns { rows.push([""] + moves.map(move => Text(move_word(move)))) }
  "{text}\n{unicode.format_table(rows, [])}"
}

// The words after `fix`.
fn fix_text(fix: Fix, lineup: Lineup) -> Text {
  match fix {
    :seed(seed) => "seed {seed}"
    :runner(lane, position, statuses) => {
      var text = "{lineup[lane].name} {position}"
      for effect in Effect.all {
        status = statuses[Int(effect)]
        if status.stacks > 0 { text += " {effect.name} {status.stacks} {status.turns_left}" }
      }

      text
    }
  }
}
