// Compares many sample matches, to find differences before a player does.

import unicode
import ./compare { Symptom }
import ./game { Lineup }
import ./old_bugs
import ./playback { Turn }
import ./report
import ./sample

const examples_shown = 5

type Group { count: Size = 0, first_seeds: List<u32> = [] }

fn Group.add(edit self, seed: u32) {
  @count += 1
  if @first_seeds.size < examples_shown { @first_seeds.push(seed) }
}

fn Group.row(self, label: Str) -> List<Text> {
  [@count.with_commas(), label, @first_seeds.map(seed => "{seed}").join(" ")]
}

// A match is counted under its gravest symptom, and also in `unexplained` if it belongs there.
pub type Tally {
  same: Group = Group {},
  by_symptom: List<Group> = List.filled(Symptom.all.size, Group {}),
  unexplained: Group = Group {},
}

// The matches under all of the verdicts.
pub spec fn Tally.total(self) -> Int { @same.count + @by_symptom.sum(group => group.count) }

fn Tally.add(edit self, seed: u32, turns: [Turn], lineup: Lineup) {
  claim @total() == old @total() + 1
  claim @has_differences() == (old @has_differences() or not compare.always_agree(turns))

  match compare.gravest_symptom(turns) {
    none => @same.add(seed)
    some(symptom) => @by_symptom[Int(symptom)].add(seed)
  }

  if old_bugs.is_unexplained(turns, lineup) { @unexplained.add(seed) }
}

pub fn search(first_seed: u32, last_seed: u32) -> Tally {
  // No match that differs is left out of the exit code.
  claim result.has_differences()
    == any playback.play(_) returned turns { not compare.always_agree(turns) }

  // Each seed is counted once, in order, by how its own sample played.
  claim result.total() == max(Int(last_seed) - first_seed + 1, 0)
  claim Tally.add.calls.size == result.total()
  claim before Tally.add(_, seed, turns, _) {
    seed == first_seed + Tally.add.calls.size
      and last sample.record(seed) returned saved
      and last playback.play(saved) returned played
      and played == turns
  }

  var tally = Tally {}
  for seed in first_seed..=last_seed {
    saved = sample.record(seed)
    tally.add(seed, playback.play(saved), saved.setup.lineup)
  }

  tally
}

pub fn Tally.has_differences(self) -> Bool { @by_symptom.any(group => group.count > 0) }

pub fn Tally.text(self) -> Text {
  var rows: List<List<Text>> = [["matches", "verdict", "first seeds"]]
  rows.push(@same.row(report.headline(none)))
  for symptom in Symptom.all {
    rows.push(@by_symptom[Int(symptom)].row(report.headline(symptom)))
  }

  rows.push(@unexplained.row("of these differences aren't from a known bug of the old core"))
  unicode.format_table(rows, [:right])
}
