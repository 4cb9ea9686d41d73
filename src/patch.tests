import ./matches { Pattern }
import ./playback
import ./replay

test "the fixes that a replay needs don't depend on those that it has" {
  saved = replay.parse(each(matches.patched_haste, matches.patched_grip))
  needed = needed_fixes(Replay { ..saved, fixes: [] })
  expect needed.size == playback.play(saved).size
  for at, fixes in needed { expect fixes == saved.fixes_after(at) }
  expect needed_fixes(saved) == needed
}

test "with its fixes, each runner stands as in the old version after every turn" (
  pattern: Pattern,
) {
  saved = pattern.replay(60)
  for turn in playback.play(Replay { ..saved, fixes: needed_fixes(saved) }) {
    expect turn.newer.standings == turn.older.standings
    for lane, condition in turn.newer.conditions {
      for at, status in turn.older.conditions[lane].statuses {
        expect condition.statuses[at].stacks == min(status.stacks, 3)
        expect condition.statuses[at].turns_left == status.turns_left
      }
    }
  }
}

test "a replay needs no fix before the versions first differ" (pattern: Pattern) {
  saved = pattern.replay(60)
  turns = playback.play(saved)
  agreed = turns.find_where(turn => turn.older != turn.newer) else turns.size
  expect needed_fixes(saved)[..agreed].all(fixes => fixes.is_empty())
}

test "patching changes only fix lines and line endings, and patching again changes nothing" (
  pattern: Pattern,
  styles: [u8; 7],
) {
  endings = ["\n", "\r\n", "\r"]
  var source = "", kept = List<Text>()
  for at, words in pattern.replay(45).text().lines() {
    style = Int(styles[at % styles.size])
    ending = endings[style % 3]
    line = if style % 2 == 0 { Text(words) } else { "{words}# fix " }
    kept.push(line)
    source += line + ending
    if at >= 3 and style % 5 == 0 { source += " fix seed {at} # stale{ending}" }
  }

  patched = with_needed_fixes(source).into_text() else panic("the source is UTF-8")
  expect patched.lines().filter(line => not line.starts_with("fix ")).join("\n") == kept.join("\n")
  expect patched.ends_with("\n") and not patched.has('\r')
  expect with_needed_fixes(patched) == patched.bytes
  for turn in matches.play(patched) { expect turn.newer.standings == turn.older.standings }
}
