// Replaces the fix lines in a replay's text, for `patch`.

part of replay

fn fix_line(fix: Fix, lineup: Lineup) -> List<u8> {
  claim is_fix_line(result)

  concat(["fix ", fix_text(fix, lineup)])
}

// In a replay that can be read, a line's first word is enough to tell what kind it is.

fn is_fix_line(line: [u8]) -> Bool { words_of(line).first() == "fix".bytes }

fn is_turn_line(line: [u8]) -> Bool {
  words_of(line).first() is some(word) and move_for(word) is not none
}

fn replace_fix_lines(lines: [[u8]], lineup: Lineup, fixes: [List<Fix>]) -> List<List<u8>> {
  // Only fix lines come or go. The others are kept as they were, in order.
  claim result.filter(line => not is_fix_line(line)) == lines.filter(line => not is_fix_line(line))

  var written = List<List<u8>>(), turns = 0
  for line in lines {
    if is_fix_line(line) { continue }
    written.push(line)
    if turns < fixes.size and is_turn_line(line) {
      for fix in fixes[turns] { written.push(fix_line(fix, lineup)) }
      turns += 1
    }
  }

  written
}

// Gives a replay that can be read these fixes, turn by turn, in place of its own.
pub fn replace_fixes(source: [u8], lineup: Lineup, fixes: [List<Fix>]) -> List<u8> {
  replace_fix_lines(lines_of(source), lineup, fixes).flat_map(line => line + ['\n'])
}
