// Replaces the fix lines in a replay's text, for `patch`.

part of replay

fn fix_line(fix: Fix, lineup: Lineup) -> List<u8> {
  claim is_fix_line(result)

  concat(["fix ", fix_text(fix, lineup)])
}

// In a replay that can be read, this is enough to tell what kind of line it is.
fn has_first_word(line: [u8], word: Str) -> Bool { line.cut('#').0.words().first() == word.bytes }

fn is_fix_line(line: [u8]) -> Bool { has_first_word(line, "fix") }

fn is_turn_line(line: [u8]) -> Bool { Move.all.any(move => has_first_word(line, move_word(move))) }

fn replace_fix_lines(lines: [[u8]], lineup: Lineup, fixes: [List<Fix>]) -> List<List<u8>> {
  // Only fix lines come or go. The others are kept as they were, in order.
  claim result.filter(line => not is_fix_line(line)) == lines.filter(line => not is_fix_line(line))

  var written = List<List<u8>>(), turns = 0
  for line in lines {
    if is_fix_line(line) { continue }
    written.push(line)
    if turns < fixes.size and is_turn_line(line) {
      for fix in fixes[turns] { written.push(fix_line(fix, lineup)) }
      turns += 1
    }
  }

  written
}

// Gives a replay that can be read these fixes, turn by turn, in place of its own. It works on
// bytes, so that a comment in another encoding is kept as it was.
pub fn replace_fixes(source: [u8], lineup: Lineup, fixes: [List<Fix>]) -> List<u8> {
  replace_fix_lines(with_line_feeds(source).lines(), lineup, fixes).flat_map(line => line + ['\n'])
}
