import ./playback
import ./replay

test "a sample can be saved, and ends just as its old race does" {
  seed = u32(each(0, 1, 2, 4_294_967_295))
  saved = record(seed)
  turns = playback.play(saved)
  expect replay.parse(saved.text()) == saved and record(seed) == saved
  expect turns.find_where(turn => turn.older.is_over()) == saved.turns.size - 1
}
