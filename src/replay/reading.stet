// Reads a replay from its text.

part of replay

pub table Problem | message: Str {
  no_seed         | "expected `seed` and a number from 0 to 4294967295"
  no_track        | "expected `track` and a row of squares"
  bad_square      | "a square is one of . > ~ *"
  long_track      | "the core holds a track of at most {max_track} squares"
  no_runners      | "expected `runners` and at least one animal"
  bad_animal      | "a runner is one of hare, fox, stoat, goat, badger and toad"
  same_animal     | "an animal can only run in one lane"
  bad_move        | "a move is one of . sprint drink throw guard"
  move_count      | "a turn needs exactly one move for each runner"
  early_fix       | "a fix has to come after a turn"
  bad_fix         | "expected `fix seed` and a number, or `fix`, a runner and a square"
  bad_fix_seed    | "a fix's seed is one number from 0 to 4294967295"
  not_racing      | "a fix can only name a runner who is in this race"
  bad_position    | "a fix's square is a number from 0 to {max_position}"
  bad_effect      | "an effect is haste, mud, immunity, fatigue or stuck, with its stacks and turns"
  same_effect     | "a fix can only list an effect once"
  bad_stacks      | "an effect's stacks are from 1 to its limit"
  bad_turns       | "an effect's turns are from 1 to the longest that it lasts"
  clash           | "haste can't go with mud, nor immunity with mud or stuck"
}

pub data Invalid { line_number: Int, problem: Problem }

fn parse_seed(words: [[u8]]) -> u32 {
  ["seed", digits] = words else fail Problem.no_seed
  number = digits.to_u64() else fail Problem.no_seed
  u32.of(number) else fail Problem.no_seed
}

fn parse_track(words: [[u8]]) -> Track {
  ["track", symbols] = words else fail Problem.no_track
  squares = symbols.map(symbol => {
    Square.all.first_where(square => square_symbol(square) == symbol) else fail Problem.bad_square
  })

  Track.of(squares) else fail Problem.long_track
}

fn parse_lineup(words: [[u8]]) -> Lineup {
  ["runners", _, ..] = words else fail Problem.no_runners
  var animals = List<Animal>()
  for name in words[1..] {
    animal = Animal.all.first_where(known => known.name == name) else fail Problem.bad_animal
    if animals.has(animal) { fail Problem.same_animal }
    animals.push(animal)
  }

  Lineup.of(animals) else panic("there's a lane for every animal")
}

fn parse_turn(words: [[u8]], lanes: Size) -> List<Move> {
  if words.size != lanes { fail Problem.move_count }
  words.map(word => move_for(word) else fail Problem.bad_move)
}

fn number_within(digits: [u8], low: Int, high: Int) -> Int? {
  number = try digits.parse_digits(10)
  if low <= number <= high { number } else { none }
}

fn parse_statuses(words: [[u8]]) -> AllowedStatuses {
  var statuses = no_effects
  for group in words.chunks(3) {
    [name, stacks_word, turns_word] = group else fail Problem.bad_effect
    effect = Effect.all.first_where(known => known.name == name) else fail Problem.bad_effect
    if statuses[Int(effect)].stacks > 0 { fail Problem.same_effect }
    stacks = number_within(stacks_word, 1, effects.limit(effect)) else fail Problem.bad_stacks
    turns = number_within(turns_word, 1, effects.longest(effect)) else fail Problem.bad_turns
    statuses[Int(effect)] = Status { stacks: u8(stacks), turns_left: u8(turns) }
  }

  AllowedStatuses.of(statuses) else fail Problem.clash
}

// Reads the words after `fix`.
fn parse_fix(words: [[u8]], lineup: Lineup) -> Fix {
  [name, digits, ..] = words else fail Problem.bad_fix
  if name == "seed" {
    return :seed(parse_seed(words) catch _ { fail Problem.bad_fix_seed })
  }

  lane = lineup.find_where(animal => animal.name == name) else fail Problem.not_racing
  position = number_within(digits, 0, max_position) else fail Problem.bad_position
  :runner(lane, position, parse_statuses(words[2..]))
}

// Reads the lines that have words on them, and keeps count of all lines.
type Reader { lines: List<[u8]>, line_number: Size = 0 }

fn Reader.new(source: [u8]) -> Reader {
  Reader { lines: lines_of(source.strip_prefix("\u{feff}") else source) }
}

// Returns no words at the end of the text, which counts as one more line.
fn Reader.next_words(edit self) -> List<[u8]> {
  loop {
    @line_number += 1
    line = @lines.get(@line_number - 1) else return []
    words = words_of(line).list()
    if not words.is_empty() { return words }
  }
}

fn Reader.read_replay(edit self) -> Replay {
  seed = parse_seed(@next_words())
  track = parse_track(@next_words())
  lineup = parse_lineup(@next_words())
  var turns = List<List<Move>>(), fixes = List<List<Fix>>()
  loop {
    words = @next_words()
    match words {
      [] => return Replay { setup: Setup { seed, track, lineup }, turns, fixes }
      ["fix", ..] => {
        if turns.is_empty() { fail Problem.early_fix }
        fixes.grow_to(turns.size, [])
        fixes[turns.size - 1].push(parse_fix(words[1..], lineup))
      }
      else => turns.push(parse_turn(words, lineup.size))
    }
  }
}

pub fn parse(source: [u8]) -> Replay {
  var reader = Reader(source)
  reader.read_replay() catch problem { fail Invalid { line_number: reader.line_number, problem } }
}

// What `parse` fails with for every source that begins like this, if its first word can't be
// `seed`. The opening has to go past any byte order mark.
pub fn problem_in_opening(opening: [u8]) -> Invalid? {
  var reader = Reader(opening)
  [word, ..] = reader.next_words() else return none

  // The opening may stop partway through the word, so "se" can still turn out to be "seed". It
  // can't if anything follows: another line, more of the word's own line, or that line's ending.
  is_on_last_line = reader.line_number == reader.lines.size
  is_all_of_its_line = reader.lines[reader.line_number - 1].trim_start() == word
  may_go_on = is_on_last_line and is_all_of_its_line and opening.ends_with(word)
  if word == "seed" or (may_go_on and "seed".bytes.starts_with(word)) { return none }
  Invalid { line_number: reader.line_number, problem: :no_seed }
}
