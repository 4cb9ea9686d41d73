import ./matches

test "a difference is unexplained only if no known bug shows" {
  var tally = Tally {}, turns = matches.play(matches.fourth_haste)
  tally.add(1, turns[..1], [:hare])
  expect not tally.has_differences()

  for seed in 2..=7 { tally.add(u32(seed), turns, [:hare]) }
  turns[0].newer.conditions[0].abilities.aim += 1
  tally.add(8, turns[..1], [:hare])
  expect tally.has_differences()
  expect tally.text() == """
    matches  verdict                                                       first seeds
          1  the same                                                      1
          0  the outcome changes: the runners end in another order
          0  the outcome changes: a runner finishes in only one version
          6  the random draws differ, but the outcome holds                2 3 4 5 6
          1  a runner differs, but the outcome holds                       8
          1  of these differences aren't from a known bug of the old core  8

    """
}

test "a known bug doesn't explain a difference that came before it" {
  var tally = Tally {}, turns = matches.play(matches.fourth_haste)
  turns[0].newer.conditions[0].abilities.aim += 1
  tally.add(1, turns, [:hare])
  expect tally.unexplained.count == 1
}
