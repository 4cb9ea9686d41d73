test "new fixes go straight after their turn's line, and the old ones are dropped whole" {
  header = "seed 1\ntrack .\nrunners fox goat\n"
  source = header + "# . .\n\t. guard# fix\n\n  fix seed 1 # stale\nthrow .\nfix\tfox 2\n#fix\n. ."
  fixes =
    parse(header + ". .\nfix  seed 07\nfix goat 9 stuck 1 2  mud 3 5\n. .\n. .\nfix fox 0").fixes
  expect replace_fixes(source, [:fox, :goat], fixes).utf8() == header + """
    # . .
    \t. guard# fix
    fix seed 7
    fix goat 9 mud 3 5 stuck 1 2

    throw .
    #fix
    . .
    fix fox 0

    """
}

test "a byte order mark, and a comment that isn't UTF-8, are kept" {
  start = concat(["\u{feff}seed 1\ntrack .\nrunners fox\n. # caf", [0xe9]])
  source = concat([start, "\r\n \r\r"])
  expect parse(source).turns.size == 1
  expect replace_fixes(source, [:fox], [[:seed(2)]]) == concat([start, "\nfix seed 2\n \n\n"])
}

test "fixes that are written read back the same" (fixes: List<List<Fix>>) {
  source = "seed 1\ntrack .\nrunners toad hare fox stoat goat badger\n"
    + ". . . . . .\n".repeat(fixes.size)
  saved = parse(replace_fixes(source, parse(source).setup.lineup, fixes))
  for at, written in fixes { expect saved.fixes_after(at) == written }
}
