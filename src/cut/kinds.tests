test spans {
  0 => []
  1 => [(0, 1)]
  3 => [(0, 3), (2, 3), (0, 2), (2, 3), (1, 2), (0, 1)]
}
