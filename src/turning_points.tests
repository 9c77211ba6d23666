fn picks(rates: [Rate?], longest: Int) -> List<(Int, Int)> {
  turning_points(rates, longest).map(stretch => (stretch.from, stretch.to))
}

test "rises and falls both count, biggest first, and stretches may meet" {
  expect picks([800, 900, 1000, 700, 500, 550, 560], 2) == [(2, 4), (0, 2), (4, 6)]
}

test "the second biggest swing is skipped if it overlaps the biggest" {
  expect picks([100, 200, 900, 1100], 2) == [(1, 3), (0, 1)]
}

test "of equal swings, the first and shortest is taken" {
  expect picks([600, 600, 700, 700, 600], 4) == [(1, 2), (3, 4)]
}

test "a chase whose rate never moves, or is never in reach, has none" {
  expect picks([600, 600, 600], 6).is_empty()
  expect picks([none, 3600, none], 6).is_empty()
  expect picks([], 6).is_empty()
}

expect longest_stretch(Format { overs: 1 }) == 6
expect longest_stretch(Format { overs: 20 }) == 12
expect longest_stretch(Format { overs: 50 }) == 30
