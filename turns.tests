test "the deepest goes first, then the one in the more useful patch, and then the earlier" {
  figures: [(u32, Amount)] = [(90, 5), (200, 1), (90, 7), (91, 1), (90, 5), (90, 7)]
  stakes = figures.map(((depth_mm, usefulness)) => Stake { depth_mm, usefulness })
  expect order(stakes, [true; 6]) == [1, 3, 2, 5, 0, 4]
  expect order(stakes, [true, false, false, false, true, true]) == [5, 0, 4]
}
