import ./profile
import ./survey { Side }

// A patch that's one station long.
fn patch_at(side: Side, station: Size, bags: Size, usefulness: Size) -> Patch {
  Patch { side, first: station, last: station, depth_mm: 1, volume_ml: 1, bags, usefulness }
}

test "both tracks compete for one load, and only the chosen patches are filled" {
  var found = [patch_at(:left, 1, 3, 50), patch_at(:left, 3, 2, 40), patch_at(:right, 1, 2, 30)]
  expect choose(edit found, 4, 0) == 4
  expect found.map(patch => patch.is_chosen) == [false, true, true]

  (heights, gaps) = ([i32(5), -5, 5, -2, 5], [u32(0), 10, 0, 7, 0])
  expect profile.proposed_heights(found, :left, heights, gaps) == [5, -5, 5, 5, 5]
  expect profile.proposed_heights(found, :right, heights, gaps) == [5, 5, 5, -2, 5]
}

test "a patch that needs more than the load is left, and so are the spare bags" {
  var found = [patch_at(:left, 1, 11, 900), patch_at(:left, 3, 2, 40)]
  expect choose(edit found, 10, 0) == 2
  expect found.map(patch => patch.is_chosen) == [false, true]
}
