import ./survey { Mark }

fn patch_over(gaps: [u32], station_mm2: Amount, bag_ml: i32) -> Patch {
  estimate(:left, Span { first: 0, last: gaps.size - 1 }, gaps, station_mm2, bag_ml)
}

test "a patch is estimated from the gaps under it" {
  // 80 mm of gaps, at stations 250 mm apart and 400 mm wide, is 8 liters.
  patch = estimate(:right, Span { first: 1, last: 3 }, [99, 10, 40, 30, 99], 250 * 400, 3000)
  expect patch == Patch {
    side: :right,
    first: 1,
    last: 3,
    depth_mm: 40,
    volume_ml: 8000,
    bags: 3,
    usefulness: 2600,
  }
}

test "the least overflow of a bag takes another" {
  expect patch_over([1], 5_000_000, 5000).bags == 1
  expect patch_over([1], 5_000_001, 5000).bags == 2
  expect patch_over([1], 1, 5000).bags == 1
}

test "a deep hole is more useful than a shallow sag of the same volume" {
  (hole, sag) = (patch_over([40], 1000, 1), patch_over([10, 10, 10, 10], 1000, 1))
  expect hole.bags == sag.bags and hole.usefulness > sag.usefulness
}

test "an estimate that can't be counted is refused" {
  expect patch_over([u32.max_value()], 1, 1) fails :too_large
  expect patch_over([3_000_000_000, 3_000_000_000], 1, 1) fails :too_large
  expect patch_over([2], Int.max_value(), 1) fails :too_large
}

test "rules and loads that make no sense are refused" {
  rules = Rules {
    straightedge_mm: 3000,
    tolerance_mm: 0,
    min_depth_mm: 1,
    merge_within_mm: 0,
    patch_width_mm: 1,
  }

  expect rules.validate() succeeds
  expect Rules { ..rules, tolerance_mm: each(-1, 1) }.validate() fails :bad_depths
  expect Rules { ..rules, merge_within_mm: -1 }.validate() fails :bad_merge_distance
  expect Rules { ..rules, patch_width_mm: 0 }.validate() fails :bad_patch_width

  expect Load { bags: 0, bag_ml: 1 }.validate() succeeds
  expect Load { bags: -1, bag_ml: 1 }.validate() fails :bad_load
  expect Load { bags: 0, bag_ml: 0 }.validate() fails :bad_load
}

// Returns the ends of the patches over two holes that are 400 mm apart.
fn patches_within(merge_within_mm: i32, marks: [Mark]) -> List<(Int, Int)> {
  road = Survey { spacing_mm: 100, left: [0; 7], right: [0, -20, 0, 0, 0, -20, 0], marks }
  rules = Rules {
    straightedge_mm: 500,
    tolerance_mm: 2,
    min_depth_mm: 10,
    merge_within_mm,
    patch_width_mm: 400,
  }

  gaps = road.gaps(:right, rules.straightedge_mm)
  found = find(road, :right, gaps, rules, Load { bags: 9, bag_ml: 1000 })
  found.map(patch => (Int(patch.first), Int(patch.last)))
}

test patches_within {
  399, []                           => [(1, 1), (5, 5)]
  400, []                           => [(1, 5)]
  400, [Mark { first: 3, last: 3 }] => [(1, 1), (5, 5)]
  400, [Mark { first: 3, last: 3, only_in: :left }] => [(1, 5)]
}
