// The proofs suppose that there's enough memory, so this checks how much a plan asks for.

import random
import sim
import ../dips
import ../patches { Load, Rules }
import ../survey { Survey }

// A positive number, which is as likely to have many digits as few.
fn of_any_size(edit rng: random.Rng) -> i32 { i32(1 + rng.below((2 << rng.below(31)) - 1)) }

// Nine stations, with four holes.
fn short_track(edit rng: random.Rng) -> List<i32> {
  var heights = List.filled(9, i32(0))
  for at in 1..9 by 2 { heights[at] = i32(-1 - rng.below(200)) }
  heights
}

test "a short road takes little memory, however large the request's numbers are" (seed: u64) {
  var rng = random.new(seed)
  (left, right) = (short_track(edit rng), short_track(edit rng))
  road = Survey { spacing_mm: i32(1 + rng.below(1000)), left, right, marks: [] }
  rules = Rules {
    straightedge_mm: max(2 * road.spacing_mm, of_any_size(edit rng)),
    tolerance_mm: 0,
    min_depth_mm: 1,
    merge_within_mm: if rng.below(4) == 0 { of_any_size(edit rng) } else { 0 },
    patch_width_mm: of_any_size(edit rng),
    may_split: each(false, true),
    danger_depth_mm: each(0, 100),
  }

  load = Load { bags: of_any_size(edit rng), bag_ml: of_any_size(edit rng) }

  // Eight holes can only be filled in so many ways, whatever they cost.
  expect sim.bytes_allocated(() => { _ = dips.plan(road, rules, load) }) <= 100_000
}
