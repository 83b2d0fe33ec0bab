import random

fn unmarked_levels(heights: [i32], reach: Reach) -> List<i32> {
  levels(heights, List.filled(heights.size, Surface.road), reach)
}

test unmarked_levels {
  [], 4                 => []
  [7], 4                => [7]
  [0, -9, 0], 2         => [0, 0, 0]
  [0, 0, 0, 30], 3      => [0, 10, 20, 30]
  [0, 8, 12, 8, 0], 4   => [0, 8, 12, 8, 0]
  [0, -9, -1], 2        => [0, -1, -1]
  [0, -9, -9, -9, 0], 4 => [0, 0, 0, 0, 0]
  [0, -9, -9, -9, 0], 3 => [0, -3, -6, -3, 0]
}

test "the straightedge never rests on a mark" {
  mark = each(Surface.passable, Surface.blocked)
  expect levels([0, 0, 0, 80, 0], [:road, :road, :road, mark, :road], 4) == [0, 0, 0, 80, 0]
  expect levels([80, 0, 0, 0, 80], [mark, :road, :road, :road, mark], 4) == [80, 0, 0, 0, 80]
}

test "the straightedge bridges a mark only if it's passable, and doesn't measure it" {
  heights: [i32] = [0, -5, -50, -5, 0]
  expect levels(heights, [:road, :road, :blocked, :road, :road], 4) == [0, -5, -50, -5, 0]
  expect levels(heights, [:road, :road, :passable, :road, :road], 4) == [0, 0, -50, 0, 0]
}

test "the whole range of heights can be measured" {
  (low, high) = (i32.min_value(), i32.max_value())
  expect unmarked_levels([high, low, high], i32.max_value()) == [high, high, high]
  expect unmarked_levels([low, low, high], 2) == [low, -1, high]
}

// Does what a surveyor would. It slides the straightedge along, rocks it onto each pair of stations
// that leaves none poking through it, and keeps the highest reading over each station. It acts as
// if a passable station weren't there.
fn surveyed_levels(heights: [i32], surfaces: [Surface], reach: Int) -> List<Int> {
  var readings = heights.map(height => Int(height))
  for first in 0..heights.size {
    var end = first
    while end < heights.size and end <= first + reach and surfaces[end] is not :blocked { end += 1 }
    for a in first..end {
      for b in a + 1..end {
        if surfaces[a] is :passable or surfaces[b] is :passable { continue }
        edge = List.filled_by(end, at => heights[a] * (b - at) + heights[b] * (at - a))
        var does_rest = true
        for at in first..end {
          if surfaces[at] is :road and heights[at] * (b - a) > edge[at] { does_rest = false }
        }

        if not does_rest { continue }
        for at in a..b {
          if surfaces[at] is :road { readings[at] = max(readings[at], edge[at].floor_div(b - a)) }
        }
      }
    }
  }

  readings
}

type ShortReach = Int where 0 <= it <= 8

test "the levels are what a surveyor would read" (seed: u64, reach: ShortReach) {
  var rng = random.new(seed)
  heights = List.filled_by(rng.below(30), _ => i32(rng.below(40) - 20))
  surfaces = heights.map(_ => match rng.below(10) {
    0 => Surface.blocked
    1 | 2 => Surface.passable
    else => Surface.road
  })

  measured = levels(heights, surfaces, reach).map(level => Int(level))
  expect measured == surveyed_levels(heights, surfaces, reach)
}
