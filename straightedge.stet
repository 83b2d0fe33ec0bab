// Rests a straightedge on one wheel track.
//
// A straightedge rests on two stations and passes over those between them. What hangs over its
// supports isn't measured, since the space under an overhang is a crest and not a dip.

must not panic

// The most steps from one station to the next that the straightedge covers.
pub type Reach = Int where 0 <= it <= i32.max_value()

// What the straightedge finds at a station. It rests on and measures only the road. It may pass
// over a station that's passable, and never over one that's blocked.
pub type Surface = road | passable | blocked

// Whether the straightedge can rest on stations `a` and `b`, with nothing in its way.
pub spec fn can_span(surfaces: [Surface], reach: Int, a: Int, b: Int) -> Bool {
  0 <= a < b < surfaces.size
    and b - a <= reach
    and surfaces[a] is :road
    and surfaces[b] is :road
    and every at in a..=b { surfaces[at] is not :blocked }
}

// Whether `level` is on or below the straight line from station `a` to station `b`, at station
// `at`.
pub spec fn is_under_line(heights: [i32], a: Int, b: Int, at: Int, level: Int) -> Bool {
  0 <= a < at < b < heights.size
    and level * (b - a) <= heights[a] * (b - at) + heights[b] * (at - a)
}

// Whether station `at` is road, and some position of the straightedge passes over it at `level` or
// higher.
pub spec fn passes_over(
  heights: [i32],
  surfaces: [Surface],
  reach: Int,
  at: Int,
  level: Int,
) -> Bool {
  any a in 0..at, b in at + 1..heights.size {
    can_span(surfaces, reach, a, b)
      and surfaces[at] is :road
      and is_under_line(heights, a, b, at, level)
  }
}

// Returns the highest level at which the straightedge passes over each station, rounded down. Where
// it never leaves the road, or the station isn't road, that's the station's own height.
pub fn levels(heights: [i32], surfaces: [Surface], reach: Reach) -> List<i32> {
  require surfaces.size == heights.size

  claim result.size == heights.size
  claim every at in 0..heights.size { result[at] >= heights[at] }
  claim every at in 0..heights.size {
    result[at] == heights[at] or passes_over(heights, surfaces, reach, at, result[at])
  }

  claim every at in 0..heights.size {
    not passes_over(heights, surfaces, reach, at, result[at] + 1)
  }

  var levels = copy heights, end = 0
  for start in 0..heights.size {
    // Sliding the near end forward leaves the last far end in reach, with nothing in the way.
    invariant if start < end {
      end < heights.size
        and end - start <= reach
        and surfaces[end] is :road
        and every at in start..=end { surfaces[at] is not :blocked }
    }

    invariant every a in 0..start, at in a + 1..heights.size, b in at + 1..heights.size {
      if can_span(surfaces, reach, a, b) and surfaces[at] is :road {
        not is_under_line(heights, a, b, at, levels[at] + 1)
      }
    }

    if surfaces[start] is not :road { continue }
    end = far_end(surfaces, reach, start, max(start, end))
    rest_from(heights, surfaces, start, end, edit levels)
  }

  levels
}

// Returns the farthest station that the straightedge can rest on along with `start`, or `start` if
// there's none. It's already known to get as far as `reached`.
fn far_end(surfaces: [Surface], reach: Reach, start: Size, reached: Size) -> Size {
  require start <= reached < surfaces.size
  proved require surfaces[start] is :road
  proved require reached == start or can_span(surfaces, reach, start, reached)

  claim start <= result < surfaces.size
  claim result == start or can_span(surfaces, reach, start, result)
  claim every b in result + 1..surfaces.size { not can_span(surfaces, reach, start, b) }

  var end = reached
  while end - start < reach and end + 1 < surfaces.size and surfaces[end + 1] is not :blocked {
    end += 1
  }

  while surfaces[end] is not :road { end -= 1 }
  end
}

// Raises the levels between `start` and `end` to a straightedge that rests on `start`. Over each
// station, it's highest when its other support is the one beyond that it has to tilt up most for.
fn rest_from(heights: [i32], surfaces: [Surface], start: Size, end: Size, edit levels: [i32]) {
  require start <= end < heights.size, end - start <= i32.max_value()
  require surfaces.size == heights.size, levels.size == heights.size
  proved require surfaces[end] is :road
  proved require every at in 0..heights.size { levels[at] >= heights[at] }

  claim every at in 0..levels.size { levels[at] >= (old levels)[at] }
  claim every at in 0..levels.size {
    levels[at] == (old levels)[at] or any b in at + 1..=end {
      are_road(surfaces, at, b) and is_under_line(heights, start, b, at, levels[at])
    }
  }

  claim every at in start + 1..end, b in at + 1..=end {
    if are_road(surfaces, at, b) { not is_under_line(heights, start, b, at, levels[at] + 1) }
  }

  if start == end { return }

  var support = end
  for at in reverse start + 1..end {
    invariant at <= support <= end and surfaces[support] is :road

    // The support is the steepest road so far, so no other lifts the straightedge higher.
    invariant every b in at..=end {
      if surfaces[b] is :road { is_no_steeper(heights, start, b, support) }
    }

    invariant every i in at..end, b in i + 1..=end {
      if are_road(surfaces, i, b) { not is_under_line(heights, start, b, i, levels[i] + 1) }
    }

    if surfaces[at] is not :road { continue }

    level = line_level(heights, start, support, at)
    prove every b in at + 1..=end {
      if surfaces[b] is :road { not is_under_line(heights, start, b, at, level + 1) }
    }

    if level < heights[at] { support = at } else { levels[at] = max(levels[at], level) }
  }
}

// Returns the level at station `at` of the line from station `a` to station `b`, rounded down.
fn line_level(heights: [i32], a: Size, b: Size, at: Size) -> i32 {
  require a < at < b < heights.size, b - a <= i32.max_value()

  claim is_under_line(heights, a, b, at, result)
    and not is_under_line(heights, a, b, at, result + 1)

  rise = Int(heights[b]) - heights[a]
  i32(heights[a] + (rise * (at - a)).floor_div(b - a))
}

spec fn are_road(surfaces: [Surface], a: Int, b: Int) -> Bool {
  0 <= a < b < surfaces.size and surfaces[a] is :road and surfaces[b] is :road
}

// Whether the line from station `a` to station `b` climbs no faster than the one from `a` to `c`.
spec fn is_no_steeper(heights: [i32], a: Int, b: Int, c: Int) -> Bool {
  0 <= a < b < heights.size
    and a < c < heights.size
    and (heights[b] - heights[a]) * (c - a) <= (heights[c] - heights[a]) * (b - a)
}
