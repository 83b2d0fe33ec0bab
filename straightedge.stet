// Rests a straightedge on one wheel track.
//
// A straightedge rests on two stations and passes over those between them. What hangs over its
// supports isn't measured, since the space under an overhang is a crest and not a dip.

must not panic

// The most steps from one station to the next that the straightedge covers.
pub type Reach = Int where 0 <= it <= i32.max_value()

// Whether the straightedge can lie from station `a` to station `b`, with no mark under it.
pub spec fn can_span(is_marked: [Bool], reach: Int, a: Int, b: Int) -> Bool {
  0 <= a < b < is_marked.size and b - a <= reach and every at in a..=b { not is_marked[at] }
}

// Whether `level` is on or below the straight line from station `a` to station `b`, at station
// `at`.
pub spec fn is_under_line(heights: [i32], a: Int, b: Int, at: Int, level: Int) -> Bool {
  0 <= a < at < b < heights.size
    and level * (b - a) <= heights[a] * (b - at) + heights[b] * (at - a)
}

// Whether some position of the straightedge passes over station `at`, at `level` or higher.
pub spec fn passes_over(
  heights: [i32],
  is_marked: [Bool],
  reach: Int,
  at: Int,
  level: Int,
) -> Bool {
  any a in 0..at, b in at + 1..heights.size {
    can_span(is_marked, reach, a, b) and is_under_line(heights, a, b, at, level)
  }
}

// Returns the highest level at which the straightedge passes over each station, rounded down. Where
// it never leaves the road, that's the station's own height.
pub fn levels(heights: [i32], is_marked: [Bool], reach: Reach) -> List<i32> {
  require is_marked.size == heights.size

  claim result.size == heights.size
  claim every at in 0..heights.size { result[at] >= heights[at] }
  claim every at in 0..heights.size {
    result[at] == heights[at] or passes_over(heights, is_marked, reach, at, result[at])
  }

  claim every at in 0..heights.size {
    not passes_over(heights, is_marked, reach, at, result[at] + 1)
  }

  var levels = copy heights
  for start in 0..heights.size {
    invariant every a in 0..start, at in a + 1..heights.size, b in at + 1..heights.size {
      if can_span(is_marked, reach, a, b) { not is_under_line(heights, a, b, at, levels[at] + 1) }
    }

    if is_marked[start] { continue }
    rest_from(heights, start, far_end(is_marked, reach, start), edit levels)
  }

  levels
}

// Returns the last station that the straightedge covers from `start`, before a mark or the road's
// end stops it.
fn far_end(is_marked: [Bool], reach: Reach, start: Size) -> Size {
  require start < is_marked.size

  claim start <= result < is_marked.size and result - start <= reach
  claim every at in start + 1..=result { not is_marked[at] }
  claim result - start == reach or result + 1 == is_marked.size or is_marked[result + 1]

  var end = start
  while end - start < reach and end + 1 < is_marked.size and not is_marked[end + 1] { end += 1 }
  end
}

// Raises the levels between `start` and `end` to a straightedge that rests on `start`. Over each
// station, it's highest when its other support is the one beyond that it has to tilt up most for.
fn rest_from(heights: [i32], start: Size, end: Size, edit levels: [i32]) {
  require start <= end < heights.size, end - start <= i32.max_value(), levels.size == heights.size
  proved require every at in 0..heights.size { levels[at] >= heights[at] }

  claim every at in 0..levels.size { levels[at] >= (old levels)[at] }
  claim every at in 0..levels.size {
    levels[at] == (old levels)[at]
      or any b in at + 1..=end { is_under_line(heights, start, b, at, levels[at]) }
  }

  claim every at in start + 1..end, b in at + 1..=end {
    not is_under_line(heights, start, b, at, levels[at] + 1)
  }

  if start == end { return }

  var support = end
  for at in reverse start + 1..end {
    invariant at <= support <= end

    // The support is the steepest station so far, so no other lifts the straightedge higher.
    invariant every b in at..=end { is_no_steeper(heights, start, b, support) }
    invariant every i in 0..levels.size { levels[i] >= (old levels)[i] }
    invariant every i in at..end, b in i + 1..=end {
      not is_under_line(heights, start, b, i, levels[i] + 1)
    }

    level = line_level(heights, start, support, at)
    prove every b in at + 1..=end { not is_under_line(heights, start, b, at, level + 1) }

    if level < heights[at] { support = at } else { levels[at] = max(levels[at], level) }
  }
}

// Returns the level at station `at` of the line from station `a` to station `b`, rounded down.
fn line_level(heights: [i32], a: Size, b: Size, at: Size) -> i32 {
  require a < at < b < heights.size, b - a <= i32.max_value()

  claim is_under_line(heights, a, b, at, result)
    and not is_under_line(heights, a, b, at, result + 1)

  rise = Int(heights[b]) - heights[a]
  i32(heights[a] + (rise * (at - a)).floor_div(b - a))
}

// Whether the line from station `a` to station `b` climbs no faster than the one from `a` to `c`.
spec fn is_no_steeper(heights: [i32], a: Int, b: Int, c: Int) -> Bool {
  0 <= a < b < heights.size
    and a < c < heights.size
    and (heights[b] - heights[a]) * (c - a) <= (heights[c] - heights[a]) * (b - a)
}
