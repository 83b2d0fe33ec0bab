// The road as the caller measured and marked it.

must not panic

import ./problem { Problem }
import ./straightedge { Surface }

// A wheel track.
pub type Side = left | right

// A speed bump or a drain, from station `first` to station `last`, including both. It lies in one
// track, or in both. Marks may overlap, and may come in any order.
pub data Mark {
  first: Int,
  last: Int,
  only_in: Side? = none,
  // Whether the straightedge may pass over it, to find a hole that's beside it. That suits a speed
  // bump or a level grate. It doesn't suit an open drain, whose slopes would be filled. Where marks
  // overlap in a track, all of them have to be passable.
  is_passable: Bool = false,
}

// Heights in millimeters, above any one level, at evenly spaced stations that are counted from 0.
pub data Survey { spacing_mm: i32, left: [i32], right: [i32], marks: [Mark] }

pub fn Survey.heights(self, side: Side) -> [i32] {
  // The other claims go through this function, so a mix-up here would pass them all.
  claim result == if side is :left { @left } else { @right }

  match side {
    :left => @left
    :right => @right
  }
}

pub spec fn Survey.is_valid(self) -> Bool {
  @left.size == @right.size
    and @spacing_mm > 0
    and every mark in @marks { 0 <= mark.first <= mark.last < @left.size }
}

pub fn Survey.validate(self) fails Problem {
  claim succeeds == @is_valid()

  if @left.size != @right.size { fail :uneven_tracks }
  if @spacing_mm <= 0 { fail :bad_spacing }

  // A mark that's off the road was probably mistyped, and then the real drain isn't protected.
  if @marks.find_where(mark => not 0 <= mark.first <= mark.last < @left.size) is some(index) {
    fail :bad_mark(index)
  }
}

fn Mark.is_in(self, side: Side) -> Bool { @only_in is none or @only_in == side }

pub spec fn Mark.covers(self, side: Side, station: Int) -> Bool {
  @first <= station <= @last and (@only_in is none or @only_in == side)
}

pub spec fn Survey.is_marked(self, side: Side, station: Int) -> Bool {
  any mark in @marks { mark.covers(side, station) }
}

pub spec fn Survey.mark_flags(self, side: Side) -> [Bool] {
  range_list(0, @left.size).map(at => @is_marked(side, at))
}

// Returns whether each station of a track has a mark on it.
pub fn Survey.marked_stations(self, side: Side) -> List<Bool> {
  proved require @is_valid()

  claim result == @mark_flags(side)

  var is_marked = List.filled(@left.size, false)
  for mark in @marks {
    if mark.is_in(side) { is_marked[mark.first..mark.last + 1].fill(true) }
  }

  is_marked
}

pub spec fn Survey.is_blocked(self, side: Side, station: Int) -> Bool {
  any mark in @marks { mark.covers(side, station) and not mark.is_passable }
}

pub spec fn Survey.surface_at(self, side: Side, station: Int) -> Surface {
  if @is_blocked(side, station) {
    :blocked
  } else if @is_marked(side, station) {
    :passable
  } else {
    :road
  }
}

pub spec fn Survey.surface_list(self, side: Side) -> [Surface] {
  range_list(0, @left.size).map(at => @surface_at(side, at))
}

// Returns what the straightedge finds at each station of a track.
fn Survey.surfaces(self, side: Side) -> List<Surface> {
  proved require @is_valid()

  claim result == @surface_list(side)

  var surfaces = List.filled(@left.size, Surface.road)
  for done, mark in @marks {
    invariant every at in 0..surfaces.size {
      is_covered = any earlier in @marks[..done] {
        earlier.covers(side, at) and earlier.is_passable
      }

      surfaces[at] == if is_covered { :passable } else { :road }
    }

    if mark.is_passable and mark.is_in(side) { surfaces[mark.first..mark.last + 1].fill(:passable) }
  }

  // These go last, so that they win wherever marks overlap.
  spec before = surfaces
  for done, mark in @marks {
    invariant every at in 0..surfaces.size {
      is_covered = any earlier in @marks[..done] {
        earlier.covers(side, at) and not earlier.is_passable
      }

      surfaces[at] == if is_covered { :blocked } else { before[at] }
    }

    if not mark.is_passable and mark.is_in(side) {
      surfaces[mark.first..mark.last + 1].fill(:blocked)
    }
  }

  surfaces
}

// Whether some position of the straightedge passes at least `gap_mm` above an unmarked station.
pub spec fn Survey.has_gap(self, side: Side, straightedge_mm: Int, at: Int, gap_mm: Int) -> Bool {
  heights = @heights(side)
  if not (@is_valid() and 0 <= at < heights.size) { return false }
  reach = straightedge_mm / @spacing_mm
  straightedge.passes_over(heights, @surface_list(side), reach, at, heights[at] + gap_mm)
}

// Whether `gap_mm` is the widest gap over a station, in whole millimeters.
pub spec fn Survey.is_widest_gap(
  self,
  side: Side,
  straightedge_mm: Int,
  at: Int,
  gap_mm: Int,
) -> Bool {
  (gap_mm == 0 or @has_gap(side, straightedge_mm, at, gap_mm))
    and not @has_gap(side, straightedge_mm, at, gap_mm + 1)
}

// The widest gap over each station of a track, found by trying every width.
pub spec fn Survey.widest_gaps(self, side: Side, straightedge_mm: Int) -> [u32] {
  opaque

  claim result.size == @left.size
  claim every at in 0..result.size { @is_widest_gap(side, straightedge_mm, at, result[at]) }

  range_list(0, @left.size).map(at => @widest_gap_up_to(side, straightedge_mm, at, u32.max_value()))
}

spec fn Survey.widest_gap_up_to(
  self,
  side: Side,
  straightedge_mm: Int,
  at: Int,
  limit: u32,
) -> u32 {
  decreases limit

  claim if not @has_gap(side, straightedge_mm, at, limit + 1) {
    @is_widest_gap(side, straightedge_mm, at, result)
  }

  if limit == 0 or @has_gap(side, straightedge_mm, at, limit) { return limit }
  @widest_gap_up_to(side, straightedge_mm, at, limit - 1)
}

// Returns the widest gap over each station of a track.
pub fn Survey.gaps(self, side: Side, straightedge_mm: i32) -> List<u32> fails Problem {
  proved require @is_valid()

  claim fails == (straightedge_mm < 2 * @spacing_mm)
  claim if succeeds { result == @widest_gaps(side, straightedge_mm) }
  claim if succeeds {
    result.size == @left.size and every at in 0..result.size {
      @is_widest_gap(side, straightedge_mm, at, result[at])
        and (if @is_marked(side, at) { result[at] == 0 })
        and @heights(side)[at] + result[at] <= i32.max_value()
    }
  }

  reach = straightedge_mm / @spacing_mm
  if reach < 2 { fail :straightedge_too_short }

  heights = @heights(side)
  levels = straightedge.levels(heights, @surfaces(side), reach)
  List.filled_by(heights.size, at => u32(Int(levels[at]) - heights[at]))
}
