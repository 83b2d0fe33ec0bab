// The road as the caller measured and marked it.

must not panic

import ./problem { Problem }
import ./straightedge { Reach }

// A wheel track.
pub type Side = left | right

// A speed bump or a drain, from station `first` to station `last`, including both. It lies in one
// track, or in both. Marks may overlap, and may come in any order.
pub data Mark { first: Int, last: Int, only_in: Side? = none }

// Heights in millimeters, above any one level, at evenly spaced stations that are counted from 0.
pub data Survey { spacing_mm: i32, left: [i32], right: [i32], marks: [Mark] }

pub fn Survey.heights(self, side: Side) -> [i32] {
  match side {
    :left => @left
    :right => @right
  }
}

pub spec fn Survey.is_valid(self) -> Bool {
  @left.size == @right.size
    and @spacing_mm > 0
    and every mark in @marks { 0 <= mark.first <= mark.last < @left.size }
}

pub fn Survey.validate(self) fails Problem {
  claim succeeds == @is_valid()

  if @left.size != @right.size { fail :uneven_tracks }
  if @spacing_mm <= 0 { fail :bad_spacing }

  // A mark that's off the road was probably mistyped, and then the real drain isn't protected.
  if @marks.find_where(mark => not 0 <= mark.first <= mark.last < @left.size) is some(index) {
    fail :bad_mark(index)
  }
}

// Returns how many whole steps between stations a straightedge of this length covers.
pub fn Survey.reach(self, straightedge_mm: i32) -> Reach fails Problem {
  proved require @is_valid()

  claim fails == (straightedge_mm < 2 * @spacing_mm)
  claim if succeeds { result == straightedge_mm / @spacing_mm }

  reach = straightedge_mm / @spacing_mm
  if reach < 2 { fail :straightedge_too_short }
  reach
}

pub spec fn Mark.covers(self, side: Side, station: Int) -> Bool {
  @first <= station <= @last and (@only_in is none or @only_in == side)
}

pub spec fn Survey.is_marked(self, side: Side, station: Int) -> Bool {
  any mark in @marks { mark.covers(side, station) }
}

pub spec fn Survey.mark_flags(self, side: Side) -> [Bool] {
  range_list(0, @left.size).map(at => @is_marked(side, at))
}

// Returns whether each station of a track has a mark on it.
pub fn Survey.marked_stations(self, side: Side) -> List<Bool> {
  proved require @is_valid()

  claim result == @mark_flags(side)

  var is_marked = List.filled(@left.size, false)
  for done, mark in @marks {
    invariant is_marked.size == @left.size
    invariant every at in 0..is_marked.size {
      is_marked[at] == any earlier in @marks[..done] { earlier.covers(side, at) }
    }

    if mark.only_in is some(only) and only != side { continue }
    is_marked[mark.first..mark.last + 1].fill(true)
  }

  is_marked
}
