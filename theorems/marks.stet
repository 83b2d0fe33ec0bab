// What a mark hides, and what it doesn't.

part of proved

// Whether two surveys are the same, apart from the heights of marked stations.
pub spec fn differ_only_at_marks(a: Survey, b: Survey) -> Bool {
  a.spacing_mm == b.spacing_mm
    and a.marks == b.marks
    and a.left.size == b.left.size
    and a.right.size == b.right.size
    and every side in Side.all, at in 0..a.heights(side).size {
      a.is_marked(side, at) or a.heights(side)[at] == b.heights(side)[at]
    }
}

pub proof fn marked_heights_change_no_gap(a: Survey, b: Survey, side: Side, straightedge_mm: i32) {
  require differ_only_at_marks(a, b)

  claim a.widest_gaps(side, straightedge_mm) == b.widest_gaps(side, straightedge_mm)

  prove a.mark_flags(side) == b.mark_flags(side)
  prove every at in 0..a.left.size, gap_mm: Int {
    a.has_gap(side, straightedge_mm, at, gap_mm) == b.has_gap(side, straightedge_mm, at, gap_mm)
  }
}

pub proof fn marked_heights_change_no_plan(a: Survey, b: Survey, rules: Rules, load: Load) {
  require differ_only_at_marks(a, b)

  claim if dips.plan(a, rules, load) returns first and dips.plan(b, rules, load) returns second {
    first.patches == second.patches and first.bags_used == second.bags_used
  }

  claim if dips.plan(a, rules, load) returns _ { dips.plan(b, rules, load) never fails }

  marked_heights_change_no_gap(a, b, :left, rules.straightedge_mm)
  marked_heights_change_no_gap(a, b, :right, rules.straightedge_mm)
  prove a.mark_flags(:left) == b.mark_flags(:left) and a.mark_flags(:right) == b.mark_flags(:right)
}

// Whether two surveys are the same, except that some marks may have been made passable.
pub spec fn has_marks_made_passable(before: Survey, after: Survey) -> Bool {
  before.spacing_mm == after.spacing_mm
    and before.left == after.left
    and before.right == after.right
    and before.marks.size == after.marks.size
    and every i in 0..before.marks.size {
      after.marks[i] == before.marks[i]
        or after.marks[i] == Mark { ..before.marks[i], is_passable: true }
    }
}

pub proof fn making_marks_passable_shrinks_no_gap(
  before: Survey,
  after: Survey,
  side: Side,
  straightedge_mm: i32,
) {
  require has_marks_made_passable(before, after)

  claim every at in 0..before.left.size {
    after.widest_gaps(side, straightedge_mm)[at] >= before.widest_gaps(side, straightedge_mm)[at]
  }

  prove before.is_valid() == after.is_valid()
  prove every at in 0..before.left.size {
    before.is_marked(side, at) == after.is_marked(side, at)
      and if after.is_blocked(side, at) { before.is_blocked(side, at) }
  }

  prove every at in 0..before.left.size, gap_mm: Int {
    if before.has_gap(side, straightedge_mm, at, gap_mm) {
      after.has_gap(side, straightedge_mm, at, gap_mm)
    }
  }
}

// A hole gets a patch if it's the least depth below a station on each side of it, those are within
// the straightedge's length, and the only marks between them are passable.
pub proof fn passable_marks_hide_no_hole(
  survey: Survey,
  rules: Rules,
  load: Load,
  side: Side,
  a: Int,
  hole: Int,
  b: Int,
) {
  spec heights = survey.heights(side)

  require 0 <= a < hole < b < heights.size, (b - a) * survey.spacing_mm <= rules.straightedge_mm
  require heights[hole] + rules.min_depth_mm <= min(heights[a], heights[b])
  require not survey.is_marked(side, a),
    not survey.is_marked(side, hole),
    not survey.is_marked(side, b)
  require every mark in survey.marks, at in a..=b {
    if mark.covers(side, at) { mark.is_passable }
  }

  claim if dips.plan(survey, rules, load) returns made {
    any patch in made.patches { patch.covers(side, hole) }
  }

  prove if survey.is_valid() {
    survey.has_gap(side, rules.straightedge_mm, hole, rules.min_depth_mm)
  }
}

// Whatever other marks lie on a drain that isn't passable, the road beyond it makes no gap on this
// side. So the slope that leads water to it isn't filled up to the far bank.
pub proof fn drain_is_never_bridged(
  a: Survey,
  b: Survey,
  side: Side,
  straightedge_mm: i32,
  drain: Int,
  at: Int,
) {
  require a.is_valid(), b.is_valid(), a.spacing_mm == b.spacing_mm, a.marks == b.marks
  require a.left.size == b.left.size, 0 <= at < a.left.size
  require any mark in a.marks { mark.covers(side, drain) and not mark.is_passable }
  require every i in 0..a.left.size {
    if (i < drain) == (at < drain) { a.heights(side)[i] == b.heights(side)[i] }
  }

  claim a.widest_gaps(side, straightedge_mm)[at] == b.widest_gaps(side, straightedge_mm)[at]

  prove a.surface_list(side)[drain] is :blocked
  prove every gap_mm: Int {
    a.has_gap(side, straightedge_mm, at, gap_mm) == b.has_gap(side, straightedge_mm, at, gap_mm)
  }
}
