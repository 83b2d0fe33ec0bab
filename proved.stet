// What's proved about whole kinds of road.

import ./choices
import ./dips
import ./patches { Load, Patch, Rules }
import ./spans
import ./straightedge
import ./survey { Mark, Side, Survey }

// A sound request is never refused, for a road of up to 1,000 km with no gap over 10 m, and
// patches up to 10 m wide.
pub proof fn real_road_is_never_refused(survey: Survey, rules: Rules, load: Load) {
  require dips.is_sound_request(survey, rules, load)
  require (survey.left.size - 1) * survey.spacing_mm <= 1_000_000_000,
    rules.patch_width_mm <= 10_000
  require every side in Side.all, at in 0..survey.left.size {
    not survey.has_gap(side, rules.straightedge_mm, at, 10_001)
  }

  claim dips.plan(survey, rules, load) never fails

  real_track_is_small(survey, rules, :left)
  real_track_is_small(survey, rules, :right)
}

proof fn real_track_is_small(survey: Survey, rules: Rules, side: Side) {
  require survey.is_valid(), (survey.left.size - 1) * survey.spacing_mm <= 1_000_000_000
  require 0 < rules.patch_width_mm <= 10_000
  require every at in 0..survey.left.size {
    not survey.has_gap(side, rules.straightedge_mm, at, 10_001)
  }

  spec gaps = survey.widest_gaps(side, rules.straightedge_mm)

  claim patches.sum_of_squares(gaps) <= Int.max_value() / 2
  claim gaps.sum() * (survey.spacing_mm * rules.patch_width_mm) <= Int.max_value() / 2

  prove every gap in gaps { gap <= 10_000 }
  prove gaps.sum() <= 10_000 * gaps.size
}

// A straight line whose height at a station is (start + rise * station) / run.
pub data Slope { start: Int, rise: Int, run: Int }

// Whether a station is on the line, or less than `band_mm` below it.
pub spec fn is_near_slope(heights: [i32], slope: Slope, band_mm: Int, at: Int) -> Bool {
  slope.run > 0
    and 0 <= at < heights.size
    and heights[at] * slope.run
      <= slope.start + slope.rise * at
      < (heights[at] + band_mm) * slope.run
}

// Whether a track keeps within a straight band, apart from its speed bumps and drains.
//
// A constant slope keeps within a band of 1 mm if it's rounded down, up, or to the nearest
// millimeter with all halves going the same way. It keeps within 2 mm however it's rounded.
pub spec fn follows(survey: Survey, side: Side, slope: Slope, band_mm: Int) -> Bool {
  every at in 0..survey.heights(side).size {
    survey.is_marked(side, at) or is_near_slope(survey.heights(side), slope, band_mm, at)
  }
}

// No gap is as wide as the band, so with a band of 1 mm there are none.
pub proof fn constant_slope_has_no_gaps(
  survey: Survey,
  side: Side,
  straightedge_mm: i32,
  slope: Slope,
  band_mm: Int,
) {
  require follows(survey, side, slope, band_mm)

  claim every at in 0..survey.left.size, gap_mm in band_mm..=u32.max_value() {
    not survey.has_gap(side, straightedge_mm, at, gap_mm)
  }

  heights = survey.heights(side)
  prove every at in 0..heights.size, a in 0..at, b in at + 1..heights.size {
    if not survey.is_marked(side, a)
        and not survey.is_marked(side, at)
        and not survey.is_marked(side, b) {
      not straightedge.is_under_line(heights, a, b, at, heights[at] + band_mm)
    }
  } by {
    line_stays_close(heights, slope, band_mm, a, b, at)
  }
}

// Rounding and roughness get no patch unless they reach the least depth, which is at least 1 mm.
pub proof fn constant_slope_has_no_patches(
  survey: Survey,
  rules: Rules,
  load: Load,
  side: Side,
  slope: Slope,
) {
  require follows(survey, side, slope, rules.min_depth_mm)

  claim if dips.plan(survey, rules, load) returns made {
    every patch in made.patches { patch.side != side }
  }

  constant_slope_has_no_gaps(survey, side, rules.straightedge_mm, slope, rules.min_depth_mm)
}

// Both supports are on or below the true line, which is less than the band above any station.
proof fn line_stays_close(heights: [i32], slope: Slope, band_mm: Int, a: Int, b: Int, at: Int) {
  require a < at < b
  require is_near_slope(heights, slope, band_mm, a),
    is_near_slope(heights, slope, band_mm, at),
    is_near_slope(heights, slope, band_mm, b)

  claim not straightedge.is_under_line(heights, a, b, at, heights[at] + band_mm)

  prove heights[a] * slope.run * (b - at) <= (slope.start + slope.rise * a) * (b - at)
  prove heights[b] * slope.run * (at - a) <= (slope.start + slope.rise * b) * (at - a)
  prove (slope.start + slope.rise * at) * (b - a) < (heights[at] + band_mm) * slope.run * (b - a)
}

// Whether two surveys are the same, apart from the heights of marked stations.
pub spec fn differ_only_at_marks(a: Survey, b: Survey) -> Bool {
  a.spacing_mm == b.spacing_mm
    and a.marks == b.marks
    and a.left.size == b.left.size
    and a.right.size == b.right.size
    and every side in Side.all, at in 0..a.heights(side).size {
      a.is_marked(side, at) or a.heights(side)[at] == b.heights(side)[at]
    }
}

pub proof fn marked_heights_change_no_gap(a: Survey, b: Survey, side: Side, straightedge_mm: i32) {
  require differ_only_at_marks(a, b)

  claim a.widest_gaps(side, straightedge_mm) == b.widest_gaps(side, straightedge_mm)

  prove a.mark_flags(side) == b.mark_flags(side)
  prove every at in 0..a.left.size, gap_mm: Int {
    a.has_gap(side, straightedge_mm, at, gap_mm) == b.has_gap(side, straightedge_mm, at, gap_mm)
  }
}

pub proof fn marked_heights_change_no_plan(a: Survey, b: Survey, rules: Rules, load: Load) {
  require differ_only_at_marks(a, b)

  claim if dips.plan(a, rules, load) returns first and dips.plan(b, rules, load) returns second {
    first.patches == second.patches and first.bags_used == second.bags_used
  }

  claim if dips.plan(a, rules, load) returns _ { dips.plan(b, rules, load) never fails }

  marked_heights_change_no_gap(a, b, :left, rules.straightedge_mm)
  marked_heights_change_no_gap(a, b, :right, rules.straightedge_mm)
  prove a.mark_flags(:left) == b.mark_flags(:left) and a.mark_flags(:right) == b.mark_flags(:right)
}

// Whether two surveys are the same, except that some marks may have been made passable.
pub spec fn has_marks_made_passable(before: Survey, after: Survey) -> Bool {
  before.spacing_mm == after.spacing_mm
    and before.left == after.left
    and before.right == after.right
    and before.marks.size == after.marks.size
    and every i in 0..before.marks.size {
      after.marks[i] == before.marks[i]
        or after.marks[i] == Mark { ..before.marks[i], is_passable: true }
    }
}

pub proof fn making_marks_passable_shrinks_no_gap(
  before: Survey,
  after: Survey,
  side: Side,
  straightedge_mm: i32,
) {
  require has_marks_made_passable(before, after)

  claim every at in 0..before.left.size {
    after.widest_gaps(side, straightedge_mm)[at] >= before.widest_gaps(side, straightedge_mm)[at]
  }

  prove before.is_valid() == after.is_valid()
  prove every at in 0..before.left.size {
    before.is_marked(side, at) == after.is_marked(side, at)
      and if after.is_blocked(side, at) { before.is_blocked(side, at) }
  }

  prove every at in 0..before.left.size, gap_mm: Int {
    if before.has_gap(side, straightedge_mm, at, gap_mm) {
      after.has_gap(side, straightedge_mm, at, gap_mm)
    }
  }
}

// A hole gets a patch if it's the least depth below a station on each side of it, those are within
// the straightedge's length, and the only marks between them are passable.
pub proof fn passable_marks_hide_no_hole(
  survey: Survey,
  rules: Rules,
  load: Load,
  side: Side,
  a: Int,
  hole: Int,
  b: Int,
) {
  spec heights = survey.heights(side)

  require 0 <= a < hole < b < heights.size, (b - a) * survey.spacing_mm <= rules.straightedge_mm
  require heights[hole] + rules.min_depth_mm <= min(heights[a], heights[b])
  require not survey.is_marked(side, a),
    not survey.is_marked(side, hole),
    not survey.is_marked(side, b)
  require every mark in survey.marks, at in a..=b {
    if mark.covers(side, at) { mark.is_passable }
  }

  claim if dips.plan(survey, rules, load) returns made {
    any patch in made.patches { patch.covers(side, hole) }
  }

  prove if survey.is_valid() {
    survey.has_gap(side, rules.straightedge_mm, hole, rules.min_depth_mm)
  }
}

// Whatever other marks lie on a drain that isn't passable, the road beyond it makes no gap on this
// side. So the slope that leads water to it isn't filled up to the far bank.
pub proof fn drain_is_never_bridged(
  a: Survey,
  b: Survey,
  side: Side,
  straightedge_mm: i32,
  drain: Int,
  at: Int,
) {
  require a.is_valid(), b.is_valid(), a.spacing_mm == b.spacing_mm, a.marks == b.marks
  require a.left.size == b.left.size, 0 <= at < a.left.size
  require any mark in a.marks { mark.covers(side, drain) and not mark.is_passable }
  require every i in 0..a.left.size {
    if (i < drain) == (at < drain) { a.heights(side)[i] == b.heights(side)[i] }
  }

  claim a.widest_gaps(side, straightedge_mm)[at] == b.widest_gaps(side, straightedge_mm)[at]

  prove a.surface_list(side)[drain] is :blocked
  prove every gap_mm: Int {
    a.has_gap(side, straightedge_mm, at, gap_mm) == b.has_gap(side, straightedge_mm, at, gap_mm)
  }
}

// Whether two sets of rules are the same, except that the second lets patches be split.
pub spec fn has_splits_allowed(before: Rules, after: Rules) -> Bool {
  not before.may_split and after == Rules { ..before, may_split: true }
}

pub proof fn splits_make_no_plan_less_useful(
  survey: Survey,
  before: Rules,
  after: Rules,
  load: Load,
) {
  require has_splits_allowed(before, after)

  claim if dips.plan(survey, before, load) returns whole
      and dips.plan(survey, after, load) returns split {
    // It may give up usefulness to fill a dangerous dip that whole patches had to leave.
    if dips.is_as_safe(whole.patches, split.patches, survey, after) {
      choices.chosen_usefulness(split.patches) >= choices.chosen_usefulness(whole.patches)
    }
  }

  if dips.plan(survey, before, load) returns whole
      and dips.plan(survey, after, load) returns split {
    splits_change_no_piece(whole.patches, survey, before, after, load)
    prove if dips.is_as_safe(whole.patches, split.patches, survey, after) {
      not choices.is_better(whole.patches, split.patches)
    }
  }
}

proof fn splits_change_no_piece(
  list: [Patch],
  survey: Survey,
  before: Rules,
  after: Rules,
  load: Load,
) {
  require has_splits_allowed(before, after), dips.are_pieces(list, survey, before, load)

  claim dips.are_pieces(list, survey, after, load)

  prove every side in Side.all, at: Int {
    patches.needs_patch(survey, before, side, at) == patches.needs_patch(survey, after, side, at)
  }
}

pub proof fn splits_change_nothing_if_all_fits(
  survey: Survey,
  before: Rules,
  after: Rules,
  load: Load,
) {
  require has_splits_allowed(before, after)

  claim if dips.plan(survey, before, load) returns whole
      and dips.plan(survey, after, load) returns split {
    if whole.patches.sum(patch => patch.bags) <= load.bags { split == whole }
  }

  if dips.plan(survey, before, load) returns whole {
    pieces_are_useful(whole.patches, survey, before, load)
    all_that_fit_are_chosen(whole.patches, load.bags, before.danger_depth_mm)
  }
}

proof fn pieces_are_useful(list: [Patch], survey: Survey, rules: Rules, load: Load) {
  require rules.is_valid(), dips.are_pieces(list, survey, rules, load)

  claim every piece in list { piece.usefulness > 0 } by {
    under = survey.widest_gaps(piece.side, rules.straightedge_mm)[piece.first..piece.last + 1]
    prove under[0] > 0
  }
}

proof fn all_that_fit_are_chosen(list: [Patch], bags: Int, danger_mm: i32) {
  require choices.is_best(list, bags, danger_mm), every patch in list { patch.usefulness > 0 }
  require list.size <= 1 << 48

  claim if list.sum(patch => patch.bags) <= bags {
    every patch in list { patch.is_chosen }
  }

  all = list.map(patch => Patch { ..patch, is_chosen: true })
  prove choices.are_same_patches(list, all)
  prove choices.chosen_bags(all) == list.sum(patch => patch.bags)
  prove choices.chosen_usefulness(all) == list.sum(patch => patch.usefulness)
}

pub proof fn splits_change_no_refusal(survey: Survey, before: Rules, after: Rules, load: Load) {
  require has_splits_allowed(before, after)

  claim if dips.plan(survey, before, load) returns _ { dips.plan(survey, after, load) never fails }
  claim if dips.plan(survey, after, load) returns _ { dips.plan(survey, before, load) never fails }
}

// Whether a station is in a dip of which one gap is at least the danger depth.
pub spec fn is_in_dangerous_dip(survey: Survey, rules: Rules, side: Side, at: Int) -> Bool {
  gaps = survey.widest_gaps(side, rules.straightedge_mm)
  rules.danger_depth_mm != 0
    and spans.is_in_dip(gaps, rules.tolerance_mm, rules.danger_depth_mm, at)
}

// Whether every dangerous dip is under a chosen patch, out to its shallow edges.
pub spec fn fills_dangerous_dips(list: [Patch], survey: Survey, rules: Rules) -> Bool {
  every side in Side.all, at in 0..survey.left.size {
    if is_in_dangerous_dip(survey, rules, side, at) { choices.is_filled(list, side, at) }
  }
}

// The bags that it takes to fill the patches that are as deep as the danger depth.
pub spec fn dangerous_bags(list: [Patch], rules: Rules) -> Int {
  list.sum(patch => if rules.danger_depth_mm != 0 and patch.depth_mm >= rules.danger_depth_mm {
    patch.bags
  } else {
    0
  })
}

// A dangerous dip is only left if the listed patches that have one take more than the load.
pub proof fn dangerous_patches_are_filled(survey: Survey, rules: Rules, load: Load) {
  claim if dips.plan(survey, rules, load) returns made {
    if dangerous_bags(made.patches, rules) <= load.bags {
      fills_dangerous_dips(made.patches, survey, rules)
    }
  }

  if dips.plan(survey, rules, load) returns made
      and dangerous_bags(made.patches, rules) <= load.bags {
    dangerous_patches_are_chosen(made.patches, rules, load.bags)
    dangerous_gaps_are_filled(made.patches, survey, rules, load)
    filled_gaps_fill_dips(made.patches, survey, rules, load)
  }
}

// With splits on, if any pieces that fit the load fill every dangerous dip, then the plan does too,
// and they're no better than it is.
pub proof fn dangerous_dips_are_filled_if_any_pieces_can(
  survey: Survey,
  rules: Rules,
  load: Load,
  other: [Patch],
) {
  require rules.may_split, dips.are_pieces(other, survey, rules, load)
  require choices.chosen_bags(other) <= load.bags, fills_dangerous_dips(other, survey, rules)

  claim if dips.plan(survey, rules, load) returns made {
    fills_dangerous_dips(made.patches, survey, rules) and not choices.is_better(other, made.patches)
  }

  if dips.plan(survey, rules, load) returns made {
    filled_dips_fill_gaps(other, survey, rules)
    prove dips.is_as_safe(other, made.patches, survey, rules)
    filled_gaps_fill_dips(made.patches, survey, rules, load)
  }
}

spec fn fills_dangerous_gaps(list: [Patch], survey: Survey, rules: Rules) -> Bool {
  every side in Side.all, at in 0..survey.left.size {
    if dips.has_dangerous_gap(survey, rules, side, at) { choices.is_filled(list, side, at) }
  }
}

proof fn dangerous_patches_are_chosen(list: [Patch], rules: Rules, bags: Int) {
  spec danger_mm = rules.danger_depth_mm

  require choices.is_best(list, bags, danger_mm), dangerous_bags(list, rules) <= bags
  require list.size <= 1 << 48

  claim every patch in list { patch.is_chosen or not patch.is_dangerous(danger_mm) }

  safe = list.map(patch => Patch { ..patch, is_chosen: patch.is_dangerous(danger_mm) })
  prove choices.are_same_patches(list, safe) and choices.is_as_safe(safe, list, danger_mm)
  prove choices.chosen_bags(safe) == dangerous_bags(list, rules)
}

proof fn dangerous_gaps_are_filled(list: [Patch], survey: Survey, rules: Rules, load: Load) {
  require rules.is_valid(), dips.are_pieces(list, survey, rules, load)
  require every patch in list {
    patch.is_chosen or not patch.is_dangerous(rules.danger_depth_mm)
  }

  require every side in Side.all, at in 0..survey.left.size {
    if survey.has_gap(side, rules.straightedge_mm, at, rules.min_depth_mm) {
      patches.is_listed(list, side, at)
    }
  }

  claim fills_dangerous_gaps(list, survey, rules)

  prove every side in Side.all, at in 0..survey.left.size {
    if dips.has_dangerous_gap(survey, rules, side, at) { choices.is_filled(list, side, at) }
  } by {
    dips.deep_gap_is_shown(survey, side, rules.straightedge_mm, at, rules.danger_depth_mm)
  }
}

proof fn filled_dips_fill_gaps(list: [Patch], survey: Survey, rules: Rules) {
  require rules.is_valid(), fills_dangerous_dips(list, survey, rules)

  claim every side in Side.all, at in 0..survey.left.size {
    if dips.has_dangerous_gap(survey, rules, side, at) { choices.is_filled(list, side, at) }
  } by {
    dips.deep_gap_is_shown(survey, side, rules.straightedge_mm, at, rules.danger_depth_mm)
  }
}

// A piece never ends inside a dip, so the one that's over a dangerous gap has all of its dip.
proof fn filled_gaps_fill_dips(list: [Patch], survey: Survey, rules: Rules, load: Load) {
  require rules.is_valid(),
    dips.are_pieces(list, survey, rules, load),
    fills_dangerous_gaps(list, survey, rules)

  claim fills_dangerous_dips(list, survey, rules)

  prove every side in Side.all, at in 0..survey.left.size, deep in 0..survey.left.size {
    gaps = survey.widest_gaps(side, rules.straightedge_mm)
    if rules.danger_depth_mm != 0
        and gaps[deep] >= rules.danger_depth_mm
        and every i in min(at, deep)..=max(at, deep) { gaps[i] > rules.tolerance_mm } {
      choices.is_filled(list, side, at)
    }
  } by {
    dips.deep_gap_is_shown(survey, side, rules.straightedge_mm, deep, rules.danger_depth_mm)
    prove every i in min(at, deep)..=max(at, deep) { patches.is_in_dip(survey, rules, side, i) }
  }
}

// Whether two sets of rules are the same, except that the second may have a danger depth.
pub spec fn has_danger_depth_set(before: Rules, after: Rules) -> Bool {
  after.is_valid() and before == Rules { ..after, danger_depth_mm: 0 }
}

pub proof fn danger_depth_changes_nothing_on_a_safe_road(
  survey: Survey,
  before: Rules,
  after: Rules,
  load: Load,
) {
  require has_danger_depth_set(before, after)
  require every side in Side.all, at in 0..survey.left.size {
    not dips.has_dangerous_gap(survey, after, side, at)
  }

  claim if dips.plan(survey, before, load) returns first
      and dips.plan(survey, after, load) returns second {
    first == second
  }

  claim if dips.plan(survey, before, load) returns _ { dips.plan(survey, after, load) never fails }
  claim if dips.plan(survey, after, load) returns _ { dips.plan(survey, before, load) never fails }

  if after.danger_depth_mm != 0 {
    prove every side in Side.all, at in 0..survey.left.size {
      survey.widest_gaps(side, after.straightedge_mm)[at] < after.danger_depth_mm
    } by {
      dips.deep_gap_is_shown(survey, side, after.straightedge_mm, at, after.danger_depth_mm)
    }
  }
}
