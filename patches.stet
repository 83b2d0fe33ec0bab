// Turns one track's gaps into patches, and estimates what each takes and what it's worth.

must not panic

part proofs/patches

import ./knapsack { Amount }
import ./problem { Problem }
import ./spans { Span }
import ./survey { Side, Survey }

// What counts as a dip, and how it's patched.
pub data Rules {
  straightedge_mm: i32,
  // A gap up to this size is the road's own texture. A dip is a run of wider gaps.
  tolerance_mm: i32,
  // A dip is ignored unless one of its gaps is at least this wide.
  min_depth_mm: i32,
  // Two dips in a track share a patch if their nearest stations are at most this far apart, and
  // there's no mark between them.
  merge_within_mm: i32,
  // How wide a strip is laid along the wheel track.
  patch_width_mm: i32,
  // Whether some of a patch's dips may be filled without the rest, if the load can't fill every
  // patch whole.
  may_split: Bool = false,
  // A dip is dangerous if one of its gaps is at least this wide, and those are filled before any
  // other. It's either at least `min_depth_mm`, or 0 if no dip is dangerous.
  danger_depth_mm: i32 = 0,
}

// The material on the truck. `bag_ml` is the volume that one bag fills once it's compacted. Pass
// loose material as bags of 100 ml, since bags of 1 ml can take minutes to plan.
pub data Load { bags: i32, bag_ml: i32 }

// A stretch of one track to fill up to the straightedge, from station `first` to station `last`,
// including both.
pub data Patch {
  side: Side,
  first: Size,
  last: Size,
  // The widest gap.
  depth_mm: u32,
  // The sum of the gaps, times the spacing and the patch width, rounded up.
  volume_ml: Amount,
  // The whole bags that hold that volume.
  bags: Amount,
  // The sum of the squares of the gaps, in square millimeters.
  usefulness: Amount,
  is_chosen: Bool = false,
  // Whether it's just a piece of a patch, whose other pieces are listed beside it.
  is_split: Bool = false,
}

pub const cubic_mm_per_ml = 1000

pub spec fn Rules.is_valid(self) -> Bool {
  0 <= @tolerance_mm < @min_depth_mm
    and @merge_within_mm >= 0
    and @patch_width_mm > 0
    and (@danger_depth_mm == 0 or @danger_depth_mm >= @min_depth_mm)
}

pub fn Rules.validate(self) fails Problem {
  claim succeeds == @is_valid()

  if not 0 <= @tolerance_mm < @min_depth_mm { fail :bad_depths }
  if @merge_within_mm < 0 { fail :bad_merge_distance }
  if @patch_width_mm <= 0 { fail :bad_patch_width }
  if @danger_depth_mm != 0 and @danger_depth_mm < @min_depth_mm { fail :bad_danger_depth }
}

pub spec fn Load.is_valid(self) -> Bool { @bags >= 0 and @bag_ml > 0 }

pub fn Load.validate(self) fails Problem {
  claim succeeds == @is_valid()

  if @bags < 0 or @bag_ml <= 0 { fail :bad_load }
}

pub fn Patch.span(self) -> Span { Span { first: @first, last: @last } }

pub fn is_dangerous(gap_mm: u32, danger_depth_mm: i32) -> Bool {
  danger_depth_mm != 0 and Int(gap_mm) >= danger_depth_mm
}

// Whether it has a dangerous dip.
pub fn Patch.is_dangerous(self, danger_depth_mm: i32) -> Bool {
  is_dangerous(@depth_mm, danger_depth_mm)
}

pub spec fn Patch.covers(self, side: Side, at: Int) -> Bool {
  @side == side and @first <= at <= @last
}

pub spec fn Patch.contains(self, inner: Patch) -> Bool {
  @side == inner.side and @first <= inner.first <= inner.last <= @last
}

// The left track's patches come first. Each track's are in order, and no two of them touch.
pub spec fn are_in_order(patches: [Patch]) -> Bool {
  every i in 0..patches.size, j in i + 1..patches.size {
    if patches[i].side == patches[j].side {
      patches[i].last + 1 < patches[j].first
    } else {
      patches[i].side is :left
    }
  }
}

pub spec fn Patch.is_over_dip(self, survey: Survey, rules: Rules) -> Bool {
  any at in @first..=@last {
    survey.has_gap(@side, rules.straightedge_mm, at, rules.min_depth_mm)
  }
}

// Whether a station is in a dip, or between two dips that are near enough and have no mark between.
pub spec fn needs_patch(survey: Survey, rules: Rules, side: Side, at: Int) -> Bool {
  gaps = survey.widest_gaps(side, rules.straightedge_mm)
  any a in 0..=at, b in at..gaps.size {
    spans.is_in_dip(gaps, rules.tolerance_mm, rules.min_depth_mm, a)
      and spans.is_in_dip(gaps, rules.tolerance_mm, rules.min_depth_mm, b)
      and may_share_patch(survey, rules, side, a, b)
  }
}

pub spec fn may_share_patch(survey: Survey, rules: Rules, side: Side, a: Int, b: Int) -> Bool {
  (b - a) * survey.spacing_mm <= rules.merge_within_mm
    and every at in a..=b { not survey.is_marked(side, at) }
}

pub spec fn is_in_dip(survey: Survey, rules: Rules, side: Side, at: Int) -> Bool {
  gaps = survey.widest_gaps(side, rules.straightedge_mm)
  spans.is_in_dip(gaps, rules.tolerance_mm, rules.min_depth_mm, at)
}

// Whether all these stations lie in the same patch, before it's split.
pub spec fn is_one_patch(survey: Survey, rules: Rules, side: Side, first: Int, last: Int) -> Bool {
  every at in first..=last { needs_patch(survey, rules, side, at) }
}

// Whether it's one or more consecutive dips of one patch, with the road between them.
pub spec fn Patch.is_piece(self, survey: Survey, rules: Rules) -> Bool {
  is_one_patch(survey, rules, @side, @first, @last)
    and is_in_dip(survey, rules, @side, @first)
    and not is_in_dip(survey, rules, @side, @first - 1)
    and is_in_dip(survey, rules, @side, @last)
    and not is_in_dip(survey, rules, @side, @last + 1)
}

// Whether the patch that it's a piece of goes on, at either end.
pub spec fn Patch.has_more_beside(self, survey: Survey, rules: Rules) -> Bool {
  needs_patch(survey, rules, @side, @first - 1) or needs_patch(survey, rules, @side, @last + 1)
}

pub spec fn is_listed(patches: [Patch], side: Side, at: Int) -> Bool {
  any patch in patches { patch.covers(side, at) }
}

// Whether a patch has the fewest whole bags that fill its gaps. Each station stands for a piece of
// road whose area is `station_mm2`.
pub spec fn Patch.has_right_bags(self, gaps: [u32], station_mm2: Int, bag_ml: Int) -> Bool {
  @first <= @last < gaps.size
    and (@bags - 1) * bag_ml * 1000
      < gaps[@first..@last + 1].sum() * station_mm2
      <= @bags * bag_ml * 1000
}

pub spec fn sum_of_squares(gaps: [u32]) -> Int { gaps.sum(gap => gap * gap) }

pub spec fn total_usefulness(patches: [Patch]) -> Int { patches.sum(patch => patch.usefulness) }

// Whether the usefulness of filling these gaps, or the cubic millimeters that it takes, is more
// than an Int holds.
pub spec fn are_too_large(gaps: [u32], station_mm2: Int) -> Bool {
  sum_of_squares(gaps) > Int.max_value() or gaps.sum() * station_mm2 > Int.max_value()
}

pub spec fn Patch.can_be_counted(self, gaps: [u32], station_mm2: Int) -> Bool {
  @first <= @last < gaps.size and not are_too_large(gaps[@first..@last + 1], station_mm2)
}

// Whether a patch's depth, volume, bags and usefulness are those of the gaps under it.
pub spec fn Patch.has_right_figures(self, gaps: [u32], station_mm2: Int, bag_ml: Int) -> Bool {
  if not @first <= @last < gaps.size { return false }
  under = gaps[@first..@last + 1]
  under.has(@depth_mm)
    and (every gap in under { gap <= @depth_mm })
    and (@volume_ml - 1) * 1000 < under.sum() * station_mm2 <= @volume_ml * 1000
    and @has_right_bags(gaps, station_mm2, bag_ml)
    and @usefulness == sum_of_squares(under)
}

// Returns the patches that one track needs, in order along the road.
pub fn find(survey: Survey, side: Side, gaps: [u32], rules: Rules, load: Load) -> List<Patch>
    fails Problem {
  proved require survey.is_valid(), rules.is_valid(), load.is_valid()
  proved require gaps == survey.widest_gaps(side, rules.straightedge_mm)
  proved require every at in 0..gaps.size {
    survey.is_widest_gap(side, rules.straightedge_mm, at, gaps[at])
      and if survey.is_marked(side, at) { gaps[at] == 0 }
  }

  claim if fails {
    are_too_large(gaps, survey.spacing_mm * rules.patch_width_mm)
  }

  claim if succeeds { total_usefulness(result) <= sum_of_squares(gaps) }
  claim if succeeds {
    every patch in result {
      patch.side == side
        and not patch.is_chosen
        and not patch.is_split
        and patch.has_right_figures(gaps, survey.spacing_mm * rules.patch_width_mm, load.bag_ml)
        and patch.can_be_counted(gaps, survey.spacing_mm * rules.patch_width_mm)
        and patch.is_over_dip(survey, rules)
        and patch.usefulness > 0
        and spans.is_unmarked(survey.mark_flags(side), patch.span())
    }
  }

  claim if succeeds {
    every i in 0..result.size, j in i + 1..result.size { result[i].last + 1 < result[j].first }
  }

  claim if succeeds {
    every at in 0..gaps.size {
      is_listed(result, side, at) == needs_patch(survey, rules, side, at)
    }
  }

  claim if succeeds {
    every at in 0..gaps.size {
      if survey.has_gap(side, rules.straightedge_mm, at, rules.min_depth_mm) {
        any patch in result { patch.covers(side, at) }
      }
    }
  }

  prove every at in 0..gaps.size {
    survey.has_gap(side, rules.straightedge_mm, at, rules.min_depth_mm)
      == (gaps[at] >= rules.min_depth_mm)
  }

  dips = spans.find_dips(gaps, rules.tolerance_mm, rules.min_depth_mm)
  merged =
    spans.merge(dips, survey.marked_stations(side), rules.merge_within_mm / survey.spacing_mm)
  proof merged_dips_are_what_is_needed(survey, rules, side, dips)

  estimate_each(side, merged, gaps, Int(survey.spacing_mm) * rules.patch_width_mm, load.bag_ml)
}

// Returns the patch that fills each span.
fn estimate_each(
  side: Side,
  to_fill: [Span],
  gaps: [u32],
  station_mm2: Amount,
  bag_ml: i32,
) -> List<Patch> fails Problem {
  proved require spans.are_laid_out(to_fill, gaps.size), station_mm2 > 0, bag_ml > 0

  claim if fails { fails Problem.too_large and are_too_large(gaps, station_mm2) }
  claim if succeeds { total_usefulness(result) <= sum_of_squares(gaps) }
  claim if succeeds {
    result.size == to_fill.size and every i in 0..result.size {
      result[i].side == side
        and result[i].span() == to_fill[i]
        and not result[i].is_chosen
        and not result[i].is_split
        and result[i].has_right_figures(gaps, station_mm2, bag_ml)
        and result[i].can_be_counted(gaps, station_mm2)
    }
  }

  var patches = List<Patch>()
  spec var end = 0
  for span in to_fill {
    // The patches so far lie before station `end` and don't overlap, so no gap is counted twice.
    invariant total_usefulness(patches) <= sum_of_squares(gaps[..end])

    proof part_is_no_larger(gaps, span.first, span.last + 1, station_mm2)
    proof squares_add_up(gaps, end, span.first, span.last + 1)
    patches.push(estimate(side, span, gaps, station_mm2, bag_ml))
    spec end = span.last + 1
  }

  patches
}

// Returns the patch that fills `span`. Each station stands for a piece of road whose area is
// `station_mm2`.
pub fn estimate(side: Side, span: Span, gaps: [u32], station_mm2: Amount, bag_ml: i32) -> Patch
    fails Problem {
  proved require span.first <= span.last < gaps.size, station_mm2 > 0, bag_ml > 0

  claim fails == are_too_large(gaps[span.first..span.last + 1], station_mm2)
  claim if succeeds {
    result.side == side and result.span() == span and not result.is_chosen and not result.is_split
  }

  claim if succeeds { result.has_right_figures(gaps, station_mm2, bag_ml) }

  under = gaps[span.first..span.last + 1]
  var depth_mm: u32 = 0, total_mm: Amount = 0, usefulness: Amount = 0
  for done, gap in under {
    invariant if done == 0 { depth_mm == 0 } else { under[..done].has(depth_mm) }
    invariant total_mm == under[..done].sum() and usefulness == sum_of_squares(under[..done])

    depth_mm = max(depth_mm, gap)
    total_mm = sum(total_mm, gap)
    usefulness = sum(usefulness, product(gap, gap))
  }

  volume_ml = product(total_mm, station_mm2).ceil_div(cubic_mm_per_ml)
  bags = volume_ml.ceil_div(bag_ml)
  Patch { side, first: span.first, last: span.last, depth_mm, volume_ml, bags, usefulness }
}

fn sum(a: Amount, b: Amount) -> Amount fails Problem { a.checked_add(b) else fail :too_large }

fn product(a: Amount, b: Amount) -> Amount fails Problem { a.checked_mul(b) else fail :too_large }
