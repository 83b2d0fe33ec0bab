// Why merging by whole steps gives the patches that the rules ask for in millimeters, and why
// the patches' figures add up to no more than the track's.

part of patches

proof fn merged_dips_are_what_is_needed(survey: Survey, rules: Rules, side: Side, dips: [Span]) {
  require survey.is_valid(), rules.is_valid()

  spec gaps = survey.widest_gaps(side, rules.straightedge_mm)
  spec within = rules.merge_within_mm / survey.spacing_mm

  require every at in 0..gaps.size {
    spans.is_covered(dips, at) == spans.is_in_dip(gaps, rules.tolerance_mm, rules.min_depth_mm, at)
  }

  claim every at in 0..gaps.size {
    spans.is_in_or_between(dips, survey.mark_flags(side), within, at)
      == needs_patch(survey, rules, side, at)
  }

  prove every a in 0..gaps.size, b in a..gaps.size {
    spans.is_short_and_clear(survey.mark_flags(side), within, a, b)
      == may_share_patch(survey, rules, side, a, b)
  }
}

pub proof fn part_is_no_larger(gaps: [u32], from: Int, to: Int, station_mm2: Int) {
  require 0 <= from <= to <= gaps.size, station_mm2 > 0

  claim sum_of_squares(gaps[from..to]) <= sum_of_squares(gaps)
  claim gaps[from..to].sum() <= gaps.sum()
  claim gaps[from..to].sum() <= gaps[from..to].sum() * station_mm2 <= gaps.sum() * station_mm2
}

proof fn squares_add_up(gaps: [u32], before: Int, from: Int, to: Int) {
  require 0 <= before <= from <= to <= gaps.size

  claim sum_of_squares(gaps[..before]) + sum_of_squares(gaps[from..to])
    <= sum_of_squares(gaps[..to])
}
