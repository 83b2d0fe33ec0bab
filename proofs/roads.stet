// Why the theorems in theorems/roads.stet hold.

part of proved

proof fn real_track_is_small(survey: Survey, rules: Rules, side: Side) {
  require survey.is_valid(), (survey.left.size - 1) * survey.spacing_mm <= 1_000_000_000
  require 0 < rules.patch_width_mm <= 10_000
  require every at in 0..survey.left.size {
    not survey.has_gap(side, rules.straightedge_mm, at, 10_001)
  }

  spec gaps = survey.widest_gaps(side, rules.straightedge_mm)

  claim patches.sum_of_squares(gaps) <= Int.max_value() / 2
  claim gaps.sum() * (survey.spacing_mm * rules.patch_width_mm) <= Int.max_value() / 2

  prove every gap in gaps { gap <= 10_000 }
  prove gaps.sum() <= 10_000 * gaps.size
}

// Both supports are on or below the true line, which is less than the band above any station.
proof fn line_stays_close(heights: [i32], slope: Slope, band_mm: Int, a: Int, b: Int, at: Int) {
  require a < at < b
  require is_near_slope(heights, slope, band_mm, a),
    is_near_slope(heights, slope, band_mm, at),
    is_near_slope(heights, slope, band_mm, b)

  claim not straightedge.is_under_line(heights, a, b, at, heights[at] + band_mm)

  prove heights[a] * slope.run * (b - at) <= (slope.start + slope.rise * a) * (b - at)
  prove heights[b] * slope.run * (at - a) <= (slope.start + slope.rise * b) * (at - a)
  prove (slope.start + slope.rise * at) * (b - a) < (heights[at] + band_mm) * slope.run * (b - a)
}
