// A road of constant slope has no dips, even once its heights are rounded to whole millimeters.

import ./dips
import ./patches { Load, Rules }
import ./straightedge
import ./survey { Side, Survey }

// A straight line whose height at a station is (start + rise * station) / run.
pub data Slope { start: Int, rise: Int, run: Int }

// Whether the heights are the line's, rounded down. Rounding to the nearest millimeter is the same
// as rounding down a line that's half a millimeter higher, so that's covered too.
pub spec fn follows(heights: [i32], slope: Slope) -> Bool {
  slope.run > 0 and every at in 0..heights.size {
    heights[at] * slope.run <= slope.start + slope.rise * at < (heights[at] + 1) * slope.run
  }
}

pub proof fn constant_slope_has_no_gaps(
  survey: Survey,
  side: Side,
  straightedge_mm: i32,
  slope: Slope,
) {
  require follows(survey.heights(side), slope)

  claim every at in 0..survey.left.size, gap_mm in 1..=u32.max_value() {
    not survey.has_gap(side, straightedge_mm, at, gap_mm)
  }

  heights = survey.heights(side)
  prove every at in 0..heights.size, a in 0..at, b in at + 1..heights.size {
    not straightedge.is_under_line(heights, a, b, at, heights[at] + 1)
  } by {
    line_stays_close(heights, slope, a, b, at)
  }
}

pub proof fn constant_slope_has_no_patches(
  survey: Survey,
  rules: Rules,
  load: Load,
  side: Side,
  slope: Slope,
) {
  require follows(survey.heights(side), slope)

  claim if dips.plan(survey, rules, load) returns made {
    every patch in made.patches { patch.side != side }
  }

  constant_slope_has_no_gaps(survey, side, rules.straightedge_mm, slope)
}

// Both supports are on or below the true line, which is less than a millimeter above any station.
proof fn line_stays_close(heights: [i32], slope: Slope, a: Int, b: Int, at: Int) {
  require follows(heights, slope), 0 <= a < at < b < heights.size

  claim not straightedge.is_under_line(heights, a, b, at, heights[at] + 1)

  prove heights[a] * slope.run * (b - at) <= (slope.start + slope.rise * a) * (b - at)
  prove heights[b] * slope.run * (at - a) <= (slope.start + slope.rise * b) * (at - a)
  prove (slope.start + slope.rise * at) * (b - a) < (heights[at] + 1) * slope.run * (b - a)
}
