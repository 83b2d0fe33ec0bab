// What's proved about whole kinds of road.

part of proved

// A sound request is never refused, for a road of up to 1,000 km with no gap over 10 m, and
// patches up to 10 m wide.
pub proof fn real_road_is_never_refused(survey: Survey, rules: Rules, load: Load) {
  require dips.is_sound_request(survey, rules, load)
  require (survey.left.size - 1) * survey.spacing_mm <= 1_000_000_000,
    rules.patch_width_mm <= 10_000
  require every side in Side.all, at in 0..survey.left.size {
    not survey.has_gap(side, rules.straightedge_mm, at, 10_001)
  }

  claim dips.plan(survey, rules, load) never fails

  real_track_is_small(survey, rules, :left)
  real_track_is_small(survey, rules, :right)
}

// A straight line whose height at a station is (start + rise * station) / run.
pub data Slope { start: Int, rise: Int, run: Int }

// Whether a station is on the line, or less than `band_mm` below it.
pub spec fn is_near_slope(heights: [i32], slope: Slope, band_mm: Int, at: Int) -> Bool {
  slope.run > 0
    and 0 <= at < heights.size
    and heights[at] * slope.run
      <= slope.start + slope.rise * at
      < (heights[at] + band_mm) * slope.run
}

// Whether a track keeps within a straight band, apart from its speed bumps and drains.
//
// A constant slope keeps within a band of 1 mm if it's rounded down, up, or to the nearest
// millimeter with all halves going the same way. It keeps within 2 mm however it's rounded.
pub spec fn follows(survey: Survey, side: Side, slope: Slope, band_mm: Int) -> Bool {
  every at in 0..survey.heights(side).size {
    survey.is_marked(side, at) or is_near_slope(survey.heights(side), slope, band_mm, at)
  }
}

// No gap is as wide as the band, so with a band of 1 mm there are none.
pub proof fn constant_slope_has_no_gaps(
  survey: Survey,
  side: Side,
  straightedge_mm: i32,
  slope: Slope,
  band_mm: Int,
) {
  require follows(survey, side, slope, band_mm)

  claim every at in 0..survey.left.size, gap_mm in band_mm..=u32.max_value() {
    not survey.has_gap(side, straightedge_mm, at, gap_mm)
  }

  heights = survey.heights(side)
  prove every at in 0..heights.size, a in 0..at, b in at + 1..heights.size {
    if not survey.is_marked(side, a)
        and not survey.is_marked(side, at)
        and not survey.is_marked(side, b) {
      not straightedge.is_under_line(heights, a, b, at, heights[at] + band_mm)
    }
  } by {
    line_stays_close(heights, slope, band_mm, a, b, at)
  }
}

// Rounding and roughness get no patch unless they reach the least depth, which is at least 1 mm.
pub proof fn constant_slope_has_no_patches(
  survey: Survey,
  rules: Rules,
  load: Load,
  side: Side,
  slope: Slope,
) {
  require follows(survey, side, slope, rules.min_depth_mm)

  claim if dips.plan(survey, rules, load) returns made {
    every patch in made.patches { patch.side != side }
  }

  constant_slope_has_no_gaps(survey, side, rules.straightedge_mm, slope, rules.min_depth_mm)
}
