// Finds the dips in a road that are worth patching. These are the functions that C calls.

must not panic

import ./problem { Problem }
import ./straightedge
import ./survey { Side, Survey }

// Writes the widest gap that the straightedge shows over each station of one track, in millimeters
// and rounded down. A marked station gets 0.
export fn write_gaps(survey: Survey, side: Side, straightedge_mm: i32, edit gaps_mm: [u32])
    fails Problem {
  claim succeeds
    == (survey.is_valid()
      and straightedge_mm >= 2 * survey.spacing_mm
      and gaps_mm.size == survey.left.size)
  claim if fails { gaps_mm == old gaps_mm }
  claim if succeeds {
    every at in 0..gaps_mm.size {
      (gaps_mm[at] == 0 or has_gap(survey, side, straightedge_mm, at, gaps_mm[at]))
        and not has_gap(survey, side, straightedge_mm, at, gaps_mm[at] + 1)
    }
  }

  survey.validate()
  reach = survey.reach(straightedge_mm)
  heights = survey.heights(side)
  if gaps_mm.size != heights.size { fail :wrong_buffer_size }

  levels = straightedge.levels(heights, survey.marked_stations(side), reach)
  for at in 0..heights.size { gaps_mm[at] = u32(Int(levels[at]) - heights[at]) }
}

// Whether some position of the straightedge passes at least `gap_mm` above a station.
spec fn has_gap(survey: Survey, side: Side, straightedge_mm: Int, at: Int, gap_mm: Int) -> Bool {
  heights = survey.heights(side)
  survey.is_valid()
    and 0 <= at < heights.size
    and straightedge.passes_over(
      heights,
      survey.mark_flags(side),
      straightedge_mm / survey.spacing_mm,
      at,
      heights[at] + gap_mm,
    )
}
