// Finds the dips in a road that are worth patching. These are the functions that C calls.

must not panic

import ./problem { Problem }
import ./survey { Side, Survey }

// Writes the widest gap that the straightedge shows over each station of one track, in millimeters
// and rounded down. A marked station gets 0.
export fn write_gaps(survey: Survey, side: Side, straightedge_mm: i32, edit gaps_mm: [u32])
    fails Problem {
  claim succeeds
    == (survey.is_valid()
      and straightedge_mm >= 2 * survey.spacing_mm
      and gaps_mm.size == survey.left.size)
  claim if fails { gaps_mm == old gaps_mm }
  claim if succeeds {
    every at in 0..gaps_mm.size { survey.is_widest_gap(side, straightedge_mm, at, gaps_mm[at]) }
  }

  survey.validate()
  if gaps_mm.size != survey.left.size { fail :wrong_buffer_size }
  gaps_mm.copy_from(survey.gaps(side, straightedge_mm))
}
