// Works out the proposed profile, which is the road once its chosen patches are filled.

must not panic

import ./choices
import ./patches { Patch }
import ./survey { Side }

// Returns one track's heights once its chosen patches are filled.
pub fn proposed_heights(patches: [Patch], side: Side, heights: [i32], gaps: [u32]) -> List<i32> {
  proved require gaps.size == heights.size
  proved require every at in 0..gaps.size { heights[at] + gaps[at] <= i32.max_value() }
  proved require every patch in patches { patch.last < heights.size }

  claim result.size == heights.size
  claim every at in 0..heights.size {
    result[at] == heights[at] + if choices.is_filled(patches, side, at) { gaps[at] } else { 0 }
  }

  var proposed = copy heights
  for patch in patches {
    if not patch.is_chosen or patch.side != side { continue }
    for at in patch.first..patch.last + 1 { proposed[at] = i32(Int(heights[at]) + gaps[at]) }
  }

  proposed
}
