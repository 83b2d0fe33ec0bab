// The settings and helpers that the tests of whole plans share.

import ../dips { Plan }
import ../patches { Load, Patch, Rules }
import ../survey { Mark, Side, Survey }

// These are plan_road's rules. The spacing and the bag below are its too.
pub const usual_rules = Rules {
  straightedge_mm: 3000,
  tolerance_mm: 3,
  min_depth_mm: 15,
  merge_within_mm: 750,
  patch_width_mm: 600,
}

pub fn road_of(left: [i32], right: [i32], marks: [Mark] = []) -> Survey {
  Survey { spacing_mm: 250, left, right, marks }
}

pub fn load_of(bags: i32) -> Load { Load { bags, bag_ml: 11_000 } }

// The buffer doesn't start as zeros, so that a gap that isn't written is noticed.
pub fn gaps_of(road: Survey, side: Side, straightedge_mm: i32 = 3000) -> List<u32> {
  var gaps = List.filled(road.left.size, u32(99))
  dips.write_gaps(road, side, straightedge_mm, edit gaps)
  gaps
}

pub fn describe(patch: Patch) -> Text {
  figures = "{patch.depth_mm} mm, {patch.volume_ml} ml, {patch.bags} bags, {patch.usefulness}"
  action = if patch.is_chosen { "fill" } else { "leave" }
  split = if patch.is_split { " split" } else { "" }
  "{patch.side} {patch.first}-{patch.last}: {figures}, {action}{split}"
}

pub fn listed(made: Plan) -> List<Text> { made.patches.map(describe) }
