// Holes that are deep enough to be dangerous, which a plan fills before any other.

import ../dips { Plan }
import ../patches { Load, Rules }
import ../survey { Survey }

const usual_rules = Rules {
  straightedge_mm: 3000,
  tolerance_mm: 3,
  min_depth_mm: 15,
  merge_within_mm: 750,
  patch_width_mm: 600,
}

fn road_of(left: [i32], right: [i32]) -> Survey {
  Survey { spacing_mm: 250, left, right, marks: [] }
}

fn plan(road: Survey, bags: i32, danger_depth_mm: i32, may_split: Bool = false) -> Plan {
  dips.plan(
    road,
    Rules { ..usual_rules, danger_depth_mm, may_split },
    Load { bags, bag_ml: 11_000 },
  )
}

fn chosen(made: Plan) -> List<Text> {
  made.patches.filter(patch => patch.is_chosen).map(patch => {
    "{patch.side} {patch.first}-{patch.last}: {patch.bags} bags, {patch.usefulness}"
  })
}

const one_deep: [i32] = [0, -100, 0, 0, 0, 0, -72, 0]
const one_mild: [i32] = [0, -72, 0, 0, 0, 0, 0, 0]

test "a danger depth is zero, or at least the least depth" {
  road = road_of(one_deep, one_mild)
  expect plan(road, 4, each(i32.min_value(), -1, 1, 14)) fails :bad_danger_depth
  expect chosen(plan(road, 4, each(0, 15, i32.max_value())))
    == ["left 1-1: 2 bags, 10000", "left 6-6: 1 bags, 5184", "right 1-1: 1 bags, 5184"]
}
