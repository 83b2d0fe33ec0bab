// Holes that are deep enough to be dangerous, which a plan fills before any other.

import ../dips { Plan }
import ../patches { Load, Rules }
import ../survey { Survey }

const usual_rules = Rules {
  straightedge_mm: 3000,
  tolerance_mm: 3,
  min_depth_mm: 15,
  merge_within_mm: 750,
  patch_width_mm: 600,
}

fn road_of(left: [i32], right: [i32]) -> Survey {
  Survey { spacing_mm: 250, left, right, marks: [] }
}

fn plan(road: Survey, bags: i32, danger_depth_mm: i32, may_split: Bool = false) -> Plan {
  dips.plan(
    road,
    Rules { ..usual_rules, danger_depth_mm, may_split },
    Load { bags, bag_ml: 11_000 },
  )
}

fn chosen(made: Plan) -> List<Text> {
  made.patches.filter(patch => patch.is_chosen).map(patch => {
    "{patch.side} {patch.first}-{patch.last}: {patch.bags} bags, {patch.usefulness}"
  })
}

const one_deep: [i32] = [0, -100, 0, 0, 0, 0, -72, 0]
const one_mild: [i32] = [0, -72, 0, 0, 0, 0, 0, 0]

test "a danger depth is zero, or at least the least depth" {
  road = road_of(one_deep, one_mild)
  expect plan(road, 4, each(i32.min_value(), -1, 1, 14)) fails :bad_danger_depth
  expect chosen(plan(road, 4, each(0, 15, i32.max_value())))
    == ["left 1-1: 2 bags, 10000", "left 6-6: 1 bags, 5184", "right 1-1: 1 bags, 5184"]
}

test "a dangerous hole is filled, though two milder ones would be more useful" {
  road = road_of(one_deep, one_mild)
  made = plan(road, 2, 100)
  expect chosen(made) == ["left 1-1: 2 bags, 10000"]
  expect made.left == [0, 0, 0, 0, 0, 0, -72, 0] and made.right == one_mild

  expect chosen(plan(road, 2, each(101, 0)))
    == ["left 6-6: 1 bags, 5184", "right 1-1: 1 bags, 5184"]
  expect chosen(plan(road, 3, 100)) == ["left 1-1: 2 bags, 10000", "left 6-6: 1 bags, 5184"]
}

const deep_in_a_row: [i32] = [0, -90, 0, -30, 0, -30, 0, 0, 0, 0, 0]
const three_mild: [i32] = [0, -72, 0, 0, 0, -72, 0, 0, 0, -72, 0]

test "with splits off, a dangerous dip's whole patch is chosen" {
  road = road_of(deep_in_a_row, three_mild)
  made = plan(road, 3, 90)
  expect chosen(made) == ["left 1-5: 3 bags, 9900"] and made.patches[0].volume_ml == 22_500
  expect chosen(plan(road, 3, 0, each(false, true)))
    == ["right 1-1: 1 bags, 5184", "right 5-5: 1 bags, 5184", "right 9-9: 1 bags, 5184"]
}

test "a tie goes to the later patch if it's dangerous" {
  road = road_of([0, -60, -45, 0], [0, -75, 0, 0])
  expect chosen(plan(road, 2, 75)) == ["right 1-1: 2 bags, 5625"]
  expect chosen(plan(road, 2, 0)) == ["left 1-2: 2 bags, 5625"]
}

test "danger is measured from the straightedge, and not from the heights" {
  right: [i32] = [0, -72, 0, 0, 0, -72, 0]
  made = plan(road_of([0, -50, -200, -150, -200, -250, -300], right), 2, 100)
  expect chosen(made) == ["left 2-2: 2 bags, 10000"]
  expect made.patches[0].depth_mm == 100 and made.left[2] == -100

  expect chosen(plan(road_of([0, -50, -199, -150, -200, -250, -300], right), 2, 100))
    == ["right 1-1: 1 bags, 5184", "right 5-5: 1 bags, 5184"]
}

test "if the load can't fill every dangerous dip, it fills the most useful of them first" {
  // These take 2, 2 and 7 bags.
  road = road_of([0, -80, 0, 0, 0, -100, 0, 0, 0, -500, 0], three_mild)
  (lesser, worse) = ("left 1-1: 2 bags, 6400", "left 5-5: 2 bags, 10000")
  mild = "right 1-1: 1 bags, 5184"
  expect chosen(plan(road, 0, 80)) == []
  expect chosen(plan(road, 1, 80)) == [mild]
  expect chosen(plan(road, 2, 80)) == [worse]
  expect chosen(plan(road, 3, 80)) == [worse, mild]
  expect chosen(plan(road, 5, 80)) == [lesser, worse, mild]
  expect chosen(plan(road, 10, 80)) == [worse, "left 9-9: 7 bags, 250000", mild]
  expect plan(road, 11, 80).left.all(height => height == 0)
}
