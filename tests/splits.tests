// Rows of holes that the load can't fill whole, of which a plan fills the worst if it may split
// them.

import ../dips { Plan }
import ../patches { Load, Rules }
import ../survey { Mark, Survey }
import ./helpers { describe, listed, load_of, road_of, usual_rules }

const with_splits = Rules { ..usual_rules, may_split: true }

// Plans a road whose right track is flat.
fn plan_left(left: [i32], bags: i32, rules: Rules = with_splits) -> Plan {
  dips.plan(road_of(left, List.filled(left.size, i32(0))), rules, load_of(bags))
}

const deep_in_the_middle: [i32] = [0, -30, 0, -120, 0, -30, 0]

test "the worst hole in a row is filled, and the rest are listed for next year" {
  made = plan_left(deep_in_the_middle, 2)
  expect listed(made) == [
    "left 1-1: 30 mm, 4500 ml, 1 bags, 900, leave split",
    "left 3-3: 120 mm, 18000 ml, 2 bags, 14400, fill split",
    "left 5-5: 30 mm, 4500 ml, 1 bags, 900, leave split",
  ]
  expect made.left == [0, -30, 0, 0, 0, -30, 0] and made.bags_used == 2
}

test "a patch that's all filled or all left isn't split" {
  row = "left 1-5: 120 mm, 27000 ml, 3 bags, 16200"
  expect listed(plan_left(deep_in_the_middle, 3)) == ["{row}, fill"]
  expect listed(plan_left(deep_in_the_middle, 0)) == ["{row}, leave"]
  expect listed(plan_left(deep_in_the_middle, 2, usual_rules)) == ["{row}, leave"]
}

test "a piece takes in the road between its dips, and not the road beside it" {
  made = plan_left([0, -20, -2, -30, -2, -40, -2, -20, 0], 1)
  expect listed(made) == [
    "left 1-1: 20 mm, 3000 ml, 1 bags, 400, leave split",
    "left 3-5: 40 mm, 10800 ml, 1 bags, 2504, fill split",
    "left 7-7: 20 mm, 3000 ml, 1 bags, 400, leave split",
  ]
  expect made.left == [0, -20, -2, 0, 0, 0, -2, -20, 0]
}

test "several pieces of one patch can be chosen" {
  expect listed(plan_left([0, -70, 0, -20, 0, -70, 0], 2)) == [
    "left 1-1: 70 mm, 10500 ml, 1 bags, 4900, fill split",
    "left 3-3: 20 mm, 3000 ml, 1 bags, 400, leave split",
    "left 5-5: 70 mm, 10500 ml, 1 bags, 4900, fill split",
  ]
}

test "a patch isn't split for nothing, whether or not another is left" {
  both = "left 1-3: 70 mm, 21000 ml, 2 bags, 9800, fill"
  expect listed(plan_left([0, -70, 0, -70, 0], 2)) == [both]
  expect listed(plan_left([0, -70, 0, -70, 0, 0, 0, -20, 0], 2))
    == [both, "left 7-7: 20 mm, 3000 ml, 1 bags, 400, leave"]
}

test "one dip is never split" {
  made = plan_left([0, -10, -120, -30, 0], 2)
  expect listed(made) == ["left 1-3: 120 mm, 24000 ml, 3 bags, 15400, leave"]
  expect made.bags_used == 0
}

test "the dips that are left side by side are listed as one piece" {
  expect listed(plan_left([0, -20, 0, -20, 0, -20, 0, -70, 0], 1)) == [
    "left 1-5: 20 mm, 9000 ml, 1 bags, 1200, leave split",
    "left 7-7: 70 mm, 10500 ml, 1 bags, 4900, fill split",
  ]
}

test "pieces in both tracks compete for the load, and none crosses a mark" {
  marks = [Mark { first: 2, last: 2, only_in: :left, is_passable: true }]
  left: [i32] = [0, -30, 90, -40, 0, -60, 0]
  right: [i32] = [0, -50, 0, -20, 0, -20, 0]
  made = dips.plan(road_of(left, right, marks), with_splits, load_of(2))
  expect listed(made) == [
    "left 1-1: 30 mm, 4500 ml, 1 bags, 900, leave",
    "left 3-3: 40 mm, 6000 ml, 1 bags, 1600, leave split",
    "left 5-5: 60 mm, 9000 ml, 1 bags, 3600, fill split",
    "right 1-3: 50 mm, 10500 ml, 1 bags, 2900, fill split",
    "right 5-5: 20 mm, 3000 ml, 1 bags, 400, leave split",
  ]
  expect made.left == [0, -30, 90, -40, 0, 0, 0] and made.right == [0, 0, 0, 0, 0, -20, 0]
}

test "a kilometer of washboard gets one piece, over its deep hole" {
  left = List.filled_by(4001, at => if at % 2 == 1 { i32(-30) } else { 0 })
  var right = copy left
  right[2001] = -120
  road = road_of(left, right)

  made = dips.plan(road, with_splits, load_of(60))
  [piece] = made.patches.filter(patch => patch.is_chosen) else panic("one piece is chosen")
  expect piece.first <= 2001 <= piece.last
  expect describe(piece)
    == "right {piece.first}-{piece.first + 284}: 120 mm, 657000 ml, 60 bags, 142200, fill split"
  expect describe(made.patches[0]) == "left 1-3999: 30 mm, 9000000 ml, 819 bags, 1800000, leave"
  expect dips.plan(road, usual_rules, load_of(60)).bags_used == 0
}

test "splits don't change which requests are too large" {
  // Each hole takes a bag. A track's usefulness fits in an Int, and that of the two deepest
  // doesn't.
  abyss: [i32] = [2_000_000_000, -200_000_000, 2_000_000_000, 100_000_000, 2_000_000_000]
  road = Survey { spacing_mm: 1, left: abyss, right: abyss, marks: [] }
  load = Load { bags: 2, bag_ml: 1_320_000_000 }
  expect dips.plan(road, usual_rules, load).bags_used == 2
  expect dips.plan(road, with_splits, load).patches.map(patch => patch.is_chosen)
    == [true, false, true, false]

  apart = Rules { ..usual_rules, merge_within_mm: 0, may_split: each(false, true) }
  expect dips.plan(road, apart, load) fails :too_large
}
