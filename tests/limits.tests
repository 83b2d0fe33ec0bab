// Plans that keep the rules, but may surprise. Each is the same with splits on or off.

import ../dips { Plan }
import ../patches { Load, Rules }
import ../survey { Mark }
import ./helpers { gaps_of, listed, load_of, road_of, usual_rules }

// Plans a road whose right track is flat, and expects that allowing splits changes nothing.
fn plan_either_way(left: [i32], rules: Rules, load: Load, marks: [Mark] = []) -> Plan {
  right = List.filled(left.size, i32(0))
  road = road_of(left, right, marks)
  made = dips.plan(road, rules, load)
  expect dips.plan(road, Rules { ..rules, may_split: true }, load) == made
  made
}

test "a passable mark between two levels of road makes the low side read as a dip" {
  left: [i32] = [0, 0, 0, 0, 60, 60, 60]
  passable = [Mark { first: 3, last: 3, is_passable: true }]
  expect gaps_of(road_of(left, [0; 7], passable), :left) == [0, 15, 30, 0, 0, 0, 0]
  expect listed(plan_either_way(left, usual_rules, load_of(6), passable))
    == ["left 1-2: 30 mm, 6750 ml, 1 bags, 1125, fill"]

  blocking = [Mark { first: 3, last: 3 }]
  expect gaps_of(road_of(left, [0; 7], blocking), :left) == [0, 0, 0, 0, 0, 0, 0]
  expect plan_either_way(left, usual_rules, load_of(6), blocking).patches.is_empty()
}

test "a pothole in a smooth hollow is left as one long dip, unless the tolerance parts them" {
  var left = List.filled_by(121, at => i32((at - 60) * (at - 60) / 8))
  left[60] = -100
  rules = Rules { ..usual_rules, danger_depth_mm: 90 }
  [long] = plan_either_way(left, rules, load_of(6)).patches else panic("there's one patch")
  expect (long.side, long.first, long.last) == (:left, 4, 116)
  expect long.depth_mm == 104 and long.bags == 8 and not long.is_chosen

  expect listed(plan_either_way(left, Rules { ..rules, tolerance_mm: 5 }, load_of(6)))
    == ["left 60-60: 104 mm, 15600 ml, 2 bags, 10816, fill"]
}

test "a hole that's longer than the straightedge reads shallow, and its middle isn't raised" {
  var left = List.filled(26, i32(0))
  left[1..25].fill(-100)
  made = plan_either_way(left, usual_rules, load_of(60))
  expect listed(made) == ["left 1-24: 91 mm, 163800 ml, 15 bags, 69460, fill"]
  expect made.left[1] == -9 and made.left[12..14] == [-100, -100]
}

test "loose material is rounded up to whole bags too, and a patch that's one short is left" {
  rules = Rules { ..usual_rules, patch_width_mm: 457 }
  patch = "left 1-1: 30 mm, 3428 ml, 35 bags, 900"
  enough = plan_either_way([0, -30, 0], rules, Load { bags: 35, bag_ml: 100 })
  expect listed(enough) == ["{patch}, fill"] and enough.bags_used == 35

  short = plan_either_way([0, -30, 0], rules, Load { bags: 34, bag_ml: 100 })
  expect listed(short) == ["{patch}, leave"] and short.bags_used == 0
}

test "a sharp hollow is a patch again once it's filled, unless the least depth is above its gaps" {
  left = List.filled_by(121, at => i32((at - 60) * (at - 60) / 2))
  made = plan_either_way(left, usual_rules, load_of(60))
  next_year = plan_either_way(made.left, usual_rules, load_of(60))
  expect made.patches.map(patch => patch.depth_mm) == [18] and made.bags_used == 29
  expect next_year.patches.map(patch => patch.depth_mm) == [18] and next_year.bags_used == 27

  coarser = Rules { ..usual_rules, min_depth_mm: 19 }
  expect plan_either_way(left, coarser, load_of(60)).patches.is_empty()
}

test "an unmarked stone makes the level road beside it count as dangerous" {
  var left = List.filled(25, i32(0))
  left[12] = 100
  rules = Rules { ..usual_rules, danger_depth_mm: 90 }
  [patch] = plan_either_way(left, rules, load_of(15)).patches else panic("there's one patch")
  expect patch.is_dangerous(rules.danger_depth_mm) and patch.is_chosen and patch.bags == 15

  marks = [Mark { first: 12, last: 12, is_passable: each(false, true) }]
  expect plan_either_way(left, rules, load_of(15), marks).patches.is_empty()
}
