// Holes that are deep enough to be dangerous, which a plan fills before any other.

import ../dips { Plan }
import ../patches { Rules }
import ../survey { Mark, Survey }
import ./helpers { listed, load_of, road_of, usual_rules }

fn plan(road: Survey, bags: i32, danger_depth_mm: i32, may_split: Bool = false) -> Plan {
  dips.plan(road, Rules { ..usual_rules, danger_depth_mm, may_split }, load_of(bags))
}

fn chosen(made: Plan) -> List<Text> {
  made.patches.filter(patch => patch.is_chosen).map(patch => {
    "{patch.side} {patch.first}-{patch.last}: {patch.bags} bags, {patch.usefulness}"
  })
}

const one_deep: [i32] = [0, -100, 0, 0, 0, 0, -72, 0]
const one_mild: [i32] = [0, -72, 0, 0, 0, 0, 0, 0]

test "a danger depth is zero, or at least the least depth" {
  road = road_of(one_deep, one_mild)
  expect plan(road, 4, each(i32.min_value(), -1, 1, 14)) fails :bad_danger_depth
  expect chosen(plan(road, 4, each(0, 15, i32.max_value())))
    == ["left 1-1: 2 bags, 10000", "left 6-6: 1 bags, 5184", "right 1-1: 1 bags, 5184"]
}

test "a dangerous hole is filled, though two milder ones would be more useful" {
  road = road_of(one_deep, one_mild)
  made = plan(road, 2, 100)
  expect chosen(made) == ["left 1-1: 2 bags, 10000"]
  expect made.left == [0, 0, 0, 0, 0, 0, -72, 0] and made.right == one_mild

  expect chosen(plan(road, 2, each(101, 0)))
    == ["left 6-6: 1 bags, 5184", "right 1-1: 1 bags, 5184"]
  expect chosen(plan(road, 3, 100)) == ["left 1-1: 2 bags, 10000", "left 6-6: 1 bags, 5184"]
}

const deep_in_a_row: [i32] = [0, -90, 0, -30, 0, -30, 0, 0, 0, 0, 0]
const three_mild: [i32] = [0, -72, 0, 0, 0, -72, 0, 0, 0, -72, 0]

test "with splits off, a dangerous dip's whole patch is chosen" {
  road = road_of(deep_in_a_row, three_mild)
  made = plan(road, 3, 90)
  expect chosen(made) == ["left 1-5: 3 bags, 9900"] and made.patches[0].volume_ml == 22_500
  expect chosen(plan(road, 3, 0, each(false, true)))
    == ["right 1-1: 1 bags, 5184", "right 5-5: 1 bags, 5184", "right 9-9: 1 bags, 5184"]
}

test "a tie goes to the later patch if it's dangerous" {
  (road, may_split) = (road_of([0, -60, -45, 0], [0, -75, 0, 0]), each(false, true))
  expect chosen(plan(road, 2, 75, may_split)) == ["right 1-1: 2 bags, 5625"]
  expect chosen(plan(road, 2, 0, may_split)) == ["left 1-2: 2 bags, 5625"]
}

test "danger is measured from the straightedge, and not from the heights" {
  right: [i32] = [0, -72, 0, 0, 0, -72, 0]
  made = plan(road_of([0, -50, -200, -150, -200, -250, -300], right), 2, 100)
  expect chosen(made) == ["left 2-2: 2 bags, 10000"]
  expect made.patches[0].depth_mm == 100 and made.left[2] == -100

  expect chosen(plan(road_of([0, -50, -199, -150, -200, -250, -300], right), 2, 100))
    == ["right 1-1: 1 bags, 5184", "right 5-5: 1 bags, 5184"]
}

test "if the load can't fill every dangerous dip, it fills the deepest that fit first" {
  // These take 2, 2 and 7 bags.
  road = road_of([0, -80, 0, 0, 0, -100, 0, 0, 0, -500, 0], three_mild)
  (lesser, worse) = ("left 1-1: 2 bags, 6400", "left 5-5: 2 bags, 10000")
  (mild, may_split) = ("right 1-1: 1 bags, 5184", each(false, true))
  expect chosen(plan(road, 0, 80, may_split)) == []
  expect chosen(plan(road, 1, 80, may_split)) == [mild]
  expect chosen(plan(road, 2, 80, may_split)) == [worse]
  expect chosen(plan(road, 3, 80, may_split)) == [worse, mild]
  expect chosen(plan(road, 5, 80, may_split)) == [lesser, worse, mild]
  expect chosen(plan(road, 10, 80, may_split)) == [worse, "left 9-9: 7 bags, 250000", mild]
  expect plan(road, 11, 80, may_split).left.all(height => height == 0)
}

test "with splits on, any piece that includes a dangerous dip will do" {
  made = plan(road_of(deep_in_a_row, three_mild), 3, 90, may_split: true)
  expect chosen(made) == ["left 1-3: 2 bags, 9000", "right 1-1: 1 bags, 5184"]

  rest = made.patches[1]
  expect (rest.side, rest.first, rest.last) == (:left, 5, 5)
    and rest.is_split
    and not rest.is_chosen
}

test "splits fill a dangerous dip whose patch is more than the load, at a cost in usefulness" {
  road = road_of(deep_in_a_row, three_mild)
  expect chosen(plan(road, 2, 90)) == ["right 1-1: 1 bags, 5184", "right 5-5: 1 bags, 5184"]
  expect chosen(plan(road, 2, 90, may_split: true)) == ["left 1-3: 2 bags, 9000"]
}

test "a dangerous dip is filled beside a kilometer of washboard that's more useful" {
  left = List.filled_by(4001, at => if at % 2 == 1 { i32(-70) } else { 0 })
  var right = List.filled(4001, i32(0))
  right[2000..2005].copy_from([-10, -20, -80, -20, -10])
  road = road_of(left, right)

  made = plan(road, 60, 80, may_split: true)
  first = first_chosen(made)
  expect chosen(made)
    == ["left {first}-{first + 118}: 58 bags, 294000", "right 2000-2004: 2 bags, 7400"]

  heedless = plan(road, 60, 0, may_split: true)
  start = first_chosen(heedless)
  expect chosen(heedless) == ["left {start}-{start + 122}: 60 bags, 303800"]
}

test "a short load goes to the deepest hole, though a shallower dip is more useful" {
  road = road_of([0, -140, 0, 0, 0, 0, 0, -85, 0], [0, -90, -90, -90, 0, 0, 0, 0, 0])
  (deepest, may_split) = ("left 1-1: 2 bags, 19600", each(false, true))
  expect chosen(plan(road, 4, each(0, 90), may_split)) == [deepest, "left 7-7: 2 bags, 7225"]
  expect chosen(plan(road, 6, 90, may_split)) == [deepest, "right 1-3: 4 bags, 24300"]
}

test "a dip that doesn't fit in its turn is passed over, and the turns go on" {
  road = road_of([0, -200, 0, -30, 0, 0, 0, 0, 0], [0, -100, 0, 0, 0, 0, 0, -20, 0])
  expect chosen(plan(road, 3, 90)) == ["right 1-1: 2 bags, 10000", "right 7-7: 1 bags, 400"]
  expect chosen(plan(road, 3, 90, may_split: true)) == ["left 1-1: 3 bags, 40000"]
}

test "a dip is taken if it fits by sharing a bag with one that's been taken" {
  road = road_of([0, -110, 0, -100, 0], [0, -95, -95, 0, 0])
  expect chosen(plan(road, 3, 90, each(false, true))) == ["left 1-3: 3 bags, 22100"]
}

test "the deepest hole in a kilometer of dangerous washboard is filled" {
  var left = List.filled_by(4001, at => if at % 2 == 1 { i32(-100) } else { 0 })
  left[3001] = -130
  made = plan(road_of(left, List.filled(4001, i32(0))), 60, 90, may_split: true)
  expect chosen(made) == ["left 1-83: 58 bags, 420000", "left 3001-3001: 2 bags, 16900"]
}

test "of equally deep dips, the one in the more useful patch goes first, and then the left" {
  (lone, paired): ([i32], [i32]) = ([0, -90, 0, 0, 0], [0, -90, 0, -50, 0])
  may_split = each(false, true)
  made = plan(road_of(lone, paired), 2, 90, may_split)
  expect chosen(made) == ["right 1-3: 2 bags, 10600"]
  expect not made.patches.any(patch => patch.is_split)

  expect chosen(plan(road_of(paired, lone), 2, 90, may_split)) == ["left 1-3: 2 bags, 10600"]
  expect chosen(plan(road_of(lone, lone), 2, 90, may_split)) == ["left 1-1: 2 bags, 8100"]
}

test "a dangerous hole beside a speed bump is only filled if the mark is passable" {
  (left, right): ([i32], [i32]) = ([0, 0, 0, -100, 90, 90, 0], [0, -72, 0, 0, 0, -72, 0])
  both_mild: List<Text> = ["right 1-1: 1 bags, 5184", "right 5-5: 1 bags, 5184"]
  may_split = each(false, true)

  passable = [Mark { first: 4, last: 5, only_in: :left, is_passable: true }]
  road = road_of(left, right, passable)
  expect chosen(plan(road, 2, 100, may_split)) == ["left 3-3: 2 bags, 10000"]
  expect chosen(plan(road, 2, 0, may_split)) == both_mild

  blocking = [Mark { first: 4, last: 5, only_in: :left }]
  made = plan(road_of(left, right, blocking), 2, each(100, 0), may_split)
  expect chosen(made) == both_mild and made.patches.all(patch => patch.side is :right)
}

test "two dangerous dips that would take too many bags apart are filled as one piece" {
  road = road_of([0, -90, 0, -15, 0, -90, 0, -30, 0], [0, -88, -88, -44, 0, 0, 0, 0, 0])
  expect listed(plan(road, 3, 90, may_split: true)) == [
    "left 1-5: 90 mm, 29250 ml, 3 bags, 16425, fill split",
    "left 7-7: 30 mm, 4500 ml, 1 bags, 900, leave split",
    "right 1-3: 88 mm, 33000 ml, 3 bags, 17424, leave",
  ]

  (danger_depth_mm, may_split) = each((i32(90), false), (i32(0), false), (i32(0), true))
  expect listed(plan(road, 3, danger_depth_mm, may_split)) == [
    "left 1-7: 90 mm, 33750 ml, 4 bags, 17325, leave",
    "right 1-3: 88 mm, 33000 ml, 3 bags, 17424, fill",
  ]
}

fn first_chosen(made: Plan) -> Int {
  made.patches.first_where(patch => patch.is_chosen)?.first else panic("a patch is chosen")
}
