import ./survey { Mark }
import ./tests/helpers { gaps_of }

const two_holes: [i32] = [0, -20, 0, 0, -30, 0]

fn holed_road(marks: [Mark]) -> Survey {
  Survey { spacing_mm: 100, left: two_holes, right: two_holes, marks }
}

test "each track has its own gaps" {
  road = Survey { spacing_mm: 100, left: [5, 0, 5], right: [0, 3, 20], marks: [] }
  expect gaps_of(road, :left, 200) == [0, 5, 0]
  expect gaps_of(road, :right, 200) == [0, 7, 0]
}

test "a straightedge doesn't reach a station that's just beyond its end" {
  road = Survey { spacing_mm: 100, left: [0, -8, -8, 0], right: [0; 4], marks: [] }
  expect gaps_of(road, :left, 299) == [0, 4, 4, 0]
  expect gaps_of(road, :left, 300) == [0, 8, 8, 0]
}

test "a mark hides the gaps in its own tracks" {
  marks = [Mark { first: 4, last: 4, only_in: :right }, Mark { first: 1, last: 1 }]
  expect gaps_of(holed_road(marks), :left, 500) == [0, 0, 0, 0, 30, 0]
  expect gaps_of(holed_road(marks), :right, 500) == [0, 0, 0, 0, 0, 0]
}

test "a mark that isn't on the road is refused" {
  (first, last) = each((-1, 0), (3, 2), (5, 6), (0, Int.max_value()))
  marks = [Mark { first: 0, last: 5 }, Mark { first, last }]
  expect gaps_of(holed_road(marks), :left, 500) fails :bad_mark(1)
}

test "a survey that can't be measured is refused" {
  road = holed_road([])
  expect gaps_of(Survey { ..road, right: [0] }, :left, 500) fails :uneven_tracks
  expect gaps_of(Survey { ..road, spacing_mm: each(0, -100) }, :left, 500) fails :bad_spacing
  expect gaps_of(road, :left, each(199, 0, -500)) fails :straightedge_too_short

  var short = List.filled(5, u32(0))
  expect write_gaps(road, :left, 500, edit short) fails :wrong_buffer_size
}

const usual_rules = Rules {
  straightedge_mm: 2000,
  tolerance_mm: 2,
  min_depth_mm: 10,
  merge_within_mm: 500,
  patch_width_mm: 400,
}

// A millimeter at one station takes 100 ml. The left track has two holes that share a patch and a
// drain, and the right one has a deep hole and a shallow sag.
const worn_left: [i32] = [0, -30, 0, -20, 0, 0, 0, -60, 0, 0, 0, 0]
const worn_right: [i32] = [0, 0, -50, 0, 0, 0, -10, -10, -10, 0, -9, 0]
const drain = [Mark { first: 7, last: 7, only_in: :left }]

fn plan_with(bags: i32) -> Plan {
  road = Survey { spacing_mm: 250, left: worn_left, right: worn_right, marks: drain }
  plan(road, usual_rules, Load { bags, bag_ml: 2000 })
}

test "a plan lists every patch, and fills the most useful that fit" {
  made = plan_with(5)
  listed = made.patches.map(patch => "{patch.side} {patch.first}-{patch.last}: {patch.bags} bags")
  expect listed == ["left 1-3: 3 bags", "right 2-2: 3 bags", "right 6-8: 2 bags"]
  expect made.patches.map(patch => patch.is_chosen) == [false, true, true]
  expect made.bags_used == 5
  expect made.left == worn_left
  expect made.right == [0, 0, 0, 0, 0, 0, 0, 0, 0, 0, -9, 0]
}

test "one more bag changes the choice" {
  expect plan_with(6).patches.map(patch => patch.is_chosen) == [true, true, false]
}

test "with no bags nothing is filled, and with plenty the drain still isn't" {
  expect plan_with(0).left == worn_left and plan_with(0).right == worn_right

  plenty = plan_with(i32.max_value())
  expect plenty.bags_used == 8 and plenty.left == [0, 0, 0, 0, 0, 0, 0, -60, 0, 0, 0, 0]
}

test "whatever height a marked station is given, the plan is the same" {
  var left = copy worn_left
  left[7] = each(i32.min_value(), 0, 500, i32.max_value())
  road = Survey { spacing_mm: 250, left, right: worn_right, marks: drain }
  made = plan(road, usual_rules, Load { bags: 6, bag_ml: 2000 })
  expect made.patches == plan_with(6).patches and made.left[7] == left[7]
}

test "a road with no stations needs nothing" {
  road = Survey { spacing_mm: 250, left: [], right: [], marks: [] }
  made = plan(road, usual_rules, Load { bags: 5, bag_ml: 2000 })
  expect made == Plan { patches: [], bags_used: 0, left: [], right: [] }
}

test "a plan is refused for a bad survey, bad rules or a bad load" {
  (road, load) = (holed_road([]), Load { bags: 5, bag_ml: 2000 })
  expect plan(Survey { ..road, left: [] }, usual_rules, load) fails :uneven_tracks
  expect plan(road, Rules { ..usual_rules, min_depth_mm: 2 }, load) fails :bad_depths
  expect plan(
    road,
    Rules { ..usual_rules, straightedge_mm: 199 },
    load,
  ) fails :straightedge_too_short
  expect plan(road, usual_rules, Load { ..load, bags: -1 }) fails :bad_load
}

test "patches whose usefulness can't be added up are refused" {
  abyss = List.filled_by(5, at => if at % 2 == 0 { i32.max_value() } else { -500_000_000 })
  road = Survey { spacing_mm: 1, left: abyss, right: abyss, marks: [] }
  rules = Rules { ..usual_rules, merge_within_mm: 0 }
  expect plan(road, rules, Load { bags: 1, bag_ml: i32.max_value() }).bags_used == 1
  expect plan(road, rules, Load { bags: 2, bag_ml: i32.max_value() }) fails :too_large
}

test "a constant slope that's rounded to millimeters has no dips" (start: i16, rise: i16) {
  heights = List.filled_by(
    40,
    at => i32(
      (F64(start) / 7.0 + F64(rise) / 97.0 * F64(at)).round().to_int() else panic("it's finite")
    ),
  )
  road = Survey { spacing_mm: 100, left: heights, right: heights.reversed(), marks: [] }
  expect gaps_of(road, :left, 3000).all(gap => gap == 0)

  strictest = Rules { ..usual_rules, tolerance_mm: 0, min_depth_mm: 1 }
  expect plan(road, strictest, Load { bags: 99, bag_ml: 2000 }).patches.is_empty()
}

test "a slope that C rounds can show a gap of 1 mm, which a least depth of 2 mm ignores" {
  // These are lrint(0.5 + at), which takes halves to even, and (int32_t)(1.2 * at - 2.0).
  road = Survey { spacing_mm: 100, left: [0, 2, 2, 4, 4, 6], right: [-2, 0, 0, 1, 2, 4], marks: [] }
  expect gaps_of(road, :left, 3000) == [0, 0, 1, 0, 1, 0]
  expect gaps_of(road, :right, 3000) == [0, 0, 1, 1, 1, 0]

  rules = Rules { ..usual_rules, tolerance_mm: 0, min_depth_mm: 2 }
  expect plan(road, rules, Load { bags: 99, bag_ml: 2000 }).patches.is_empty()
}

test "an even road has no dips beside its speed bump or its drain, unless they aren't marked" {
  heights: [i32] = [0, 7, 14, 101, 108, 35, 42, 49, -4, 63, 70]
  marks = [Mark { first: 8, last: 8 }, Mark { first: 3, last: 4 }]
  road = Survey { spacing_mm: 250, left: heights, right: heights, marks }
  load = Load { bags: 99, bag_ml: 2000 }
  made = plan(road, usual_rules, load)
  expect made == Plan { patches: [], bags_used: 0, left: heights, right: heights }
  expect plan(Survey { ..road, marks: [marks[each(0, 1)]] }, usual_rules, load).bags_used > 0
}

// The next two show limits that README.md gives.
test "a hole is missed if a mark that isn't passable is inside it, or right beside it" {
  (heights, mark) = each(
    ([i32(0), 0, -60, -60, -60, 0, 0], Mark { first: 3, last: 3 }),
    ([i32(0), 0, 0, -80, 90, 90, 0], Mark { first: 4, last: 5 }),
  )

  road = Survey { spacing_mm: 250, left: heights, right: heights, marks: [mark] }
  expect plan(road, usual_rules, Load { bags: 99, bag_ml: 2000 }).patches.is_empty()
}

test "a row of holes is all left if it merges into a patch that's more than the load" {
  heights = List.filled_by(41, at => if at % 2 == 1 { i32(-40) } else { 0 })
  road = Survey { spacing_mm: 250, left: heights, right: heights, marks: [] }
  load = Load { bags: 39, bag_ml: 2000 }
  merged = plan(road, usual_rules, load)
  expect merged.patches.map(patch => patch.bags) == [40, 40] and merged.bags_used == 0
  expect plan(road, Rules { ..usual_rules, merge_within_mm: 0 }, load).bags_used == 38
}
