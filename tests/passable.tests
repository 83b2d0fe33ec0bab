// Holes beside a speed bump, which the straightedge finds if the bump's mark is passable.

import ../dips { Plan }
import ../patches { Patch, Rules }
import ../survey { Mark, Side, Survey }
import ./helpers { gaps_of, load_of, road_of, usual_rules }

const load = load_of(6)
const flat: [i32] = [0, 0, 0, 0, 0, 0, 0]
const hole_and_bump: [i32] = [0, 0, 0, -80, 90, 90, 0]
const bump = Mark { first: 4, last: 5, is_passable: true }

const patch_beside_bump = Patch {
  side: :left,
  first: 3,
  last: 3,
  depth_mm: 80,
  volume_ml: 12_000,
  bags: 2,
  usefulness: 6400,
  is_chosen: true,
}

// A road whose right track is flat.
fn road_with(left: [i32], marks: [Mark]) -> Survey { road_of(left, flat[..left.size], marks) }

fn shows_nothing(road: Survey, straightedge_mm: i32 = 3000) -> Bool {
  Side.all.all(side => gaps_of(road, side, straightedge_mm).all(gap => gap == 0))
    and dips.plan(road, Rules { ..usual_rules, straightedge_mm }, load).patches.is_empty()
}

test "a hole is found across one passable mark, or two that touch" {
  halves = [Mark { ..bump, last: 4 }, Mark { ..bump, first: 5 }]
  marks: List<Mark> = if each(false, true) { halves } else { [bump] }
  road = road_with(hole_and_bump, marks)
  expect gaps_of(road, :left) == [0, 0, 0, 80, 0, 0, 0]
  expect dips.plan(road, usual_rules, load) == Plan {
    patches: [patch_beside_bump],
    bags_used: 2,
    left: [0, 0, 0, 0, 90, 90, 0],
    right: flat,
  }
}

test "a hole is found between two passable marks" {
  marks = [Mark { ..bump, first: 1, last: 2 }, bump]
  road = road_with([0, 90, 90, -80, 90, 90, 0], marks)
  expect dips.plan(road, usual_rules, load).patches == [patch_beside_bump]
}

test "a mark isn't passable unless it says so" {
  expect shows_nothing(road_with(hole_and_bump, [Mark { first: 4, last: 5 }]))
}

test "a longer hole is measured in full only if the mark is passable" {
  left: [i32] = [0, 0, -80, -80, 90, 90, 0]
  whole = Patch { ..patch_beside_bump, first: 2, volume_ml: 24_000, bags: 3, usefulness: 12_800 }
  expect dips.plan(road_with(left, [bump]), usual_rules, load).patches == [whole]

  part = Patch { ..whole, last: 2, depth_mm: 40, volume_ml: 6000, bags: 1, usefulness: 1600 }
  marks = [Mark { ..bump, is_passable: false }]
  expect dips.plan(road_with(left, marks), usual_rules, load).patches == [part]
}

test "holes on the two sides of a passable mark are separate patches" {
  marks = [Mark { ..bump, first: 3, last: 3 }]
  road = road_with([0, 0, -40, 90, -60, 0, 0], marks)
  expect gaps_of(road, :left) == [0, 0, 40, 0, 60, 0, 0]

  made = dips.plan(road, usual_rules, load_of(1))
  listed =
    made.patches.map(patch => "{patch.first}-{patch.last}: {patch.volume_ml} ml, {patch.bags}")
  expect listed == ["2-2: 6000 ml, 1", "4-4: 9000 ml, 1"]
  expect made.patches.map(patch => patch.is_chosen) == [false, true]
  expect made.left == [0, 0, -40, 90, 0, 0, 0]
}

test "a passable mark counts toward the straightedge's length" {
  marks = [bump]
  road = road_with(hole_and_bump, marks)
  just_enough = Rules { ..usual_rules, straightedge_mm: 1000 }
  expect dips.plan(road, just_enough, load).patches == [patch_beside_bump]
  expect shows_nothing(road, 999)
}

test "a passable mark at either end of the road hides the hole beside it" {
  expect shows_nothing(road_with(hole_and_bump[..6], [bump]))
  expect shows_nothing(road_with([90, 90, -80, 0, 0, 0], [Mark { ..bump, first: 0, last: 1 }]))
}

test "where marks overlap in a track, all of them have to be passable" {
  drain = Mark { first: 5, last: 5, only_in: :right }
  marks = each([bump, drain], [drain, bump])
  road = road_of(hole_and_bump, hole_and_bump, marks)
  expect dips.plan(road, usual_rules, load).patches == [patch_beside_bump]
  expect gaps_of(road, :right) == [0, 0, 0, 0, 0, 0, 0]
}

test "on a slope, the hole is filled to the slope and a passable mark's heights are ignored" {
  left: [i32] = [0, 10, 20, -50, 130, 140, 60, 70]
  right: [i32] = [0, 10, 20, 30, 130, -140, 60, 70]
  marks = [bump]
  road = road_of(left, right, marks)
  expect gaps_of(road, :left) == [0, 0, 0, 80, 0, 0, 0, 0]
  expect gaps_of(road, :right) == [0, 0, 0, 0, 0, 0, 0, 0]

  made = dips.plan(road, usual_rules, load)
  expect made.left == [0, 10, 20, 30, 130, 140, 60, 70] and made.right == right
}

test "a passable mark is never rested on or raised, however high or low it is" {
  height = each(i32.min_value(), -80, i32.max_value())
  made = dips.plan(road_with([0, 0, 0, -80, height, height, 0], [bump]), usual_rules, load)
  expect made.patches == [patch_beside_bump] and made.left == [0, 0, 0, 0, height, height, 0]
}

test "a passable mark that's backward or off the road is refused" {
  (first, last) = each((-1, 0), (5, 4), (6, 7))
  marks = [bump, Mark { ..bump, first, last }]
  expect dips.plan(road_with(hole_and_bump, marks), usual_rules, load) fails :bad_mark(1)
}
