// Compares whole plans with a slow model that's written from README.md's words, station by station.

import random
import ../dips
import ../patches { Load, Patch, Rules }
import ../survey { Mark, Side, Survey }

fn is_clear(road: Survey, side: Side, first: Int, last: Int) -> Bool {
  road.marks.all(mark => mark.last < first or mark.first > last or (mark.only_in else side) != side)
}

// Whether the straightedge may rest on `a` and `b`, and pass over all that's between them.
fn can_rest(road: Survey, side: Side, a: Int, b: Int) -> Bool {
  in_the_way = road.marks.filter(mark => not mark.is_passable)
  is_clear(road, side, a, a)
    and is_clear(road, side, b, b)
    and is_clear(Survey { ..road, marks: in_the_way }, side, a, b)
}

fn model_gap(road: Survey, side: Side, rules: Rules, at: Int) -> Int {
  if not is_clear(road, side, at, at) { return 0 }

  heights = if side is :left { road.left } else { road.right }
  var gap = 0
  for a in 0..at {
    for b in at + 1..heights.size {
      if (b - a) * road.spacing_mm > rules.straightedge_mm or not can_rest(road, side, a, b) {
        continue
      }

      while (heights[at] + gap + 1) * (b - a) <= heights[a] * (b - at) + heights[b] * (at - a) {
        gap += 1
      }
    }
  }

  gap
}

// Whether a deep gap can be reached from `at` without crossing the road's own texture.
fn is_in_dip(gaps: [Int], rules: Rules, at: Int) -> Bool {
  for deep, gap in gaps {
    way = gaps[min(at, deep)..max(at, deep) + 1]
    if gap >= rules.min_depth_mm and way.all(step => step > rules.tolerance_mm) { return true }
  }

  false
}

fn model_patches(road: Survey, side: Side, rules: Rules, load: Load) -> List<Patch> {
  gaps = List.filled_by(road.left.size, at => model_gap(road, side, rules, at))
  var groups = List<List<Size>>()
  for at in 0..gaps.size {
    if not is_in_dip(gaps, rules, at) { continue }
    before = groups.last()?.last()
    if before is some(near)
        and (near + 1 == at or (at - near) * road.spacing_mm <= rules.merge_within_mm)
        and is_clear(road, side, near, at) {
      groups[groups.size - 1].push(at)
    } else {
      groups.push([at])
    }
  }

  groups.map(group => {
    (first, last) = (group[0], group[group.size - 1])
    under = gaps[first..last + 1]
    cubic_mm = under.sum(gap => gap * road.spacing_mm * rules.patch_width_mm)
    var bags = 0
    while bags * load.bag_ml * 1000 < cubic_mm { bags += 1 }
    Patch {
      side,
      first,
      last,
      bags,
      depth_mm: u32(under.max() else panic("a patch has a station")),
      volume_ml: (cubic_mm + 999) / 1000,
      usefulness: under.sum(gap => gap * gap),
    }
  })
}

fn most_usefulness(patches: [Patch], bags: Int) -> Int {
  patch = patches.first() else return 0
  without = most_usefulness(patches[1..], bags)
  if patch.bags > bags { return without }
  max(without, patch.usefulness + most_usefulness(patches[1..], bags - patch.bags))
}

// A rough slope with holes in it.
fn random_track(edit rng: random.Rng, size: Size) -> List<i32> {
  slope = rng.below(21) - 10
  var heights = List<i32>()
  for at in 0..size {
    hole = if rng.below(4) == 0 { rng.below(40) } else { 0 }
    heights.push(i32(slope * at + rng.below(4) - hole))
  }

  heights
}

test "a plan agrees with the model" (seed: u64) {
  var rng = random.new(seed)
  size = 3 + rng.below(28)
  (left, right) = (random_track(edit rng, size), random_track(edit rng, size))
  var marks = List<Mark>()
  for _ in 0..rng.below(7) {
    first = rng.below(size - 2)
    only_in: Side? = Side.all.get(rng.below(3))
    marks.push(Mark { first, last: first + rng.below(3), only_in, is_passable: rng.below(2) == 0 })
  }

  road = Survey { spacing_mm: 125, left, right, marks }
  rules = Rules {
    straightedge_mm: i32(250 + rng.below(900)),
    tolerance_mm: i32(rng.below(5)),
    min_depth_mm: i32(5 + rng.below(15)),
    merge_within_mm: i32(25 * rng.below(25)),
    patch_width_mm: i32(200 + rng.below(300)),
  }

  load = Load { bags: i32(rng.below(15)), bag_ml: i32(500 + rng.below(2000)) }

  for side in Side.all {
    var gaps = List.filled(size, u32(99))
    dips.write_gaps(road, side, rules.straightedge_mm, edit gaps)
    expect gaps == List.filled_by(size, at => u32(model_gap(road, side, rules, at)))
  }

  made = dips.plan(road, rules, load)
  expected = model_patches(road, :left, rules, load) + model_patches(road, :right, rules, load)
  expect made.patches.map(patch => Patch { ..patch, is_chosen: false }) == expected

  chosen = made.patches.filter(patch => patch.is_chosen)
  expect chosen.sum(patch => Int(patch.usefulness)) == most_usefulness(expected, load.bags)
  expect chosen.sum(patch => Int(patch.bags)) == made.bags_used and made.bags_used <= load.bags

  var filled = [copy left, copy right]
  for patch in chosen {
    for at in patch.first..=patch.last {
      filled[Int(patch.side)][at] += i32(model_gap(road, patch.side, rules, at))
    }
  }

  expect [made.left, made.right] == filled
}
