// Random requests for a plan, on roads that are short enough for the slow model.

import random
import ../dips { Plan }
import ../patches { Load, Rules }
import ../survey { Mark, Side, Survey }

// A survey only borrows its heights and marks, so this owns them.
pub data Request { left: List<i32>, right: List<i32>, marks: List<Mark>, rules: Rules, load: Load }

pub fn Request.road(self) -> Survey {
  Survey { spacing_mm: 125, left: @left, right: @right, marks: @marks }
}

pub fn Request.plan(self) -> Plan { @plan_under(@rules) }

pub fn Request.plan_under(self, rules: Rules) -> Plan { dips.plan(@road(), rules, @load) }

// A test that calls this runs with each kind of request.
pub fn any_request(seed: u64) -> Request {
  if each(false, true) {
    request_with_danger_depth(seed)
  } else {
    request_without_danger_depth(seed)
  }
}

fn request_without_danger_depth(seed: u64) -> Request {
  if each(false, true) { request_to_split(seed) } else { request_on_rough_road(seed) }
}

// These are the longest roads, with the most marks. Patches aren't split.
fn request_on_rough_road(seed: u64) -> Request {
  var rng = random.new(seed)
  size = 3 + rng.below(28)
  (left, right) = (rough_track(edit rng, size), rough_track(edit rng, size))
  marks = random_marks(edit rng, size, 6)
  rules = random_rules(edit rng)
  load = Load { bags: i32(rng.below(15)), bag_ml: i32(500 + rng.below(2000)) }
  Request { left, right, marks, rules, load }
}

pub fn request_to_split(seed: u64) -> Request {
  var rng = random.new(seed)
  size = 3 + rng.below(14)
  (left, right) = (pitted_track(edit rng, size), pitted_track(edit rng, size))
  marks = random_marks(edit rng, size, 2)
  rules = Rules { ..random_rules(edit rng), patch_width_mm: 400, may_split: true }
  Request { left, right, marks, rules, load: short_load(edit rng) }
}

// A test that calls this runs on two kinds of road, with splits on and off.
pub fn request_with_danger_depth(seed: u64) -> Request {
  var rng = random.new(seed)
  size = 3 + rng.below(10)
  (left, right) = if each(false, true) {
    (cratered_track(edit rng, size), cratered_track(edit rng, size))
  } else {
    (pitted_track(edit rng, size), pitted_track(edit rng, size))
  }

  marks = random_marks(edit rng, size, 2)
  heedless = Rules { ..random_rules(edit rng), patch_width_mm: 400, may_split: each(false, true) }
  rules = Rules { ..heedless, danger_depth_mm: i32(20 * (1 + rng.below(3)) + rng.below(2)) }
  Request { left, right, marks, rules, load: short_load(edit rng) }
}

fn short_load(edit rng: random.Rng) -> Load {
  Load { bags: i32(rng.below(9)), bag_ml: i32(500 * (1 + rng.below(10))) }
}

fn random_rules(edit rng: random.Rng) -> Rules {
  Rules {
    straightedge_mm: i32(250 + rng.below(900)),
    tolerance_mm: i32(rng.below(5)),
    min_depth_mm: i32(5 + rng.below(15)),
    merge_within_mm: i32(25 * rng.below(25)),
    patch_width_mm: i32(200 + rng.below(300)),
  }
}

fn random_marks(edit rng: random.Rng, size: Size, most: Size) -> List<Mark> {
  var marks = List<Mark>()
  for _ in 0..rng.below(most + 1) {
    first = rng.below(size - 2)
    only_in: Side? = Side.all.get(rng.below(3))
    marks.push(Mark { first, last: first + rng.below(3), only_in, is_passable: rng.below(2) == 0 })
  }

  marks
}

// A rough slope with holes in it.
fn rough_track(edit rng: random.Rng, size: Size) -> List<i32> {
  slope = rng.below(21) - 10
  var heights = List<i32>()
  for at in 0..size {
    hole = if rng.below(4) == 0 { rng.below(40) } else { 0 }
    heights.push(i32(slope * at + rng.below(4) - hole))
  }

  heights
}

// Rows of holes. They come in a few depths, so that there are many ties.
fn pitted_track(edit rng: random.Rng, size: Size) -> List<i32> {
  depths: [i32] = [0, 2, 6, 20, 20, 20, 40, 40, 60]
  var heights = List.filled(size, i32(0))
  for at in 1..size - 1 {
    heights[at] = -depths[rng.below(if at % 2 == 1 or rng.below(6) == 0 { depths.size } else { 2 })]
  }

  heights
}

// Holes of several lengths, so that a long one can be more useful than a deeper one.
fn cratered_track(edit rng: random.Rng, size: Size) -> List<i32> {
  depths: [i32] = [20, 40, 40, 45, 45, 60]
  var heights = List.filled(size, i32(0)), first = 1
  while first < size - 1 {
    end = min(first + 1 + rng.below(3), size - 1)
    heights[first..end].fill(-depths[rng.below(depths.size)])
    first = end + 1 + rng.below(2)
  }

  heights
}
