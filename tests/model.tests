// Compares whole plans with a slow model that's written from README.md's words, station by station.

import random
import ../dips
import ../patches { Load, Patch, Rules }
import ../survey { Mark, Side, Survey }

fn is_clear(road: Survey, side: Side, first: Int, last: Int) -> Bool {
  road.marks.all(mark => mark.last < first or mark.first > last or (mark.only_in else side) != side)
}

// Whether the straightedge may rest on `a` and `b`, and pass over all that's between them.
fn can_rest(road: Survey, side: Side, a: Int, b: Int) -> Bool {
  in_the_way = road.marks.filter(mark => not mark.is_passable)
  is_clear(road, side, a, a)
    and is_clear(road, side, b, b)
    and is_clear(Survey { ..road, marks: in_the_way }, side, a, b)
}

fn model_gap(road: Survey, side: Side, rules: Rules, at: Int) -> Int {
  if not is_clear(road, side, at, at) { return 0 }

  heights = if side is :left { road.left } else { road.right }
  var gap = 0
  for a in 0..at {
    for b in at + 1..heights.size {
      if (b - a) * road.spacing_mm > rules.straightedge_mm or not can_rest(road, side, a, b) {
        continue
      }

      while (heights[at] + gap + 1) * (b - a) <= heights[a] * (b - at) + heights[b] * (at - a) {
        gap += 1
      }
    }
  }

  gap
}

// Whether a deep gap can be reached from `at` without crossing the road's own texture.
fn is_in_dip(gaps: [Int], rules: Rules, at: Int) -> Bool {
  for deep, gap in gaps {
    way = gaps[min(at, deep)..max(at, deep) + 1]
    if gap >= rules.min_depth_mm and way.all(step => step > rules.tolerance_mm) { return true }
  }

  false
}

fn model_patches(road: Survey, side: Side, rules: Rules, load: Load) -> List<Patch> {
  gaps = List.filled_by(road.left.size, at => model_gap(road, side, rules, at))
  var groups = List<List<Size>>()
  for at in 0..gaps.size {
    if not is_in_dip(gaps, rules, at) { continue }
    before = groups.last()?.last()
    if before is some(near)
        and (near + 1 == at or (at - near) * road.spacing_mm <= rules.merge_within_mm)
        and is_clear(road, side, near, at) {
      groups[groups.size - 1].push(at)
    } else {
      groups.push([at])
    }
  }

  groups.map(group => model_patch(road, side, rules, load, group[0], group[group.size - 1]))
}

fn model_patch(
  road: Survey,
  side: Side,
  rules: Rules,
  load: Load,
  first: Size,
  last: Size,
) -> Patch {
  under = List.filled_by(last + 1 - first, at => model_gap(road, side, rules, first + at))
  cubic_mm = under.sum(gap => gap * road.spacing_mm * rules.patch_width_mm)
  var bags = 0
  while bags * load.bag_ml * 1000 < cubic_mm { bags += 1 }
  Patch {
    side,
    first,
    last,
    bags,
    depth_mm: u32(under.max() else panic("a patch has a station")),
    volume_ml: (cubic_mm + 999) / 1000,
    usefulness: under.sum(gap => gap * gap),
  }
}

fn most_usefulness(patches: [Patch], bags: Int) -> Int {
  patch = patches.first() else return 0
  without = most_usefulness(patches[1..], bags)
  if patch.bags > bags { return without }
  max(without, patch.usefulness + most_usefulness(patches[1..], bags - patch.bags))
}

// A rough slope with holes in it.
fn random_track(edit rng: random.Rng, size: Size) -> List<i32> {
  slope = rng.below(21) - 10
  var heights = List<i32>()
  for at in 0..size {
    hole = if rng.below(4) == 0 { rng.below(40) } else { 0 }
    heights.push(i32(slope * at + rng.below(4) - hole))
  }

  heights
}

fn random_marks(edit rng: random.Rng, size: Size, most: Size) -> List<Mark> {
  var marks = List<Mark>()
  for _ in 0..rng.below(most + 1) {
    first = rng.below(size - 2)
    only_in: Side? = Side.all.get(rng.below(3))
    marks.push(Mark { first, last: first + rng.below(3), only_in, is_passable: rng.below(2) == 0 })
  }

  marks
}

fn random_rules(edit rng: random.Rng) -> Rules {
  Rules {
    straightedge_mm: i32(250 + rng.below(900)),
    tolerance_mm: i32(rng.below(5)),
    min_depth_mm: i32(5 + rng.below(15)),
    merge_within_mm: i32(25 * rng.below(25)),
    patch_width_mm: i32(200 + rng.below(300)),
  }
}

test "a plan agrees with the model" (seed: u64) {
  var rng = random.new(seed)
  size = 3 + rng.below(28)
  (left, right) = (random_track(edit rng, size), random_track(edit rng, size))
  marks = random_marks(edit rng, size, 6)
  road = Survey { spacing_mm: 125, left, right, marks }
  rules = random_rules(edit rng)
  load = Load { bags: i32(rng.below(15)), bag_ml: i32(500 + rng.below(2000)) }

  for side in Side.all {
    var gaps = List.filled(size, u32(99))
    dips.write_gaps(road, side, rules.straightedge_mm, edit gaps)
    expect gaps == List.filled_by(size, at => u32(model_gap(road, side, rules, at)))
  }

  made = dips.plan(road, rules, load)
  expected = model_patches(road, :left, rules, load) + model_patches(road, :right, rules, load)
  expect made.patches.map(patch => Patch { ..patch, is_chosen: false }) == expected

  chosen = made.patches.filter(patch => patch.is_chosen)
  expect chosen.sum(patch => Int(patch.usefulness)) == most_usefulness(expected, load.bags)
  expect chosen.sum(patch => Int(patch.bags)) == made.bags_used and made.bags_used <= load.bags

  expect [made.left, made.right] == model_profile(road, rules, chosen)
}

fn model_profile(road: Survey, rules: Rules, chosen: [Patch]) -> [List<i32>; 2] {
  var filled = [copy road.left, copy road.right]
  for patch in chosen {
    for at in patch.first..=patch.last {
      filled[Int(patch.side)][at] += i32(model_gap(road, patch.side, rules, at))
    }
  }

  filled
}

// Returns the first and last station of each dip under a patch.
fn model_dips(road: Survey, rules: Rules, patch: Patch) -> List<(Size, Size)> {
  gaps = List.filled_by(road.left.size, at => model_gap(road, patch.side, rules, at))
  var found = List<(Size, Size)>()
  for at in patch.first..=patch.last {
    if not is_in_dip(gaps, rules, at) { continue }
    if at == 0 or not is_in_dip(gaps, rules, at - 1) { found.push((at, at)) }
    found[found.size - 1].1 = at
  }

  found
}

fn model_pieces(road: Survey, rules: Rules, load: Load, patch: Patch) -> List<Patch> {
  row = model_dips(road, rules, patch)
  var pieces = List<Patch>()
  for at, (first, _) in row {
    for (_, last) in row[at..] {
      pieces.push(model_patch(road, patch.side, rules, load, first, last))
    }
  }

  pieces
}

// A greater score is a better set.
fn score_of(set: [Patch]) -> (Int, Int, Int) {
  (set.sum(piece => Int(piece.usefulness)), -set.sum(piece => Int(piece.bags)), -set.size)
}

// Tries every set of these pieces that fits and has no overlaps.
fn best_set(pieces: [Patch], bags: Int) -> List<Patch> {
  var best = List<Patch>()
  for at, piece in pieces {
    if piece.bags > bags { continue }
    beyond = pieces[at + 1..].filter(later => later.side != piece.side or later.first > piece.last)
    set = best_set(beyond, bags - piece.bags) + [piece]
    if score_of(set) > score_of(best) { best = set }
  }

  best
}

// Returns what's listed for one patch, given all the chosen pieces.
fn model_listing(
  road: Survey,
  rules: Rules,
  load: Load,
  patch: Patch,
  chosen: [Patch],
) -> List<Patch> {
  groups = model_dips(road, rules, patch).chunks_by(((first, last)) => {
    chosen.find_where(
      piece => piece.side == patch.side and piece.first <= first and last <= piece.last
    )
  })

  groups.map(group => {
    piece = model_patch(road, patch.side, rules, load, group[0].0, group[group.size - 1].1)
    Patch { ..piece, is_chosen: chosen.has(piece), is_split: groups.size > 1 }
  })
}

// Rows of holes. They come in a few depths, so that there are many ties.
fn pitted_track(edit rng: random.Rng, size: Size) -> List<i32> {
  depths: [i32] = [0, 2, 6, 20, 20, 20, 40, 40, 60]
  var heights = List.filled(size, i32(0))
  for at in 1..size - 1 {
    heights[at] = -depths[rng.below(if at % 2 == 1 or rng.below(6) == 0 { depths.size } else { 2 })]
  }

  heights
}

test "a plan that may split patches agrees with the model" (seed: u64) {
  var rng = random.new(seed)
  size = 3 + rng.below(14)
  (left, right) = (pitted_track(edit rng, size), pitted_track(edit rng, size))
  marks = random_marks(edit rng, size, 2)
  road = Survey { spacing_mm: 125, left, right, marks }
  rules = Rules { ..random_rules(edit rng), patch_width_mm: 400, may_split: true }
  load = Load { bags: i32(rng.below(9)), bag_ml: i32(500 * (1 + rng.below(10))) }

  made = dips.plan(road, rules, load)
  whole = model_patches(road, :left, rules, load) + model_patches(road, :right, rules, load)
  chosen = made.patches
    .filter(patch => patch.is_chosen)
    .map(patch => { Patch { ..patch, is_chosen: false, is_split: false } })

  pieces = whole.flat_map(patch => model_pieces(road, rules, load, patch))
  expect score_of(chosen) == score_of(best_set(pieces, load.bags))
  expect made.bags_used == chosen.sum(patch => Int(patch.bags))
  expect made.patches == whole.flat_map(patch => model_listing(road, rules, load, patch, chosen))
  expect [made.left, made.right] == model_profile(road, rules, chosen)

  for at, later in made.patches {
    alike = made.patches[..at].filter(patch => score_of([patch]) == score_of([later]))
    expect not later.is_chosen or alike.all(patch => patch.is_chosen)
  }

  unsplit = dips.plan(road, Rules { ..rules, may_split: false }, load)
  expect score_of(chosen) >= score_of(unsplit.patches.filter(patch => patch.is_chosen))
  if whole.sum(patch => Int(patch.bags)) <= load.bags { expect made == unsplit }
}

// Returns every set of these pieces that fits and has no overlaps.
fn every_set(pieces: [Patch], bags: Int) -> List<List<Patch>> {
  var sets: List<List<Patch>> = [[]]
  for at, piece in pieces {
    if piece.bags > bags { continue }
    beyond = pieces[at + 1..].filter(later => later.side != piece.side or later.first > piece.last)
    for set in every_set(beyond, bags - piece.bags) { sets.push([piece] + set) }
  }

  sets
}

// Returns those of the dangerous dips that a set fills.
fn filled_by(set: [Patch], dangers: [Patch]) -> List<Patch> {
  dangers.filter(danger => set.any(piece => {
    piece.side == danger.side and piece.first <= danger.first and danger.last <= piece.last
  }))
}

// Returns the dangerous dips that are taken in their turns, given every set that fits the load.
fn model_taken(dangers: [Patch], whole: [Patch], sets: [List<Patch>]) -> List<Patch> {
  turns = dangers.sorted_by(dip => {
    patch = whole.first_where(patch => filled_by([patch], [dip]) == [dip]) else panic("it has one")
    (-Int(dip.depth_mm), -Int(patch.usefulness), dip.side is :right, dip.first)
  })

  var taken = List<Patch>()
  for dip in turns {
    tried = taken + [dip]
    if sets.any(set => filled_by(set, tried) == tried) { taken = tried }
  }

  taken
}

// Holes of several lengths, so that a long one can be more useful than a deeper one.
fn cratered_track(edit rng: random.Rng, size: Size) -> List<i32> {
  depths: [i32] = [20, 40, 40, 45, 45, 60]
  var heights = List.filled(size, i32(0)), first = 1
  while first < size - 1 {
    end = min(first + 1 + rng.below(3), size - 1)
    heights[first..end].fill(-depths[rng.below(depths.size)])
    first = end + 1 + rng.below(2)
  }

  heights
}

test "a plan with a danger depth agrees with the model" (seed: u64) {
  var rng = random.new(seed)
  size = 3 + rng.below(10)
  (left, right) = if each(false, true) {
    (cratered_track(edit rng, size), cratered_track(edit rng, size))
  } else {
    (pitted_track(edit rng, size), pitted_track(edit rng, size))
  }

  marks = random_marks(edit rng, size, 2)
  road = Survey { spacing_mm: 125, left, right, marks }
  heedless = Rules { ..random_rules(edit rng), patch_width_mm: 400, may_split: each(false, true) }
  rules = Rules { ..heedless, danger_depth_mm: i32(20 * (1 + rng.below(3)) + rng.below(2)) }
  load = Load { bags: i32(rng.below(9)), bag_ml: i32(500 * (1 + rng.below(10))) }

  made = dips.plan(road, rules, load)
  whole = model_patches(road, :left, rules, load) + model_patches(road, :right, rules, load)
  chosen = made.patches
    .filter(patch => patch.is_chosen)
    .map(patch => { Patch { ..patch, is_chosen: false, is_split: false } })

  all_pieces = whole.flat_map(patch => model_pieces(road, rules, load, patch))
  dangers = all_pieces.filter(piece => {
    model_dips(road, rules, piece).size == 1 and Int(piece.depth_mm) >= rules.danger_depth_mm
  })

  sets = every_set(if rules.may_split { all_pieces } else { whole }, load.bags)
  filled = filled_by(chosen, dangers)
  if sets.any(set => filled_by(set, dangers) == dangers) { expect filled == dangers }

  // If nothing is split, then allowing it has changed neither the safety nor the usefulness.
  if not made.patches.any(patch => patch.is_split) {
    unsplit = dips.plan(road, Rules { ..rules, may_split: false }, load)
    plain = unsplit.patches.filter(patch => patch.is_chosen)
    expect score_of(chosen).0 == score_of(plain).0 and made.bags_used == unsplit.bags_used
    expect filled == filled_by(plain, dangers)
  }

  expect filled == filled_by(model_taken(dangers, whole, sets), dangers)
  for danger in dangers {
    needed = filled.filter(other => other.depth_mm >= danger.depth_mm) + [danger]
    expect filled.has(danger) or not sets.any(set => filled_by(set, needed) == needed)
  }

  // With splits off, the number of patches settles no tie.
  as_safe = sets.filter(set => filled_by(set, filled) == filled)
  best = as_safe.map(score_of).max() else panic("the chosen set is one")
  score = score_of(chosen)
  expect (score.0, score.1) == (best.0, best.1) and (score.2 == best.2 or not rules.may_split)

  expect sets.has(chosen) and made.bags_used == chosen.sum(patch => Int(patch.bags))
  expect made.patches == whole.flat_map(patch => model_listing(road, rules, load, patch, chosen))
  expect [made.left, made.right] == model_profile(road, rules, chosen)

  for at, later in made.patches {
    if not later.is_chosen or not filled_by([later], dangers).is_empty() { continue }
    expect made.patches[..at].all(
      patch => patch.is_chosen or score_of([patch]) != score_of([later])
    )
  }

  if dangers.is_empty() { expect made == dips.plan(road, heedless, load) }
}
