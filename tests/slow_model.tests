// A slow model that's written from README.md's words, station by station. It shares only types with
// the library, so that one slip can't change both.

import ../patches { Patch }
import ../survey { Side, Survey }
import ./requests { Request }

// `gaps` has the left track's, and then the right's.
pub data Model { request: Request, gaps: List<List<Int>> }

pub fn Model.new(request: Request) -> Model {
  gaps = Side.all.map(side => List.filled_by(request.left.size, at => gap_at(request, side, at)))
  Model { request, gaps }
}

// The gaps.

fn is_clear(road: Survey, side: Side, first: Int, last: Int) -> Bool {
  road.marks.all(mark => mark.last < first or mark.first > last or (mark.only_in else side) != side)
}

// Whether the straightedge may rest on `a` and `b`, and pass over all that's between them.
fn can_rest(road: Survey, side: Side, a: Int, b: Int) -> Bool {
  in_the_way = road.marks.filter(mark => not mark.is_passable)
  is_clear(road, side, a, a)
    and is_clear(road, side, b, b)
    and is_clear(Survey { ..road, marks: in_the_way }, side, a, b)
}

fn gap_at(request: Request, side: Side, at: Int) -> Int {
  (road, rules) = (request.road(), request.rules)
  if not is_clear(road, side, at, at) { return 0 }

  heights = if side is :left { road.left } else { road.right }
  var gap = 0
  for a in 0..at {
    for b in at + 1..heights.size {
      if (b - a) * road.spacing_mm > rules.straightedge_mm or not can_rest(road, side, a, b) {
        continue
      }

      while (heights[at] + gap + 1) * (b - a) <= heights[a] * (b - at) + heights[b] * (at - a) {
        gap += 1
      }
    }
  }

  gap
}

// The dips, patches and pieces. Each is given as the patch that would fill it.

// Whether a deep gap can be reached from `at` without crossing the road's own texture.
fn Model.is_in_dip(self, side: Side, at: Int) -> Bool {
  (gaps, rules) = (@gaps[Int(side)], @request.rules)
  for deep, gap in gaps {
    way = gaps[min(at, deep)..max(at, deep) + 1]
    if gap >= rules.min_depth_mm and way.all(step => step > rules.tolerance_mm) { return true }
  }

  false
}

fn Model.patch_over(self, side: Side, first: Size, last: Size) -> Patch {
  under = @gaps[Int(side)][first..last + 1]
  cubic_mm = under.sum(gap => gap * @request.road().spacing_mm * @request.rules.patch_width_mm)
  var bags = 0
  while bags * @request.load.bag_ml * 1000 < cubic_mm { bags += 1 }
  Patch {
    side,
    first,
    last,
    bags,
    depth_mm: u32(under.max() else panic("a patch has a station")),
    volume_ml: (cubic_mm + 999) / 1000,
    usefulness: under.sum(gap => gap * gap),
  }
}

pub fn Model.whole_patches(self) -> List<Patch> { Side.all.flat_map(side => @patches_in(side)) }

fn Model.patches_in(self, side: Side) -> List<Patch> {
  road = @request.road()
  var groups = List<List<Size>>()
  for at in 0..road.left.size {
    if not @is_in_dip(side, at) { continue }
    before = groups.last()?.last()
    if before is some(near)
        and (near + 1 == at or (at - near) * road.spacing_mm <= @request.rules.merge_within_mm)
        and is_clear(road, side, near, at) {
      groups[groups.size - 1].push(at)
    } else {
      groups.push([at])
    }
  }

  groups.map(group => @patch_over(side, group[0], group[group.size - 1]))
}

fn Model.dips_under(self, patch: Patch) -> List<Patch> {
  var found = List<(Size, Size)>()
  for at in patch.first..=patch.last {
    if not @is_in_dip(patch.side, at) { continue }
    if at == 0 or not @is_in_dip(patch.side, at - 1) { found.push((at, at)) }
    found[found.size - 1].1 = at
  }

  found.map(((first, last)) => @patch_over(patch.side, first, last))
}

fn Model.pieces_of(self, patch: Patch) -> List<Patch> {
  row = @dips_under(patch)
  var pieces = List<Patch>()
  for at, dip in row {
    for later in row[at..] { pieces.push(@patch_over(patch.side, dip.first, later.last)) }
  }

  pieces
}

pub fn Model.dangerous_dips(self) -> List<Patch> {
  danger_mm = @request.rules.danger_depth_mm
  all = @whole_patches().flat_map(patch => @dips_under(patch))
  all.filter(dip => danger_mm != 0 and Int(dip.depth_mm) >= danger_mm)
}

// The choice.

// Returns every set of patches, or of pieces if they may be split, that fits the load.
pub fn Model.sets_that_fit(self) -> List<List<Patch>> {
  whole = @whole_patches()
  pieces = if @request.rules.may_split { whole.flat_map(patch => @pieces_of(patch)) } else { whole }
  every_set(pieces, @request.load.bags)
}

// Returns every set of these pieces that fits and has no overlaps.
fn every_set(pieces: [Patch], bags: Int) -> List<List<Patch>> {
  var sets: List<List<Patch>> = [[]]
  for at, piece in pieces {
    if piece.bags > bags { continue }
    beyond = pieces[at + 1..].filter(later => later.side != piece.side or later.first > piece.last)
    for set in every_set(beyond, bags - piece.bags) { sets.push([piece] + set) }
  }

  sets
}

// A greater score is a better set.
pub fn score_of(set: [Patch]) -> (Int, Int, Int) {
  (set.sum(piece => Int(piece.usefulness)), -set.sum(piece => Int(piece.bags)), -set.size)
}

fn fills(piece: Patch, dip: Patch) -> Bool {
  piece.side == dip.side and piece.first <= dip.first and dip.last <= piece.last
}

// Returns those of the dips that a set fills.
pub fn filled_by(set: [Patch], dips: [Patch]) -> List<Patch> {
  dips.filter(dip => set.any(piece => fills(piece, dip)))
}

pub fn fills_all(set: [Patch], dips: [Patch]) -> Bool { filled_by(set, dips) == dips }

// Returns the dangerous dips that are taken in their turns, in order along the road.
pub fn Model.taken_in_turn(self) -> List<Patch> {
  (whole, dangers, sets) = (@whole_patches(), @dangerous_dips(), @sets_that_fit())
  turns = dangers.sorted_by(dip => {
    patch = whole.first_where(patch => fills(patch, dip)) else panic("it has one")
    (-Int(dip.depth_mm), -Int(patch.usefulness), dip.side is :right, dip.first)
  })

  var taken = List<Patch>()
  for dip in turns {
    tried = taken + [dip]
    if sets.any(set => fills_all(set, tried)) { taken = tried }
  }

  filled_by(taken, dangers)
}

// What a plan shows, given the pieces that it chose.

pub fn Model.listing(self, chosen: [Patch]) -> List<Patch> {
  @whole_patches().flat_map(patch => {
    groups = @dips_under(patch).chunks_by(dip => chosen.find_where(piece => fills(piece, dip)))
    groups.map(group => {
      piece = @patch_over(patch.side, group[0].first, group[group.size - 1].last)
      Patch { ..piece, is_chosen: chosen.has(piece), is_split: groups.size > 1 }
    })
  })
}

pub fn Model.profile(self, chosen: [Patch]) -> [List<i32>; 2] {
  var filled = [copy @request.left, copy @request.right]
  for patch in chosen {
    track = Int(patch.side)
    for at in patch.first..=patch.last { filled[track][at] += i32(@gaps[track][at]) }
  }

  filled
}
