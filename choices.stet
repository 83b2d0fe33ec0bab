// The terms for any choice from a list of patches, whether those are whole or pieces.

must not panic

import ./patches { Patch }
import ./survey { Side }

pub spec fn chosen_bags(patches: [Patch]) -> Int {
  patches.sum(patch => if patch.is_chosen { patch.bags } else { 0 })
}

pub fn bags_used(patches: [Patch]) -> i32 {
  proved require chosen_bags(patches) <= i32.max_value()

  claim result == chosen_bags(patches)

  var used: i32 = 0
  for patch in patches {
    if patch.is_chosen { used += i32(patch.bags) }
  }

  used
}

pub spec fn chosen_usefulness(patches: [Patch]) -> Int {
  patches.sum(patch => if patch.is_chosen { patch.usefulness } else { 0 })
}

pub spec fn chosen_count(patches: [Patch]) -> Int {
  patches.sum(patch => if patch.is_chosen { 1 } else { 0 })
}

// Whether `a`'s choice is more useful than `b`'s, or as useful with fewer bags, or the same in
// fewer patches.
pub spec fn is_better(a: [Patch], b: [Patch]) -> Bool {
  if chosen_usefulness(a) != chosen_usefulness(b) {
    chosen_usefulness(a) > chosen_usefulness(b)
  } else if chosen_bags(a) != chosen_bags(b) {
    chosen_bags(a) < chosen_bags(b)
  } else {
    chosen_count(a) < chosen_count(b)
  }
}

// Whether two lists differ at most in which patches are chosen.
pub spec fn are_same_patches(a: [Patch], b: [Patch]) -> Bool {
  a.size == b.size and every i in 0..a.size { b[i] == Patch { ..a[i], is_chosen: b[i].is_chosen } }
}

// Whether `a` chooses every dangerous patch that `b` does, going by their positions.
pub spec fn is_as_safe(a: [Patch], b: [Patch], danger_mm: i32) -> Bool {
  every i in 0..b.size {
    if b[i].is_chosen and b[i].is_dangerous(danger_mm) { i < a.size and a[i].is_chosen }
  }
}

// Whether no other choice that's as safe fits in `bags` and is safer, or more useful.
pub spec fn is_best(patches: [Patch], bags: Int, danger_mm: i32) -> Bool {
  every other: [Patch] {
    if are_same_patches(patches, other)
        and chosen_bags(other) <= bags
        and is_as_safe(other, patches, danger_mm) {
      is_as_safe(patches, other, danger_mm)
        and chosen_usefulness(other) <= chosen_usefulness(patches)
    }
  }
}

// Whether no other choice is as safe and as useful with fewer bags, and no patch is chosen while an
// earlier one with the same bags and usefulness is left, unless it's dangerous.
pub spec fn breaks_ties_right(patches: [Patch], danger_mm: i32) -> Bool {
  (every other: [Patch] {
    if are_same_patches(patches, other)
        and chosen_bags(other) < chosen_bags(patches)
        and is_as_safe(other, patches, danger_mm) {
      chosen_usefulness(other) < chosen_usefulness(patches)
    }
  }) and prefers_earlier(patches, danger_mm)
}

pub spec fn prefers_earlier(patches: [Patch], danger_mm: i32) -> Bool {
  every i in 0..patches.size, j in i + 1..patches.size {
    if patches[i].bags == patches[j].bags
        and patches[i].usefulness == patches[j].usefulness
        and patches[j].is_chosen
        and not patches[j].is_dangerous(danger_mm) {
      patches[i].is_chosen
    }
  }
}

// Whether a chosen patch covers this station.
pub spec fn is_filled(patches: [Patch], side: Side, at: Int) -> Bool {
  any patch in patches { patch.is_chosen and patch.covers(side, at) }
}

// Whether `a` fills a station that `b` leaves.
pub spec fn fills_instead(a: [Patch], b: [Patch], side: Side, at: Int) -> Bool {
  is_filled(a, side, at) and not is_filled(b, side, at)
}
