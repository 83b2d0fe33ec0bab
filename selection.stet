// Chooses which patches to fill, and works out the profile that they leave.

must not panic

part proofs/selection

import ./knapsack { Item }
import ./patches { Patch, total_usefulness }
import ./problem { Problem }
import ./survey { Side }
import ./turns { Stake }

pub spec fn chosen_bags(patches: [Patch]) -> Int {
  patches.sum(patch => if patch.is_chosen { patch.bags } else { 0 })
}

pub spec fn chosen_usefulness(patches: [Patch]) -> Int {
  patches.sum(patch => if patch.is_chosen { patch.usefulness } else { 0 })
}

pub spec fn chosen_count(patches: [Patch]) -> Int {
  patches.sum(patch => if patch.is_chosen { 1 } else { 0 })
}

// Whether `a`'s choice is more useful than `b`'s, or as useful with fewer bags, or the same in
// fewer patches.
pub spec fn is_better(a: [Patch], b: [Patch]) -> Bool {
  if chosen_usefulness(a) != chosen_usefulness(b) {
    chosen_usefulness(a) > chosen_usefulness(b)
  } else if chosen_bags(a) != chosen_bags(b) {
    chosen_bags(a) < chosen_bags(b)
  } else {
    chosen_count(a) < chosen_count(b)
  }
}

// Whether two lists differ at most in which patches are chosen.
pub spec fn are_same_patches(a: [Patch], b: [Patch]) -> Bool {
  a.size == b.size and every i in 0..a.size { b[i] == Patch { ..a[i], is_chosen: b[i].is_chosen } }
}

// Whether `a` chooses every dangerous patch that `b` does, going by their positions.
pub spec fn is_as_safe(a: [Patch], b: [Patch], danger_mm: i32) -> Bool {
  every i in 0..b.size {
    if b[i].is_chosen and b[i].is_dangerous(danger_mm) { i < a.size and a[i].is_chosen }
  }
}

// Whether no other choice that's as safe fits in `bags` and is safer, or more useful.
pub spec fn is_best(patches: [Patch], bags: Int, danger_mm: i32) -> Bool {
  every other: [Patch] {
    if are_same_patches(patches, other)
        and chosen_bags(other) <= bags
        and is_as_safe(other, patches, danger_mm) {
      is_as_safe(patches, other, danger_mm)
        and chosen_usefulness(other) <= chosen_usefulness(patches)
    }
  }
}

// Whether no other choice is as safe and as useful with fewer bags, and no patch is chosen while an
// earlier one with the same bags and usefulness is left, unless it's dangerous.
pub spec fn breaks_ties_right(patches: [Patch], danger_mm: i32) -> Bool {
  (every other: [Patch] {
    if are_same_patches(patches, other)
        and chosen_bags(other) < chosen_bags(patches)
        and is_as_safe(other, patches, danger_mm) {
      chosen_usefulness(other) < chosen_usefulness(patches)
    }
  }) and prefers_earlier(patches, danger_mm)
}

pub spec fn prefers_earlier(patches: [Patch], danger_mm: i32) -> Bool {
  every i in 0..patches.size, j in i + 1..patches.size {
    if patches[i].bags == patches[j].bags
        and patches[i].usefulness == patches[j].usefulness
        and patches[j].is_chosen
        and not patches[j].is_dangerous(danger_mm) {
      patches[i].is_chosen
    }
  }
}

// Whether `other` only chooses another dangerous patch by leaving one whose turn is earlier.
pub spec fn gives_up_earlier(other: [Patch], patches: [Patch], danger_mm: i32) -> Bool {
  other.size == patches.size and every at in 0..patches.size {
    if patches[at].is_dangerous(danger_mm) and other[at].is_chosen and not patches[at].is_chosen {
      any lost in 0..patches.size {
        patches[lost].is_chosen
          and not other[lost].is_chosen
          and turns.goes_before(patches.map(stake_of), lost, at)
      }
    }
  }
}

pub spec fn takes_turns(patches: [Patch], bags: Int, danger_mm: i32) -> Bool {
  every other: [Patch] {
    if are_same_patches(patches, other) and chosen_bags(other) <= bags {
      gives_up_earlier(other, patches, danger_mm)
    }
  }
}

// Marks the patches to fill with `bags` as chosen, and returns the bags that they use. The
// dangerous ones get the load first, in turn, and the most useful of the others get what's left.
pub fn choose(edit patches: [Patch], bags: i32, danger_mm: i32) -> i32 fails Problem {
  proved require bags >= 0, every patch in patches { patch.usefulness > 0 }

  claim are_same_patches(old patches, patches)
  claim succeeds or fails Problem.too_large
  claim if fails { total_usefulness(old patches) > Int.max_value() }
  claim if succeeds { result == chosen_bags(patches) and result <= bags }
  claim if succeeds {
    is_best(patches, bags, danger_mm) and breaks_ties_right(patches, danger_mm)
  }

  claim if succeeds { takes_turns(patches, bags, danger_mm) }

  is_dangerous = patches.map(patch => patch.is_dangerous(danger_mm))
  (items, stakes) = (patches.map(item_for), patches.map(stake_of))
  (first, spare) = take_turns(items, stakes, is_dangerous, bags)

  // A patch that's had its turn counts as costing nothing and being worth nothing.
  nothing = Item { cost: 0, value: 0 }
  others =
    patches.map(patch => if patch.is_dangerous(danger_mm) { nothing } else { item_for(patch) })
  second = knapsack.choose(others, spare) catch _ { fail Problem.too_large }
  for at in 0..patches.size {
    patches[at].is_chosen = if is_dangerous[at] { first[at] } else { second[at] }
  }

  proof rounds_make_best_choice(
    patches, bags, danger_mm, items, stakes, is_dangerous, first, others, second,
  )
  bags_used(patches)
}

// Takes each dangerous patch that fits in its turn. Returns which those are, and the spare bags.
// A patch's turn is that of its deepest dip, which settles the fate of its others.
fn take_turns(
  items: [Item],
  stakes: [Stake],
  is_dangerous: [Bool],
  bags: i32,
) -> (List<Bool>, i32) {
  proved require stakes.size == items.size, is_dangerous.size == items.size, bags >= 0

  claim result.1 >= 0 and knapsack.cost_of(items, result.0) + result.1 == bags
  claim are_settled(items, stakes, is_dangerous, result.0, bags)

  var is_taken = List.filled(items.size, false), spare = bags
  order = turns.order(stakes, is_dangerous)
  for done, at in order {
    invariant is_taken.size == items.size
      and spare >= 0
      and knapsack.cost_of(items, is_taken) + spare == bags
    invariant every i in 0..items.size {
      if is_taken[i] {
        any turn in 0..done { order[turn] == i }
      }
    }

    invariant every turn in 0..done {
      is_taken[order[turn]] or is_passed_over(items, stakes, is_taken, bags, order[turn])
    }

    if items[at].cost <= spare {
      proof knapsack.picking_adds(items, is_taken, at)
      is_taken[at] = true
      spare -= i32(items[at].cost)
    } else {
      proof too_large_is_passed_over(items, stakes, is_taken, bags, at)
    }
  }

  (is_taken, spare)
}

pub fn stake_of(patch: Patch) -> Stake {
  Stake { depth_mm: patch.depth_mm, usefulness: patch.usefulness }
}

fn item_for(patch: Patch) -> Item { Item { cost: patch.bags, value: patch.usefulness } }

pub fn bags_used(patches: [Patch]) -> i32 {
  proved require chosen_bags(patches) <= i32.max_value()

  claim result == chosen_bags(patches)

  var used: i32 = 0
  for patch in patches {
    if patch.is_chosen { used += i32(patch.bags) }
  }

  used
}

// Whether a chosen patch covers this station.
pub spec fn is_filled(patches: [Patch], side: Side, at: Int) -> Bool {
  any patch in patches { patch.is_chosen and patch.covers(side, at) }
}

// Whether `a` fills a station that `b` leaves.
pub spec fn fills_instead(a: [Patch], b: [Patch], side: Side, at: Int) -> Bool {
  is_filled(a, side, at) and not is_filled(b, side, at)
}

// Returns one track's heights once its chosen patches are filled.
pub fn profile(patches: [Patch], side: Side, heights: [i32], gaps: [u32]) -> List<i32> {
  proved require gaps.size == heights.size
  proved require every at in 0..gaps.size { heights[at] + gaps[at] <= i32.max_value() }
  proved require every patch in patches { patch.last < heights.size }

  claim result.size == heights.size
  claim every at in 0..heights.size {
    result[at] == heights[at] + if is_filled(patches, side, at) { gaps[at] } else { 0 }
  }

  var proposed = copy heights
  for patch in patches {
    if not patch.is_chosen or patch.side != side { continue }
    for at in patch.first..patch.last + 1 { proposed[at] = i32(Int(heights[at]) + gaps[at]) }
  }

  proposed
}
