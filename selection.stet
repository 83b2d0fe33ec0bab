// Chooses which patches to fill, and works out the profile that they leave.

must not panic

import ./knapsack { Item }
import ./patches { Patch, total_usefulness }
import ./problem { Problem }
import ./survey { Side }

pub spec fn chosen_bags(patches: [Patch]) -> Int {
  patches.sum(patch => if patch.is_chosen { patch.bags } else { 0 })
}

pub spec fn chosen_usefulness(patches: [Patch]) -> Int {
  patches.sum(patch => if patch.is_chosen { patch.usefulness } else { 0 })
}

pub spec fn chosen_count(patches: [Patch]) -> Int {
  patches.sum(patch => if patch.is_chosen { 1 } else { 0 })
}

// Whether `a`'s choice is more useful than `b`'s, or as useful with fewer bags, or the same in
// fewer patches.
pub spec fn is_better(a: [Patch], b: [Patch]) -> Bool {
  if chosen_usefulness(a) != chosen_usefulness(b) {
    chosen_usefulness(a) > chosen_usefulness(b)
  } else if chosen_bags(a) != chosen_bags(b) {
    chosen_bags(a) < chosen_bags(b)
  } else {
    chosen_count(a) < chosen_count(b)
  }
}

// Whether two lists differ at most in which patches are chosen.
pub spec fn are_same_patches(a: [Patch], b: [Patch]) -> Bool {
  a.size == b.size and every i in 0..a.size { b[i] == Patch { ..a[i], is_chosen: b[i].is_chosen } }
}

// Whether no other choice from these patches fits in `bags` and is more useful.
pub spec fn is_best_choice(patches: [Patch], bags: Int) -> Bool {
  every other: [Patch] {
    if are_same_patches(patches, other) and chosen_bags(other) <= bags {
      chosen_usefulness(other) <= chosen_usefulness(patches)
    }
  }
}

// Whether no other choice is as useful with fewer bags, and no patch is chosen while an earlier one
// with the same bags and usefulness is left.
pub spec fn breaks_ties_right(patches: [Patch]) -> Bool {
  (every other: [Patch] {
    if are_same_patches(patches, other) and chosen_bags(other) < chosen_bags(patches) {
      chosen_usefulness(other) < chosen_usefulness(patches)
    }
  }) and prefers_earlier(patches)
}

pub spec fn prefers_earlier(patches: [Patch]) -> Bool {
  every i in 0..patches.size, j in i + 1..patches.size {
    if patches[i].bags == patches[j].bags
        and patches[i].usefulness == patches[j].usefulness
        and patches[j].is_chosen {
      patches[i].is_chosen
    }
  }
}

// Marks the most useful set of patches that fits in `bags` as chosen, and returns the bags it uses.
pub fn choose(edit patches: [Patch], bags: i32) -> i32 fails Problem {
  proved require bags >= 0

  claim are_same_patches(old patches, patches)
  claim succeeds or fails Problem.too_large
  claim if fails { total_usefulness(old patches) > Int.max_value() }
  claim if succeeds { result == chosen_bags(patches) and result <= bags }
  claim if succeeds { is_best_choice(patches, bags) and breaks_ties_right(patches) }

  items = patches.map(patch => Item { cost: patch.bags, value: patch.usefulness })
  picks = knapsack.choose(items, bags) catch _ { fail Problem.too_large }
  for at in 0..patches.size { patches[at].is_chosen = picks[at] }

  proof totals_agree(patches, items, picks)
  prove every other: [Patch] {
    if are_same_patches(patches, other) and chosen_bags(other) <= bags {
      chosen_usefulness(other) <= chosen_usefulness(patches)
        and if chosen_bags(other) < chosen_bags(patches) {
          chosen_usefulness(other) < chosen_usefulness(patches)
        }
    }
  } by {
    totals_agree(other, items, other.map(patch => patch.is_chosen))
  }

  bags_used(patches)
}

pub fn bags_used(patches: [Patch]) -> i32 {
  proved require chosen_bags(patches) <= i32.max_value()

  claim result == chosen_bags(patches)

  var used: i32 = 0
  for patch in patches {
    if patch.is_chosen { used += i32(patch.bags) }
  }

  used
}

proof fn totals_agree(patches: [Patch], items: [Item], picks: [Bool]) {
  require items.size == patches.size, picks.size == patches.size
  require every i in 0..patches.size {
    items[i].cost == patches[i].bags
      and items[i].value == patches[i].usefulness
      and picks[i] == patches[i].is_chosen
  }

  claim chosen_bags(patches) == knapsack.cost_of(items, picks)
  claim chosen_usefulness(patches) == knapsack.value_of(items, picks)
}

// Whether a chosen patch covers this station.
pub spec fn is_filled(patches: [Patch], side: Side, at: Int) -> Bool {
  any patch in patches { patch.is_chosen and patch.covers(side, at) }
}

// Returns one track's heights once its chosen patches are filled.
pub fn profile(patches: [Patch], side: Side, heights: [i32], gaps: [u32]) -> List<i32> {
  proved require gaps.size == heights.size
  proved require every at in 0..gaps.size { heights[at] + gaps[at] <= i32.max_value() }
  proved require every patch in patches { patch.last < heights.size }

  claim result.size == heights.size
  claim every at in 0..heights.size {
    result[at] == heights[at] + if is_filled(patches, side, at) { gaps[at] } else { 0 }
  }

  var proposed = copy heights
  for patch in patches {
    if not patch.is_chosen or patch.side != side { continue }
    for at in patch.first..patch.last + 1 { proposed[at] = i32(Int(heights[at]) + gaps[at]) }
  }

  proposed
}
