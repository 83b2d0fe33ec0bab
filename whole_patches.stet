// Chooses which patches to fill, when each is filled whole or not at all.

must not panic

part proofs/whole_patches

import ./choices
import ./knapsack { Item }
import ./patches { Patch, total_usefulness }
import ./problem { Problem }
import ./turns { Stake }

// Whether `other` only chooses another dangerous patch by leaving one whose turn is earlier.
pub spec fn gives_up_earlier(other: [Patch], patches: [Patch], danger_mm: i32) -> Bool {
  other.size == patches.size and every at in 0..patches.size {
    if patches[at].is_dangerous(danger_mm) and other[at].is_chosen and not patches[at].is_chosen {
      any lost in 0..patches.size {
        patches[lost].is_chosen
          and not other[lost].is_chosen
          and turns.goes_before(patches.map(stake_of), lost, at)
      }
    }
  }
}

pub spec fn takes_turns(patches: [Patch], bags: Int, danger_mm: i32) -> Bool {
  every other: [Patch] {
    if choices.are_same_patches(patches, other) and choices.chosen_bags(other) <= bags {
      gives_up_earlier(other, patches, danger_mm)
    }
  }
}

// Marks the patches to fill with `bags` as chosen, and returns the bags that they use. The
// dangerous ones get the load first, in turn, and the most useful of the others get what's left.
pub fn choose(edit patches: [Patch], bags: i32, danger_mm: i32) -> i32 fails Problem {
  proved require bags >= 0, every patch in patches { patch.usefulness > 0 }

  claim choices.are_same_patches(old patches, patches)
  claim succeeds or fails Problem.too_large
  claim if fails { total_usefulness(old patches) > Int.max_value() }
  claim if succeeds { result == choices.chosen_bags(patches) and result <= bags }
  claim if succeeds {
    choices.is_best(patches, bags, danger_mm) and choices.breaks_ties_right(patches, danger_mm)
  }

  claim if succeeds { takes_turns(patches, bags, danger_mm) }

  is_dangerous = patches.map(patch => patch.is_dangerous(danger_mm))
  (items, stakes) = (patches.map(item_for), patches.map(stake_of))
  (is_taken, spare) = take_turns(items, stakes, is_dangerous, bags)

  // A patch that's had its turn counts as costing nothing and being worth nothing.
  nothing = Item { cost: 0, value: 0 }
  others =
    patches.map(patch => if patch.is_dangerous(danger_mm) { nothing } else { item_for(patch) })
  is_picked = knapsack.choose(others, spare) catch _ { fail Problem.too_large }
  for at in 0..patches.size {
    patches[at].is_chosen = if is_dangerous[at] { is_taken[at] } else { is_picked[at] }
  }

  proof rounds_make_best_choice(
    patches, bags, danger_mm, items, stakes, is_dangerous, is_taken, others, is_picked,
  )
  choices.bags_used(patches)
}

// Takes each dangerous patch that fits in its turn. Returns which those are, and the spare bags.
// A patch's turn is that of its deepest dip, which settles the fate of its others.
fn take_turns(
  items: [Item],
  stakes: [Stake],
  is_dangerous: [Bool],
  bags: i32,
) -> (List<Bool>, i32) {
  proved require stakes.size == items.size, is_dangerous.size == items.size, bags >= 0

  claim result.1 >= 0 and knapsack.cost_of(items, result.0) + result.1 == bags
  claim are_settled(items, stakes, is_dangerous, result.0, bags)

  var is_taken = List.filled(items.size, false), spare = bags
  order = turns.order(stakes, is_dangerous)
  for done, at in order {
    invariant is_taken.size == items.size
      and spare >= 0
      and knapsack.cost_of(items, is_taken) + spare == bags
    invariant every i in 0..items.size {
      if is_taken[i] {
        any turn in 0..done { order[turn] == i }
      }
    }

    invariant every turn in 0..done {
      is_taken[order[turn]] or is_passed_over(items, stakes, is_taken, bags, order[turn])
    }

    if items[at].cost <= spare {
      proof knapsack.picking_adds(items, is_taken, at)
      is_taken[at] = true
      spare -= i32(items[at].cost)
    } else {
      proof too_large_is_passed_over(items, stakes, is_taken, bags, at)
    }
  }

  (is_taken, spare)
}

pub fn stake_of(patch: Patch) -> Stake {
  Stake { depth_mm: patch.depth_mm, usefulness: patch.usefulness }
}

fn item_for(patch: Patch) -> Item { Item { cost: patch.bags, value: patch.usefulness } }
