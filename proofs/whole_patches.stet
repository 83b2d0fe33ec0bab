// Why taking the dangerous patches in turn, and then the best of the others, gives the best choice.

part of whole_patches

import ../choices

// Whether no picks that fit can have item `at` along with the taken items that go before it.
spec fn is_passed_over(
  items: [Item],
  stakes: [Stake],
  is_taken: [Bool],
  bags: Int,
  at: Int,
) -> Bool {
  0 <= at < items.size and is_taken.size == items.size and every picks: [Bool] {
    if picks.size == items.size and picks[at] and knapsack.cost_of(items, picks) <= bags {
      any lost in 0..items.size {
        is_taken[lost] and not picks[lost] and turns.goes_before(stakes, lost, at)
      }
    }
  }
}

// Whether only dangerous items are taken, and the other dangerous ones are passed over.
spec fn are_settled(
  items: [Item],
  stakes: [Stake],
  is_dangerous: [Bool],
  is_taken: [Bool],
  bags: Int,
) -> Bool {
  is_dangerous.size == items.size and is_taken.size == items.size and every at in 0..items.size {
    if is_taken[at] {
      is_dangerous[at]
    } else {
      not is_dangerous[at] or is_passed_over(items, stakes, is_taken, bags, at)
    }
  }
}

proof fn too_large_is_passed_over(
  items: [Item],
  stakes: [Stake],
  is_taken: [Bool],
  bags: Int,
  at: Int,
) {
  require is_taken.size == items.size, 0 <= at < items.size, not is_taken[at]
  require knapsack.cost_of(items, is_taken) + items[at].cost > bags
  require every i in 0..items.size {
    if is_taken[i] { turns.goes_before(stakes, i, at) }
  }

  claim is_passed_over(items, stakes, is_taken, bags, at)

  knapsack.picking_adds(items, is_taken, at)
  prove every picks: [Bool] {
    if picks.size == items.size
        and picks[at]
        and every i in 0..items.size { picks[i] or not is_taken[i] } {
      knapsack.cost_of(items, picks) > bags
    }
  }
}

// Whether each patch is an item in the turns, and also in the second round unless it's dangerous.
spec fn are_rounds(patches: [Patch], is_dangerous: [Bool], items: [Item], others: [Item]) -> Bool {
  is_dangerous.size == patches.size
    and items.size == patches.size
    and others.size == patches.size
    and every i in 0..patches.size {
      items[i] == item_for(patches[i])
        and others[i] == if is_dangerous[i] { Item { cost: 0, value: 0 } } else { items[i] }
    }
}

spec fn are_chosen_by(
  patches: [Patch],
  is_dangerous: [Bool],
  is_taken: [Bool],
  is_picked: [Bool],
) -> Bool {
  is_dangerous.size == patches.size
    and is_taken.size == patches.size
    and is_picked.size == patches.size
    and every i in 0..patches.size {
      if is_dangerous[i] {
        patches[i].is_chosen == is_taken[i]
      } else {
        patches[i].is_chosen == is_picked[i] and not is_taken[i]
      }
    }
}

proof fn totals_agree(
  patches: [Patch],
  is_dangerous: [Bool],
  items: [Item],
  is_taken: [Bool],
  others: [Item],
  is_picked: [Bool],
) {
  require are_rounds(patches, is_dangerous, items, others),
    are_chosen_by(patches, is_dangerous, is_taken, is_picked)

  claim choices.chosen_bags(patches)
    == knapsack.cost_of(items, is_taken) + knapsack.cost_of(others, is_picked)
  claim choices.chosen_usefulness(patches)
    == knapsack.value_of(items, is_taken) + knapsack.value_of(others, is_picked)
}

proof fn bags_are_cost(patches: [Patch], items: [Item], picks: [Bool]) {
  require items.size == patches.size, picks.size == patches.size
  require every i in 0..patches.size {
    items[i].cost == patches[i].bags and picks[i] == patches[i].is_chosen
  }

  claim choices.chosen_bags(patches) == knapsack.cost_of(items, picks)
}

proof fn rounds_make_best_choice(
  patches: [Patch],
  bags: Int,
  danger_mm: i32,
  items: [Item],
  stakes: [Stake],
  is_dangerous: [Bool],
  is_taken: [Bool],
  others: [Item],
  is_picked: [Bool],
) {
  require are_rounds(patches, is_dangerous, items, others),
    are_chosen_by(patches, is_dangerous, is_taken, is_picked)
  require stakes == patches.map(stake_of),
    every i in 0..patches.size { is_dangerous[i] == patches[i].is_dangerous(danger_mm) }
  require are_settled(items, stakes, is_dangerous, is_taken, bags)
  require knapsack.is_best(others, is_picked, bags - knapsack.cost_of(items, is_taken))
  require knapsack.is_cheapest(others, is_picked), knapsack.prefers_earlier(others, is_picked)

  claim choices.chosen_bags(patches) <= bags and takes_turns(patches, bags, danger_mm)
  claim choices.is_best(patches, bags, danger_mm) and choices.breaks_ties_right(patches, danger_mm)

  totals_agree(patches, is_dangerous, items, is_taken, others, is_picked)
  prove every other: [Patch] {
    if choices.are_same_patches(patches, other) and choices.chosen_bags(other) <= bags {
      every at in 0..patches.size {
        if is_dangerous[at] and other[at].is_chosen and not is_taken[at] {
          any lost in 0..patches.size {
            is_taken[lost] and not other[lost].is_chosen and turns.goes_before(stakes, lost, at)
          }
        }
      }
    }
  } by {
    bags_are_cost(other, items, other.map(patch => patch.is_chosen))
  }

  prove every other: [Patch] {
    if choices.are_same_patches(patches, other)
        and choices.chosen_bags(other) <= bags
        and choices.is_as_safe(other, patches, danger_mm) {
      choices.is_as_safe(patches, other, danger_mm)
        and choices.chosen_usefulness(other) <= choices.chosen_usefulness(patches)
        and if choices.chosen_bags(other) < choices.chosen_bags(patches) {
          choices.chosen_usefulness(other) < choices.chosen_usefulness(patches)
        }
    }
  } by {
    prove choices.is_as_safe(patches, other, danger_mm)
    totals_agree(other, is_dangerous, items, is_taken, others, other.map(patch => patch.is_chosen))
  }

  // A dangerous patch that's left wouldn't fit in the bags that any other was given.
  prove every i in 0..patches.size, j in 0..patches.size {
    if is_dangerous[i] and not is_taken[i] and is_picked[j] { others[j].cost < items[i].cost }
  } by {
    knapsack.picking_adds(items, is_taken, i)
    prove knapsack.cost_of(items, is_taken.with_item_at(i, true)) > bags
    prove others[j].cost <= knapsack.cost_of(others, is_picked)
  }
}
