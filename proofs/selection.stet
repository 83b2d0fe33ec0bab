// Why taking the dangerous patches in turn, and then the best of the others, gives the best choice.

part of selection

// Whether no picks that fit can have item `at` along with the taken items that go before it.
spec fn is_passed_over(
  items: [Item],
  stakes: [Stake],
  is_taken: [Bool],
  bags: Int,
  at: Int,
) -> Bool {
  0 <= at < items.size and is_taken.size == items.size and every picks: [Bool] {
    if picks.size == items.size and picks[at] and knapsack.cost_of(items, picks) <= bags {
      any lost in 0..items.size {
        is_taken[lost] and not picks[lost] and turns.goes_before(stakes, lost, at)
      }
    }
  }
}

// Whether only dangerous items are taken, and the other dangerous ones are passed over.
spec fn are_settled(
  items: [Item],
  stakes: [Stake],
  is_dangerous: [Bool],
  is_taken: [Bool],
  bags: Int,
) -> Bool {
  is_dangerous.size == items.size and is_taken.size == items.size and every at in 0..items.size {
    if is_taken[at] {
      is_dangerous[at]
    } else {
      not is_dangerous[at] or is_passed_over(items, stakes, is_taken, bags, at)
    }
  }
}

proof fn too_large_is_passed_over(
  items: [Item],
  stakes: [Stake],
  is_taken: [Bool],
  bags: Int,
  at: Int,
) {
  require is_taken.size == items.size, 0 <= at < items.size, not is_taken[at]
  require knapsack.cost_of(items, is_taken) + items[at].cost > bags
  require every i in 0..items.size {
    if is_taken[i] { turns.goes_before(stakes, i, at) }
  }

  claim is_passed_over(items, stakes, is_taken, bags, at)

  knapsack.picking_adds(items, is_taken, at)
  prove every picks: [Bool] {
    if picks.size == items.size
        and picks[at]
        and every i in 0..items.size { picks[i] or not is_taken[i] } {
      knapsack.cost_of(items, picks) > bags
    }
  }
}

// Whether each patch is an item in the turns, and also in the second round unless it's dangerous.
spec fn are_rounds(patches: [Patch], is_dangerous: [Bool], items: [Item], others: [Item]) -> Bool {
  is_dangerous.size == patches.size
    and items.size == patches.size
    and others.size == patches.size
    and every i in 0..patches.size {
      items[i] == item_for(patches[i])
        and others[i] == if is_dangerous[i] { Item { cost: 0, value: 0 } } else { items[i] }
    }
}

spec fn are_picked(patches: [Patch], is_dangerous: [Bool], first: [Bool], second: [Bool]) -> Bool {
  is_dangerous.size == patches.size
    and first.size == patches.size
    and second.size == patches.size
    and every i in 0..patches.size {
      if is_dangerous[i] {
        patches[i].is_chosen == first[i]
      } else {
        patches[i].is_chosen == second[i] and not first[i]
      }
    }
}

proof fn totals_agree(
  patches: [Patch],
  is_dangerous: [Bool],
  items: [Item],
  first: [Bool],
  others: [Item],
  second: [Bool],
) {
  require are_rounds(patches, is_dangerous, items, others),
    are_picked(patches, is_dangerous, first, second)

  claim chosen_bags(patches) == knapsack.cost_of(items, first) + knapsack.cost_of(others, second)
  claim chosen_usefulness(patches)
    == knapsack.value_of(items, first) + knapsack.value_of(others, second)
}

proof fn bags_are_cost(patches: [Patch], items: [Item], picks: [Bool]) {
  require items.size == patches.size, picks.size == patches.size
  require every i in 0..patches.size {
    items[i].cost == patches[i].bags and picks[i] == patches[i].is_chosen
  }

  claim chosen_bags(patches) == knapsack.cost_of(items, picks)
}

proof fn rounds_make_best_choice(
  patches: [Patch],
  bags: Int,
  danger_mm: i32,
  items: [Item],
  stakes: [Stake],
  is_dangerous: [Bool],
  first: [Bool],
  others: [Item],
  second: [Bool],
) {
  require are_rounds(patches, is_dangerous, items, others),
    are_picked(patches, is_dangerous, first, second)
  require stakes == patches.map(stake_of),
    every i in 0..patches.size { is_dangerous[i] == patches[i].is_dangerous(danger_mm) }
  require are_settled(items, stakes, is_dangerous, first, bags)
  require knapsack.is_best(others, second, bags - knapsack.cost_of(items, first))
  require knapsack.is_cheapest(others, second), knapsack.prefers_earlier(others, second)

  claim chosen_bags(patches) <= bags and takes_turns(patches, bags, danger_mm)
  claim is_best(patches, bags, danger_mm) and breaks_ties_right(patches, danger_mm)

  totals_agree(patches, is_dangerous, items, first, others, second)
  prove every other: [Patch] {
    if are_same_patches(patches, other) and chosen_bags(other) <= bags {
      every at in 0..patches.size {
        if is_dangerous[at] and other[at].is_chosen and not first[at] {
          any lost in 0..patches.size {
            first[lost] and not other[lost].is_chosen and turns.goes_before(stakes, lost, at)
          }
        }
      }
    }
  } by {
    bags_are_cost(other, items, other.map(patch => patch.is_chosen))
  }

  prove every other: [Patch] {
    if are_same_patches(patches, other)
        and chosen_bags(other) <= bags
        and is_as_safe(other, patches, danger_mm) {
      is_as_safe(patches, other, danger_mm)
        and chosen_usefulness(other) <= chosen_usefulness(patches)
        and if chosen_bags(other) < chosen_bags(patches) {
          chosen_usefulness(other) < chosen_usefulness(patches)
        }
    }
  } by {
    prove is_as_safe(patches, other, danger_mm)
    totals_agree(other, is_dangerous, items, first, others, other.map(patch => patch.is_chosen))
  }

  // A dangerous patch that's left wouldn't fit in the bags that any other was given.
  prove every i in 0..patches.size, j in 0..patches.size {
    if is_dangerous[i] and not first[i] and second[j] { others[j].cost < items[i].cost }
  } by {
    knapsack.picking_adds(items, first, i)
    prove knapsack.cost_of(items, first.with_item_at(i, true)) > bags
    prove others[j].cost <= knapsack.cost_of(others, second)
  }
}
