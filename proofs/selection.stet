// Why choosing in two rounds gives the best choice.

part of selection

// Whether each patch is an item in just one of the two rounds.
spec fn are_rounds(patches: [Patch], danger_mm: i32, urgent: [Item], others: [Item]) -> Bool {
  urgent.size == patches.size and others.size == patches.size and every i in 0..patches.size {
    is_dangerous = patches[i].is_dangerous(danger_mm)
    (own, other) = if is_dangerous { (urgent[i], others[i]) } else { (others[i], urgent[i]) }
    own == item_for(patches[i]) and other == Item { cost: 0, value: 0 }
  }
}

spec fn are_picked(patches: [Patch], danger_mm: i32, first: [Bool], second: [Bool]) -> Bool {
  first.size == patches.size and second.size == patches.size and every i in 0..patches.size {
    patches[i].is_chosen == if patches[i].is_dangerous(danger_mm) { first[i] } else { second[i] }
  }
}

proof fn totals_agree(
  patches: [Patch],
  danger_mm: i32,
  urgent: [Item],
  first: [Bool],
  others: [Item],
  second: [Bool],
) {
  require are_rounds(patches, danger_mm, urgent, others),
    are_picked(patches, danger_mm, first, second)

  claim chosen_bags(patches) == knapsack.cost_of(urgent, first) + knapsack.cost_of(others, second)
  claim chosen_usefulness(patches)
    == knapsack.value_of(urgent, first) + knapsack.value_of(others, second)
}

// Picks that take in all that's of value in `picks`, and are worth no more, are the same.
proof fn more_is_worth_more(items: [Item], picks: [Bool], more: [Bool]) {
  require picks.size == items.size, more.size == items.size
  require every i in 0..items.size {
    if items[i].value == 0 { items[i].cost == 0 } else { more[i] or not picks[i] }
  }

  claim knapsack.cost_of(items, more) >= knapsack.cost_of(items, picks)
  claim if knapsack.value_of(items, more) <= knapsack.value_of(items, picks) {
    every i in 0..items.size { items[i].value == 0 or more[i] == picks[i] }
  }
}

proof fn rounds_make_best_choice(
  patches: [Patch],
  bags: Int,
  danger_mm: i32,
  urgent: [Item],
  first: [Bool],
  others: [Item],
  second: [Bool],
) {
  require are_rounds(patches, danger_mm, urgent, others),
    are_picked(patches, danger_mm, first, second)
  require every patch in patches { patch.usefulness > 0 }
  require knapsack.is_best(urgent, first, bags)
  require knapsack.is_best(others, second, bags - knapsack.cost_of(urgent, first))
  require knapsack.is_cheapest(others, second), knapsack.prefers_earlier(others, second)

  claim chosen_bags(patches) <= bags
  claim is_best_choice(patches, bags, danger_mm) and breaks_ties_right(patches, danger_mm)

  totals_agree(patches, danger_mm, urgent, first, others, second)
  prove every other: [Patch] {
    if is_as_safe(other, patches, danger_mm) and chosen_bags(other) <= bags {
      is_as_safe(patches, other, danger_mm)
        and chosen_usefulness(other) <= chosen_usefulness(patches)
        and if chosen_bags(other) < chosen_bags(patches) {
          chosen_usefulness(other) < chosen_usefulness(patches)
        }
    }
  } by {
    picks = other.map(patch => patch.is_chosen)
    totals_agree(other, danger_mm, urgent, picks, others, picks)
    more_is_worth_more(urgent, first, picks)
  }

  // A dangerous patch that's left wouldn't fit in the bags that any other was given.
  prove every i in 0..patches.size, j in 0..patches.size {
    if patches[i].is_dangerous(danger_mm) and not first[i] and second[j] {
      others[j].cost < urgent[i].cost
    }
  } by {
    knapsack.picking_adds(urgent, first, i)
    prove knapsack.cost_of(urgent, first.with_item_at(i, true)) > bags
    prove others[j].cost <= knapsack.cost_of(others, second)
  }
}
