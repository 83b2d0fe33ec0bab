// Why requiring just the items that fit in their turns gives the best runs.

part of triage

// Whether no runs that fit can fill item `at` along with the taken items that go before it.
spec fn is_passed_over(
  items: [Item],
  stakes: [Stake],
  is_taken: [Bool],
  budget: Int,
  at: Int,
) -> Bool {
  every other: [Run] {
    if runs.fits(items, other, budget) and runs.is_filled(other, at) {
      any lost in 0..is_taken.size {
        is_taken[lost] and turns.goes_before(stakes, lost, at) and not runs.is_filled(other, lost)
      }
    }
  }
}

// Whether every required item that isn't waiting has had its turn, and is taken or passed over.
spec fn are_settled(
  items: [Item],
  stakes: [Stake],
  is_taken: [Bool],
  budget: Int,
  waiting: [Size],
) -> Bool {
  is_taken.size == items.size and every at in 0..items.size {
    if is_taken[at] {
      items[at].is_required and every later in waiting { turns.goes_before(stakes, at, later) }
    } else if items[at].is_required {
      (any later in waiting { later == at }) or is_passed_over(items, stakes, is_taken, budget, at)
    }
  }
}

spec fn are_waiting(items: [Item], stakes: [Stake], waiting: [Size]) -> Bool {
  turns.are_in_turn(stakes, waiting)
    and every at in waiting { at < items.size and items[at].is_required }
}

proof fn passing_over_settles(
  items: [Item],
  stakes: [Stake],
  is_taken: [Bool],
  budget: Int,
  waiting: [Size],
  kept: [Size],
) {
  require are_waiting(items, stakes, waiting), are_settled(items, stakes, is_taken, budget, waiting)
  require every at in kept { waiting.has(at) }
  require every at in waiting {
    kept.has(at) or every other: [Run] {
      not (cover.is_cover(items, is_taken, budget, other) and runs.is_filled(other, at))
    }
  }

  claim are_settled(items, stakes, is_taken, budget, kept)
}

spec fn are_eased(eased: [Item], items: [Item], is_taken: [Bool]) -> Bool {
  eased.size == items.size
    and is_taken.size == items.size
    and every i in 0..items.size { eased[i] == Item { ..items[i], is_required: is_taken[i] } }
}

proof fn figures_agree(items: [Item], is_taken: [Bool], eased: [Item], divided: [Run]) {
  require are_eased(eased, items, is_taken)

  claim runs.are_runs(items, divided) == runs.are_runs(eased, divided)
  claim runs.divides_all(items, divided) == runs.divides_all(eased, divided)
  claim runs.chosen_cost(items, divided) == runs.chosen_cost(eased, divided)
  claim runs.chosen_value(items, divided) == runs.chosen_value(eased, divided)
}

proof fn covers_are_allowed(items: [Item], is_taken: [Bool], eased: [Item], budget: Int) {
  require are_eased(eased, items, is_taken)

  claim every other: [Run] {
    cover.is_cover(items, is_taken, budget, other) == runs.is_allowed(eased, other, budget)
  }
}

proof fn turns_make_best_runs(
  items: [Item],
  stakes: [Stake],
  budget: Int,
  is_taken: [Bool],
  eased: [Item],
  divided: [Run],
) {
  require are_settled(items, stakes, is_taken, budget, []), are_eased(eased, items, is_taken)
  require runs.is_allowed(eased, divided, budget), runs.divides_all(eased, divided)
  require runs.is_best(eased, divided, budget), runs.prefers_earlier(eased, divided)

  claim runs.are_runs(items, divided) and runs.divides_all(items, divided)
  claim runs.chosen_cost(items, divided) <= budget
  claim is_best(items, divided, budget) and runs.prefers_earlier(items, divided)
  claim takes_turns(items, stakes, divided, budget)

  figures_agree(items, is_taken, eased, divided)
  prove every other: [Run] {
    if runs.fits(items, other, budget) and is_as_safe(other, divided, items) {
      is_as_safe(divided, other, items) and not runs.is_better(items, other, divided)
    }
  } by {
    figures_agree(items, is_taken, eased, other)
  }
}
