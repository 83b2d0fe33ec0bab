// Why requiring just the items that fit in their turns gives the best runs.

part of triage

// Whether no runs that fit can fill item `at` along with the taken items that go before it.
spec fn is_passed_over(
  items: [Item],
  stakes: [Stake],
  is_taken: [Bool],
  budget: Int,
  at: Int,
) -> Bool {
  every other: [Run] {
    if runs.fits(items, other, budget) and runs.is_filled(other, at) {
      any lost in 0..is_taken.size {
        is_taken[lost] and turns.goes_before(stakes, lost, at) and not runs.is_filled(other, lost)
      }
    }
  }
}

// Whether every dangerous item that isn't waiting has had its turn, and is taken or passed over.
spec fn are_settled(
  items: [Item],
  stakes: [Stake],
  is_dangerous: [Bool],
  is_taken: [Bool],
  budget: Int,
  waiting: [Size],
) -> Bool {
  is_dangerous.size == items.size and is_taken.size == items.size and every at in 0..items.size {
    if is_taken[at] {
      is_dangerous[at] and every later in waiting { turns.goes_before(stakes, at, later) }
    } else if is_dangerous[at] {
      (any later in waiting { later == at }) or is_passed_over(items, stakes, is_taken, budget, at)
    }
  }
}

spec fn are_waiting(stakes: [Stake], is_dangerous: [Bool], waiting: [Size]) -> Bool {
  turns.are_in_turn(stakes, waiting)
    and every at in waiting { at < is_dangerous.size and is_dangerous[at] }
}

proof fn passing_over_settles(
  items: [Item],
  stakes: [Stake],
  is_dangerous: [Bool],
  is_taken: [Bool],
  budget: Int,
  waiting: [Size],
  kept: [Size],
) {
  require are_waiting(stakes, is_dangerous, waiting),
    are_settled(items, stakes, is_dangerous, is_taken, budget, waiting)
  require every at in kept { waiting.has(at) }
  require every at in waiting {
    kept.has(at) or every other: [Run] {
      not (runs.is_allowed(items, is_taken, other, budget) and runs.is_filled(other, at))
    }
  }

  claim are_settled(items, stakes, is_dangerous, is_taken, budget, kept)
}

proof fn turns_make_best_runs(
  items: [Item],
  stakes: [Stake],
  is_dangerous: [Bool],
  budget: Int,
  is_taken: [Bool],
  divided: [Run],
) {
  require are_settled(items, stakes, is_dangerous, is_taken, budget, [])
  require runs.is_allowed(items, is_taken, divided, budget)
  require runs.is_best(items, is_taken, divided, budget),
    runs.prefers_earlier(items, is_taken, divided)

  claim is_best(items, is_dangerous, divided, budget)
  claim runs.prefers_earlier(items, is_dangerous, divided)
  claim takes_turns(items, stakes, is_dangerous, divided, budget)
}
