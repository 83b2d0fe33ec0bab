// Chooses runs when the budget may be too small for all the required items.

must not panic

import ./cover
import ./runs { Item, Run }
import ./turns { Stake }

// Whether `a` takes in every required item that `b` does.
pub spec fn is_as_safe(items: [Item], a: [Run], b: [Run]) -> Bool {
  every at in 0..items.size {
    if items[at].is_required and runs.is_taken(b, at) { runs.is_taken(a, at) }
  }
}

// Whether no other set that's as safe fits the budget and is safer, or better.
pub spec fn is_best(items: [Item], divided: [Run], budget: Int) -> Bool {
  every other: [Run] {
    if runs.are_runs(items, other)
        and runs.chosen_cost(items, other) <= budget
        and is_as_safe(items, other, divided) {
      is_as_safe(items, divided, other) and not runs.is_better(items, other, divided)
    }
  }
}

// Does as `runs.choose` does, but only requires the items that fit in their turns. That's all the
// required ones if the budget allows.
pub fn choose(items: [Item], stakes: [Stake], budget: i32) -> List<Run> {
  proved require budget >= 0, runs.are_rows(items), stakes.size == items.size

  claim runs.are_runs(items, result) and runs.divides_all(items, result)
  claim runs.chosen_cost(items, result) <= budget
  claim is_best(items, result, budget) and runs.prefers_earlier(items, result)

  if not items.any(item => item.is_required) {
    prove runs.is_allowed(items, [], budget)
    return runs.choose(items, budget)
  }

  is_taken = take_turns(items, stakes, budget)
  eased = List.filled_by(items.size, at => Item { ..items[at], is_required: is_taken[at] })
  runs.choose(eased, budget)
}

// Returns whether each item is taken. A required one is, if it fits along with those that were
// taken before its turn.
//
// Each try takes a pass over all the items, so it tries many turns at once. If they fit together,
// then each would have in its own turn.
fn take_turns(items: [Item], stakes: [Stake], budget: i32) -> List<Bool> {
  proved require budget >= 0, runs.are_rows(items), stakes.size == items.size

  var waiting = turns.order(stakes, items.map(item => item.is_required))
  var is_taken = List.filled(items.size, false), stride = waiting.size
  while not waiting.is_empty() {
    count = min(stride, waiting.size)
    var tried = copy is_taken
    for at in waiting[..count] { tried[at] = true }

    if cover.fits(items, tried, budget) {
      is_taken = tried
      waiting.remove_range(0, count)
      stride = 2 * count
    } else if count > 1 {
      stride = count / 2
    } else {
      // This one is passed over, and so is any other that no longer fits, since it never will.
      does_fit = cover.fits_with_each(items, is_taken, budget)
      waiting = waiting[1..].filter(at => does_fit[at])
    }
  }

  is_taken
}
