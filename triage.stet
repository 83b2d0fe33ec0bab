// Chooses runs when the budget may be too small for all the required items.

must not panic

part proofs/triage

import ./cover
import ./runs { Item, Run }
import ./turns { Stake }

// Whether `a` fills every required item that `b` does.
pub spec fn is_as_safe(a: [Run], b: [Run], items: [Item]) -> Bool {
  every at in 0..items.size {
    if items[at].is_required and runs.is_filled(b, at) { runs.is_filled(a, at) }
  }
}

// Whether no other set that's as safe fits the budget and is safer, or better.
pub spec fn is_best(items: [Item], divided: [Run], budget: Int) -> Bool {
  every other: [Run] {
    if runs.fits(items, other, budget) and is_as_safe(other, divided, items) {
      is_as_safe(divided, other, items) and not runs.is_better(items, other, divided)
    }
  }
}

// Whether `other` only fills another required item by leaving one whose turn is earlier.
pub spec fn gives_up_earlier(other: [Run], divided: [Run], items: [Item], stakes: [Stake]) -> Bool {
  every at in 0..items.size {
    if items[at].is_required and runs.fills_instead(other, divided, at) {
      any lost in 0..items.size {
        runs.fills_instead(divided, other, lost) and turns.goes_before(stakes, lost, at)
      }
    }
  }
}

pub spec fn takes_turns(items: [Item], stakes: [Stake], divided: [Run], budget: Int) -> Bool {
  every other: [Run] {
    if runs.fits(items, other, budget) { gives_up_earlier(other, divided, items, stakes) }
  }
}

// Does as `runs.choose` does, but only requires the items that fit in their turns. That's all the
// required ones if the budget allows.
pub fn choose(items: [Item], stakes: [Stake], budget: i32) -> List<Run> {
  proved require budget >= 0, runs.are_rows(items), stakes.size == items.size

  claim runs.are_runs(items, result) and runs.divides_all(items, result)
  claim runs.chosen_cost(items, result) <= budget
  claim is_best(items, result, budget) and runs.prefers_earlier(items, result)
  claim takes_turns(items, stakes, result, budget)

  if not items.any(item => item.is_required) {
    prove runs.is_allowed(items, [], budget)
    return runs.choose(items, budget)
  }

  is_taken = take_turns(items, stakes, budget)
  eased = List.filled_by(items.size, at => Item { ..items[at], is_required: is_taken[at] })
  proof covers_are_allowed(items, is_taken, eased, budget)
  divided = runs.choose(eased, budget)
  proof turns_make_best_runs(items, stakes, budget, is_taken, eased, divided)
  divided
}

// Returns whether each item is taken. A required one is, if it fits along with those that were
// taken before its turn.
//
// Each try takes a pass over all the items, so it tries many turns at once. If they fit together,
// then each would have in its own turn.
fn take_turns(items: [Item], stakes: [Stake], budget: i32) -> List<Bool> {
  proved require budget >= 0, runs.are_rows(items), stakes.size == items.size

  claim are_settled(items, stakes, result, budget, [])
  claim any divided: [Run] { cover.is_cover(items, result, budget, divided) }

  var waiting = turns.order(stakes, items.map(item => item.is_required))
  var is_taken = List.filled(items.size, false), stride = waiting.size
  prove cover.is_cover(items, is_taken, budget, [])
  while not waiting.is_empty() {
    decreases (waiting.size, stride)
    invariant stride >= 0 and (stride > 0 or waiting.is_empty())
    invariant are_waiting(items, stakes, waiting)
    invariant are_settled(items, stakes, is_taken, budget, waiting)

    count = min(stride, waiting.size)
    var tried = copy is_taken
    for next in waiting[..count] { tried[next] = true }

    if cover.can_fill(items, tried, budget) {
      is_taken = tried
      waiting.remove_range(0, count)
      stride = 2 * count
    } else if count > 1 {
      stride = count / 2
    } else {
      // This one is passed over, and so is any other that no longer fits, since it never will.
      does_fit = cover.can_fill_with_each(items, is_taken, budget)
      kept = those_that_fit(waiting[1..], does_fit)
      prove every other: [Run] {
        if cover.is_cover(items, is_taken, budget, other) and runs.is_filled(other, waiting[0]) {
          cover.is_cover(items, tried, budget, other)
        }
      }

      proof passing_over_settles(items, stakes, is_taken, budget, waiting, kept)
      waiting = kept
    }
  }

  is_taken
}

fn those_that_fit(waiting: [Size], does_fit: [Bool]) -> List<Size> {
  proved require every at in waiting { at < does_fit.size }

  waiting.filter(at => does_fit[at])
}
