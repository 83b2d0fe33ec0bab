// Chooses runs when the budget may be too small for all the dangerous items.

must not panic

part proofs/triage

import ./cover
import ./runs { Item, Run }
import ./turns { Stake }

// Whether `a` fills every dangerous item that `b` does.
pub spec fn is_as_safe(a: [Run], b: [Run], is_dangerous: [Bool]) -> Bool {
  every at in 0..is_dangerous.size {
    if is_dangerous[at] and runs.is_filled(b, at) { runs.is_filled(a, at) }
  }
}

// Whether no other set that's as safe fits the budget and is safer, or better.
pub spec fn is_best(items: [Item], is_dangerous: [Bool], divided: [Run], budget: Int) -> Bool {
  every other: [Run] {
    if runs.fits(items, other, budget) and is_as_safe(other, divided, is_dangerous) {
      is_as_safe(divided, other, is_dangerous) and not runs.is_better(items, other, divided)
    }
  }
}

// Whether `other` only fills another dangerous item by leaving one whose turn is earlier.
pub spec fn gives_up_earlier(
  other: [Run],
  divided: [Run],
  stakes: [Stake],
  is_dangerous: [Bool],
) -> Bool {
  every at in 0..is_dangerous.size {
    if is_dangerous[at] and runs.fills_instead(other, divided, at) {
      any lost in 0..is_dangerous.size {
        runs.fills_instead(divided, other, lost) and turns.goes_before(stakes, lost, at)
      }
    }
  }
}

pub spec fn takes_turns(
  items: [Item],
  stakes: [Stake],
  is_dangerous: [Bool],
  divided: [Run],
  budget: Int,
) -> Bool {
  every other: [Run] {
    if runs.fits(items, other, budget) { gives_up_earlier(other, divided, stakes, is_dangerous) }
  }
}

// Does as `runs.choose` does, and requires the dangerous items that are taken in their turns.
// That's all of them if the budget allows.
pub fn choose(items: [Item], stakes: [Stake], is_dangerous: [Bool], budget: i32) -> List<Run> {
  proved require budget >= 0, runs.are_rows(items)
  proved require stakes.size == items.size, is_dangerous.size == items.size

  claim runs.are_runs(items, result) and runs.divides_all(items, result)
  claim runs.chosen_cost(items, result) <= budget
  claim is_best(items, is_dangerous, result, budget)
  claim runs.prefers_earlier(items, is_dangerous, result)
  claim takes_turns(items, stakes, is_dangerous, result, budget)

  is_taken = take_turns(items, stakes, is_dangerous, budget)
  divided = runs.choose(items, is_taken, budget)
  proof turns_make_best_runs(items, stakes, is_dangerous, budget, is_taken, divided)
  divided
}

// Returns whether each item is taken. A dangerous one is, if it fits along with those that were
// taken before its turn.
//
// Each try takes a pass over all the items, so it tries many turns at once. If they fit together,
// then each would have in its own turn.
fn take_turns(items: [Item], stakes: [Stake], is_dangerous: [Bool], budget: i32) -> List<Bool> {
  proved require budget >= 0, runs.are_rows(items)
  proved require stakes.size == items.size, is_dangerous.size == items.size

  claim are_settled(items, stakes, is_dangerous, result, budget, [])
  claim any divided: [Run] { runs.is_allowed(items, result, divided, budget) }

  var waiting = turns.order(stakes, is_dangerous)
  var is_taken = List.filled(items.size, false), stride = waiting.size
  prove runs.is_allowed(items, is_taken, [], budget)
  while not waiting.is_empty() {
    decreases (waiting.size, stride)
    invariant stride >= 0 and (stride > 0 or waiting.is_empty())
    invariant are_waiting(stakes, is_dangerous, waiting)
    invariant are_settled(items, stakes, is_dangerous, is_taken, budget, waiting)

    count = min(stride, waiting.size)
    var tried = copy is_taken
    for next in waiting[..count] { tried[next] = true }

    if cover.can_fill(items, tried, budget) {
      is_taken = tried
      waiting.remove_range(0, count)
      stride = 2 * count
    } else if count > 1 {
      stride = count / 2
    } else {
      // This one is passed over, and so is any other that no longer fits, since it never will.
      does_fit = cover.can_fill_with_each(items, is_taken, budget)
      kept = those_that_fit(waiting[1..], does_fit)
      prove every other: [Run] {
        if runs.is_allowed(items, is_taken, other, budget) and runs.is_filled(other, waiting[0]) {
          runs.is_allowed(items, tried, other, budget)
        }
      }

      proof passing_over_settles(items, stakes, is_dangerous, is_taken, budget, waiting, kept)
      waiting = kept
    }
  }

  is_taken
}

fn those_that_fit(waiting: [Size], does_fit: [Bool]) -> List<Size> {
  proved require every at in waiting { at < does_fit.size }

  waiting.filter(at => does_fit[at])
}
