// Chooses runs when the budget may be too small for all the required items.

must not panic

part proofs/triage

import ./knapsack { Amount }
import ./runs { Item, Run, Tally }

// Whether each item adds to its row's value, and what lies between two takes nothing from it.
pub spec fn are_rising(items: [Item]) -> Bool {
  (every item in items { item.start.value < item.end.value }) and every at in 1..items.size {
    if items[at - 1].row == items[at].row { items[at - 1].end.value <= items[at].start.value }
  }
}

// Whether `a` takes in every required item that `b` does.
pub spec fn is_as_safe(items: [Item], a: [Run], b: [Run]) -> Bool {
  every at in 0..items.size {
    if items[at].is_required and runs.is_taken(b, at) { runs.is_taken(a, at) }
  }
}

// Whether no other set that's as safe fits the budget and is safer, or better.
pub spec fn is_best(items: [Item], divided: [Run], budget: Int) -> Bool {
  every other: [Run] {
    if runs.are_runs(items, other)
        and runs.chosen_cost(items, other) <= budget
        and is_as_safe(items, other, divided) {
      is_as_safe(items, divided, other) and not runs.is_better(items, other, divided)
    }
  }
}

// Does as `runs.choose` does, but only requires the most valuable set of required items that fits.
// That's all of them if the budget allows.
pub fn choose(items: [Item], budget: i32) -> List<Run> {
  proved require budget >= 0, runs.are_rows(items), are_rising(items)

  claim runs.are_runs(items, result) and runs.divides_all(items, result)
  claim runs.chosen_cost(items, result) <= budget
  claim is_best(items, result, budget) and runs.prefers_earlier(items, result)

  if not items.any(item => item.is_required) {
    prove runs.is_allowed(items, [], budget)
    return runs.choose(items, budget)
  }

  valued = valuing_required(items)
  prove runs.is_allowed(valued, [], budget)
  first = runs.choose(valued, budget)

  eased = requiring_taken(items, first)
  proof costs_agree(valued, eased, first)
  second = runs.choose(eased, budget)
  proof rounds_make_best_runs(items, budget, valued, first, eased, second)
  second
}

// Returns the same items with none required, and with a value only for those that were.
fn valuing_required(items: [Item]) -> List<Item> {
  proved require are_rising(items)

  claim are_valued(result, items)

  var valued = List<Item>(), total: Amount = 0
  for at, item in items {
    invariant if at == 0 {
      total == 0
    } else {
      total == valued[at - 1].end.value and total <= items[at - 1].end.value
    }

    if at > 0 and items[at - 1].row != item.row { total = 0 }
    start = Tally { ..item.start, value: total }
    if item.is_required { total += item.end.value - item.start.value }
    valued.push(Item { row: item.row, start, end: Tally { ..item.end, value: total } })
  }

  valued
}

// Returns the same items, with those that these runs leave no longer required.
fn requiring_taken(items: [Item], divided: [Run]) -> List<Item> {
  proved require runs.are_runs(items, divided), runs.divides_all(items, divided)

  claim are_eased(result, items, divided)

  var eased = copy items
  for done, run in divided {
    invariant every i in 0..items.size {
      is_left = any earlier in divided[..done] {
        not earlier.is_chosen and earlier.first <= i <= earlier.last
      }

      eased[i] == Item { ..items[i], is_required: items[i].is_required and not is_left }
    }

    if run.is_chosen { continue }
    for at in run.first..run.last + 1 { eased[at].is_required = false }
  }

  eased
}
