// Works out whether some runs that fit a number of bags can fill all the required items.
//
// That depends on more than each item's own bags, since neighbors can share a run. It takes one
// pass, because of all the runs that reach an item, just one needs to be kept.

must not panic

part proofs/cover

import ./runs { Item, Run, Volume, bags_between }

// What a pass has found. `fewest[at]` is the bags for the required items that it had passed at the
// boundary before item `at`, or `budget + 1` if that's too many. `edges[at]` is the best edge
// behind it for the far end of a run that fills that item.
data Pass { fewest: List<Size>, edges: List<Volume> }

// Whether the required items can all be filled.
pub fn can_fill(items: [Item], is_required: [Bool], budget: i32) -> Bool {
  proved require budget >= 0, runs.are_rows(items), is_required.size == items.size

  claim result == any divided: [Run] { runs.is_allowed(items, is_required, divided, budget) }

  pass = forward(items, is_required, budget)
  prove every divided: [Run] {
    if runs.is_allowed(items, is_required, divided, budget) { pass.fewest[items.size] <= budget }
  } by {
    none_before_is_cheaper(pass, items, is_required, budget, divided, items.size)
  }

  prove if pass.fewest[items.size] <= budget {
    found = runs_found(pass, items, is_required, items.size)
    found.size <= items.size and runs.is_allowed(items, is_required, found, budget)
  } by {
    found_runs_are_allowed(pass, items, is_required, budget, items.size)
  }

  pass.fewest[items.size] <= budget
}

// Returns whether each item can be filled along with all the required ones.
pub fn can_fill_with_each(items: [Item], is_required: [Bool], budget: i32) -> List<Bool> {
  proved require budget >= 0, runs.are_rows(items), is_required.size == items.size

  claim result.size == items.size
  claim every divided: [Run] {
    if runs.is_allowed(items, is_required, divided, budget) {
      every at in 0..items.size { result[at] or not runs.is_filled(divided, at) }
    }
  }

  (before, after) = (forward(items, is_required, budget), backward(items, is_required, budget))
  prove every divided: [Run] {
    if runs.is_allowed(items, is_required, divided, budget) {
      every at in 0..items.size {
        if runs.is_filled(divided, at) { bags_between(before.edges[at], after.edges[at]) <= budget }
      }
    }
  } by {
    prove every index in 0..divided.size, at in divided[index].first..=divided[index].last {
      if divided[index].is_chosen { bags_between(before.edges[at], after.edges[at]) <= budget }
    } by {
      none_through_is_cheaper(before, after, items, is_required, budget, divided, index, at)
    }
  }

  List.filled_by(items.size, at => bags_between(before.edges[at], after.edges[at]) <= budget)
}

fn forward(items: [Item], is_required: [Bool], budget: i32) -> Pass {
  proved require budget >= 0, runs.are_rows(items), is_required.size == items.size

  claim is_forward(result, items, is_required, budget)

  var pass = blank_pass(items.size)
  for at, item in items {
    invariant pass.has_size(items.size, budget) and pass.fewest[0] == 0

    // The pass is right about the items before this one.
    invariant every done in 0..at { is_forward_at(pass, items, is_required, budget, done) }

    var edge = start_of(item, pass.fewest[at])
    if at > 0 and items[at - 1].row == item.row and edge.is_below(pass.edges[at - 1]) {
      edge = pass.edges[at - 1]
    }

    pass.edges[at] = edge
    with_item = bags_between(edge, end_of(item, 0))
    pass.fewest[at + 1] =
      min(with_item, if is_required[at] { Int(budget) + 1 } else { pass.fewest[at] })
  }

  pass
}

fn backward(items: [Item], is_required: [Bool], budget: i32) -> Pass {
  proved require budget >= 0, runs.are_rows(items), is_required.size == items.size

  claim is_backward(result, items, is_required, budget)

  var pass = blank_pass(items.size)
  for at, item in reverse items {
    invariant pass.has_size(items.size, budget) and pass.fewest[items.size] == 0

    // The pass is right about the items after this one.
    invariant every done in at..items.size {
      is_backward_at(pass, items, is_required, budget, done)
    }

    var edge = end_of(item, pass.fewest[at + 1])
    if at + 1 < items.size and items[at + 1].row == item.row and pass.edges[at + 1].is_below(edge) {
      edge = pass.edges[at + 1]
    }

    pass.edges[at] = edge
    with_item = bags_between(start_of(item, 0), edge)
    pass.fewest[at] =
      min(with_item, if is_required[at] { Int(budget) + 1 } else { pass.fewest[at + 1] })
  }

  pass
}

fn blank_pass(count: Size) -> Pass {
  Pass { fewest: List.filled(count + 1, 0), edges: List.filled(count, Volume { bags: 0, rest: 0 }) }
}

// An edge is the volume up to where a run begins or ends. It's moved away from the run by the bags
// that are spent beyond it, so that the run's bags include those.
fn start_of(item: Item, spent_before: Size) -> Volume {
  Volume { ..item.start.volume, bags: item.start.volume.bags - spent_before }
}

fn end_of(item: Item, spent_after: Size) -> Volume {
  Volume { ..item.end.volume, bags: item.end.volume.bags + spent_after }
}
