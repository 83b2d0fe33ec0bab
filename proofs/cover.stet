// Why one pass finds the fewest bags.

part of cover

spec fn Pass.has_size(self, count: Int, budget: Int) -> Bool {
  @fewest.size == count + 1
    and @edges.size == count
    and every bags in @fewest { bags <= budget + 1 }
}

// Whether the forward pass is right about item `at`.
spec fn is_forward_at(
  pass: Pass,
  items: [Item],
  is_required: [Bool],
  budget: Int,
  at: Int,
) -> Bool {
  if not (0
      <= at
      < min(min(items.size, is_required.size), min(pass.edges.size, pass.fewest.size - 1))) {
    return false
  }

  edge = pass.edges[at]
  without = if is_required[at] { budget + 1 } else { pass.fewest[at] }
  pass.fewest[at + 1] == min(bags_between(edge, end_of(items[at], 0)), without)
    and (any first in 0..=at {
      items[first].row == items[at].row and edge == start_of(items[first], pass.fewest[first])
    })
    and every first in 0..=at {
      if items[first].row == items[at].row {
        not edge.is_below(start_of(items[first], pass.fewest[first]))
      }
    }
}

spec fn is_backward_at(
  pass: Pass,
  items: [Item],
  is_required: [Bool],
  budget: Int,
  at: Int,
) -> Bool {
  if not (0 <= at < items.size
      and is_required.size == items.size
      and pass.edges.size == items.size
      and pass.fewest.size == items.size + 1) {
    return false
  }

  edge = pass.edges[at]
  without = if is_required[at] { budget + 1 } else { pass.fewest[at + 1] }
  pass.fewest[at] == min(bags_between(start_of(items[at], 0), edge), without)
    and (any last in at..items.size {
      items[last].row == items[at].row and edge == end_of(items[last], pass.fewest[last + 1])
    })
    and every last in at..items.size {
      if items[last].row == items[at].row {
        not end_of(items[last], pass.fewest[last + 1]).is_below(edge)
      }
    }
}

spec fn is_forward(pass: Pass, items: [Item], is_required: [Bool], budget: Int) -> Bool {
  is_required.size == items.size
    and pass.has_size(items.size, budget)
    and pass.fewest[0] == 0
    and every at in 0..items.size { is_forward_at(pass, items, is_required, budget, at) }
}

spec fn is_backward(pass: Pass, items: [Item], is_required: [Bool], budget: Int) -> Bool {
  is_required.size == items.size
    and pass.has_size(items.size, budget)
    and pass.fewest[items.size] == 0
    and every at in 0..items.size { is_backward_at(pass, items, is_required, budget, at) }
}

// No runs fill the required items before `count` with fewer bags than the pass found.
proof fn none_before_is_cheaper(
  pass: Pass,
  items: [Item],
  is_required: [Bool],
  budget: Int,
  divided: [Run],
  count: Int,
) {
  require is_forward(pass, items, is_required, budget), runs.are_runs(items, divided)
  require 0 <= count <= items.size, every run in divided { run.last < count }
  require every at in 0..count {
    if is_required[at] { runs.is_filled(divided, at) }
  }

  decreases count + divided.size

  claim pass.fewest[count] <= runs.chosen_cost(items, divided)

  if divided.last() is some(run) and run.last == count - 1 {
    none_before_is_cheaper(
      pass,
      items,
      is_required,
      budget,
      divided[..divided.size - 1],
      if run.is_chosen { run.first } else { count },
    )
  } else if count > 0 {
    none_before_is_cheaper(pass, items, is_required, budget, divided, count - 1)
  }
}

proof fn none_after_is_cheaper(
  pass: Pass,
  items: [Item],
  is_required: [Bool],
  budget: Int,
  divided: [Run],
  from: Int,
) {
  require is_backward(pass, items, is_required, budget), runs.are_runs(items, divided)
  require 0 <= from <= items.size, every run in divided { run.first >= from }
  require every at in from..items.size {
    if is_required[at] { runs.is_filled(divided, at) }
  }

  decreases items.size - from + divided.size

  claim pass.fewest[from] <= runs.chosen_cost(items, divided)

  if divided.first() is some(run) and run.first == from {
    none_after_is_cheaper(
      pass,
      items,
      is_required,
      budget,
      divided[1..],
      if run.is_chosen { run.last + 1 } else { from },
    )
  } else if from < items.size {
    none_after_is_cheaper(pass, items, is_required, budget, divided, from + 1)
  }
}

// The run at `index` fills item `at`, and neither it nor those on each side beat the passes.
proof fn none_through_is_cheaper(
  before: Pass,
  after: Pass,
  items: [Item],
  is_required: [Bool],
  budget: Int,
  divided: [Run],
  index: Int,
  at: Int,
) {
  require is_forward(before, items, is_required, budget),
    is_backward(after, items, is_required, budget)
  require runs.is_allowed(items, is_required, divided, budget), 0 <= index < divided.size
  require divided[index].is_chosen, divided[index].first <= at <= divided[index].last
  require runs.are_rows(items)

  claim bags_between(before.edges[at], after.edges[at]) <= budget

  run = divided[index]
  none_before_is_cheaper(before, items, is_required, budget, divided[..index], run.first)
  none_after_is_cheaper(after, items, is_required, budget, divided[index + 1..], run.last + 1)
  prove runs.chosen_cost(items, divided)
    == runs.chosen_cost(items, divided[..index])
      + runs.cost(items, run.first, run.last)
      + runs.chosen_cost(items, divided[index + 1..])
}

// Where the best run that fills item `at` begins.
spec fn first_for(pass: Pass, items: [Item], at: Int, tried: Int) -> Size {
  opaque

  decreases max(tried, 0)

  claim if tried <= at < min(items.size, min(pass.edges.size, pass.fewest.size))
      and any first in 0..=tried {
        items[first].row == items[at].row
          and pass.edges[at] == start_of(items[first], pass.fewest[first])
      } {
    result <= tried
      and items[result].row == items[at].row
      and pass.edges[at] == start_of(items[result], pass.fewest[result])
  }

  if not 0 < tried <= at < min(items.size, min(pass.edges.size, pass.fewest.size)) { return 0 }
  if items[tried].row == items[at].row
      and pass.edges[at] == start_of(items[tried], pass.fewest[tried]) {
    return Size.of(tried) else 0
  }

  first_for(pass, items, at, tried - 1)
}

// The runs that the forward pass found for the first `count` items.
spec fn runs_found(pass: Pass, items: [Item], is_required: [Bool], count: Int) -> [Run] {
  decreases max(count, 0)

  if not 0 < count <= min(is_required.size, pass.fewest.size - 1) { return [] }
  if not is_required[count - 1] and pass.fewest[count] == pass.fewest[count - 1] {
    return runs_found(pass, items, is_required, count - 1)
  }

  first = min(first_for(pass, items, count - 1, count - 1), count - 1)
  run = Run { first: Size.of(first) else 0, last: Size.of(count - 1) else 0, is_chosen: true }
  runs_found(pass, items, is_required, first) + [run]
}

proof fn found_runs_are_allowed(
  pass: Pass,
  items: [Item],
  is_required: [Bool],
  budget: Int,
  count: Int,
) {
  require is_forward(pass, items, is_required, budget), runs.are_rows(items)
  require 0 <= count <= items.size, pass.fewest[count] <= budget
  decreases count

  spec found = runs_found(pass, items, is_required, count)

  claim found.size <= count
    and runs.are_runs(items, found)
    and every run in found { run.last < count }
  claim runs.chosen_cost(items, found) == pass.fewest[count]
  claim every at in 0..count {
    if is_required[at] { runs.is_filled(found, at) }
  }

  if count > 0 {
    if not is_required[count - 1] and pass.fewest[count] == pass.fewest[count - 1] {
      found_runs_are_allowed(pass, items, is_required, budget, count - 1)
    } else {
      first = first_for(pass, items, count - 1, count - 1)
      prove pass.fewest[count] == pass.fewest[first] + runs.cost(items, first, count - 1)
      found_runs_are_allowed(pass, items, is_required, budget, first)
    }
  }
}
