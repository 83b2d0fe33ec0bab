// Why choosing in two rounds gives the best runs.

part of triage

// Whether two lists differ at most in their values, and in what's required.
spec fn have_same_volumes(a: [Item], b: [Item]) -> Bool {
  a.size == b.size and every i in 0..a.size {
    a[i].row == b[i].row
      and a[i].start.bags == b[i].start.bags
      and a[i].start.rest == b[i].start.rest
      and a[i].end.bags == b[i].end.bags
      and a[i].end.rest == b[i].end.rest
  }
}

spec fn urgency(item: Item) -> Int {
  if item.is_required { item.end.value - item.start.value } else { 0 }
}

spec fn are_valued(valued: [Item], items: [Item]) -> Bool {
  have_same_volumes(items, valued)
    and (every i in 0..items.size {
      not valued[i].is_required and valued[i].end.value - valued[i].start.value == urgency(items[i])
    })
    and every i in 1..items.size {
      if items[i - 1].row == items[i].row { valued[i - 1].end.value == valued[i].start.value }
    }
}

spec fn are_eased(eased: [Item], items: [Item], divided: [Run]) -> Bool {
  eased.size == items.size and every i in 0..items.size {
    eased[i] == Item { ..items[i], is_required: items[i].is_required and runs.is_taken(divided, i) }
  }
}

proof fn costs_agree(a: [Item], b: [Item], divided: [Run]) {
  require have_same_volumes(a, b)

  claim runs.are_runs(a, divided) == runs.are_runs(b, divided)
  claim runs.divides_all(a, divided) == runs.divides_all(b, divided)
  claim runs.chosen_cost(a, divided) == runs.chosen_cost(b, divided)
}

proof fn values_agree(items: [Item], first: [Run], eased: [Item], divided: [Run]) {
  require are_eased(eased, items, first)

  claim runs.chosen_value(items, divided) == runs.chosen_value(eased, divided)
}

// The value of the required items that these runs take in, among the first `count`.
spec fn taken_urgency(items: [Item], divided: [Run], count: Int) -> Int {
  if not 0 < count <= items.size { return 0 }
  last = if runs.is_taken(divided, count - 1) { urgency(items[count - 1]) } else { 0 }
  taken_urgency(items, divided, count - 1) + last
}

// Runs that take in the same items, or more, are worth that much more.
proof fn safer_is_more_urgent(items: [Item], a: [Run], b: [Run], count: Int) {
  require are_rising(items), 0 <= count <= items.size
  require every at in 0..count {
    if items[at].is_required and runs.is_taken(b, at) { runs.is_taken(a, at) }
  }

  decreases count

  claim taken_urgency(items, a, count) >= taken_urgency(items, b, count)
  claim taken_urgency(items, a, count) > taken_urgency(items, b, count) or every at in 0..count {
    if items[at].is_required and runs.is_taken(a, at) { runs.is_taken(b, at) }
  }

  if count > 0 { safer_is_more_urgent(items, a, b, count - 1) }
}

// The stretch from item `from` up to item `to` is all taken or all left.
proof fn stretch_adds(
  items: [Item],
  valued: [Item],
  divided: [Run],
  from: Int,
  to: Int,
  is_chosen: Bool,
) {
  require are_valued(valued, items), runs.are_rows(items), 0 <= from <= to <= items.size
  require every at in from..to { runs.is_taken(divided, at) == is_chosen }
  require not is_chosen or runs.is_run(items, from, to - 1)
  decreases to

  claim taken_urgency(items, divided, to)
    == taken_urgency(items, divided, from)
      + if is_chosen { runs.worth(valued, from, to - 1) } else { 0 }

  if to > from + 1 {
    stretch_adds(items, valued, divided, from, to - 1, is_chosen)
  }
}

// The first `done` runs are those that lie before item `count`.
proof fn value_is_urgency(items: [Item], valued: [Item], divided: [Run], done: Int, count: Int) {
  require are_valued(valued, items), runs.are_rows(items), runs.are_runs(items, divided)
  require 0 <= done <= divided.size, 0 <= count <= items.size
  require done == 0 or divided[done - 1].last < count
  require done == divided.size or count <= divided[done].first
  decreases done

  claim runs.chosen_value(valued, divided[..done]) == taken_urgency(items, divided, count)

  if done > 0 {
    run = divided[done - 1]
    value_is_urgency(items, valued, divided, done - 1, run.first)
    stretch_adds(items, valued, divided, run.first, run.last + 1, run.is_chosen)
    stretch_adds(items, valued, divided, run.last + 1, count, false)
  }
}

// No set that fits takes in all the required items that the first round does, and one more.
proof fn none_is_safer(items: [Item], budget: Int, valued: [Item], first: [Run], other: [Run]) {
  require are_valued(valued, items), runs.are_rows(items), are_rising(items)
  require runs.are_runs(items, first), runs.is_best(valued, first, budget)
  require runs.are_runs(items, other), runs.chosen_cost(items, other) <= budget
  require is_as_safe(items, other, first)

  claim is_as_safe(items, first, other)

  costs_agree(items, valued, other)
  value_is_urgency(items, valued, first, first.size, items.size)
  value_is_urgency(items, valued, other, other.size, items.size)
  safer_is_more_urgent(items, other, first, items.size)
}

proof fn rounds_make_best_runs(
  items: [Item],
  budget: Int,
  valued: [Item],
  first: [Run],
  eased: [Item],
  second: [Run],
) {
  require runs.are_rows(items),
    are_rising(items),
    are_valued(valued, items),
    are_eased(eased, items, first)
  require runs.are_runs(items, first), runs.is_best(valued, first, budget)
  require runs.is_allowed(eased, second, budget), runs.divides_all(eased, second)
  require runs.is_best(eased, second, budget), runs.prefers_earlier(eased, second)

  claim runs.are_runs(items, second) and runs.divides_all(items, second)
  claim runs.chosen_cost(items, second) <= budget
  claim is_best(items, second, budget) and runs.prefers_earlier(items, second)

  costs_agree(items, eased, second)
  values_agree(items, first, eased, second)
  prove every other: [Run] {
    if runs.are_runs(items, other)
        and runs.chosen_cost(items, other) <= budget
        and is_as_safe(items, other, second) {
      is_as_safe(items, second, other) and not runs.is_better(items, other, second)
    }
  } by {
    none_is_safer(items, budget, valued, first, other)
    costs_agree(items, eased, other)
  }
}
