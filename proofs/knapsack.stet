// Why the knapsack's choice is the best.

part of knapsack

// The most that `spend` can buy from the first `count` items.
spec fn most(items: [Item], count: Int, spend: Int) -> Int {
  if not 0 < count <= items.size { return 0 }
  item = items[count - 1]
  without = most(items, count - 1, spend)
  if item.cost > spend { return without }
  max(without, most(items, count - 1, spend - item.cost) + item.value)
}

// Whether the steps are in order from 0, are within `budget`, and each change the value.
spec fn are_steps(steps: [Step], budget: Int) -> Bool {
  steps.size > 0
    and steps[0].spend == 0
    and (every step in steps { step.spend <= budget })
    and (every i in 0..steps.size, j in i + 1..steps.size { steps[i].spend < steps[j].spend })
    and every i in 1..steps.size { steps[i - 1].value != steps[i].value }
}

// The value of the last step that `spend` reaches.
spec fn value_at(steps: [Step], spend: Int) -> Int {
  last = steps.last() else return 0
  if last.spend <= spend { last.value } else { value_at(steps[..steps.size - 1], spend) }
}

spec fn is_step_for(steps: [Step], at: Int, spend: Int) -> Bool {
  0 <= at < steps.size
    and steps[at].spend <= spend
    and (at + 1 == steps.size or spend < steps[at + 1].spend)
}

spec fn is_among(list: [Budgets], spend: Int) -> Bool {
  any budgets in list { budgets.first <= spend <= budgets.last }
}

spec fn says_when_it_helps(items: [Item], at: Int, helps: [Budgets], budget: Int) -> Bool {
  every spend in 0..=budget {
    is_among(helps, spend) == (most(items, at + 1, spend) > most(items, at, spend))
  }
}

spec fn is_offered(
  item: Item,
  before: [Step],
  after: [Step],
  helps: [Budgets],
  spend: Int,
) -> Bool {
  without = value_at(before, spend)
  with_item = if item.cost > spend { 0 } else { value_at(before, spend - item.cost) + item.value }
  value_at(after, spend) == max(without, with_item)
    and is_among(helps, spend) == (with_item > without)
}

proof fn step_has_its_value(steps: [Step], budget: Int, at: Int) {
  require are_steps(steps, budget), 0 <= at < steps.size
  decreases steps.size
  claim every spend in 0..=budget {
    if is_step_for(steps, at, spend) { value_at(steps, spend) == steps[at].value }
  }

  if at + 1 < steps.size { step_has_its_value(steps[..steps.size - 1], budget, at) }
}

proof fn last_step_is_a_change(steps: [Step], budget: Int) {
  require are_steps(steps, budget)

  spec spend = steps[steps.size - 1].spend

  claim value_at(steps, spend) == value_at(steps, budget)
  claim spend == 0 or value_at(steps, spend - 1) != value_at(steps, spend)
}

pub proof fn picking_adds(items: [Item], picks: [Bool], at: Int) {
  require picks.size == items.size, 0 <= at < items.size, not picks[at]
  claim cost_of(items, picks.with_item_at(at, true)) == cost_of(items, picks) + items[at].cost
  claim value_of(items, picks.with_item_at(at, true)) == value_of(items, picks) + items[at].value
}

proof fn nothing_beats_most(items: [Item], picks: [Bool], count: Int, spend: Int) {
  require picks.size == items.size, 0 <= count <= items.size
  decreases count
  claim 0 <= cost_of(items, picks[..count]) <= items[..count].sum(item => item.cost)
  claim if cost_of(items, picks[..count]) <= spend {
    value_of(items, picks[..count]) <= most(items, count, spend)
  }

  if count > 0 {
    nothing_beats_most(items, picks, count - 1, spend)
    nothing_beats_most(items, picks, count - 1, spend - items[count - 1].cost)
  }
}

proof fn taking_all_is_best(items: [Item], all: [Bool]) {
  require all.size == items.size, every at in 0..items.size { all[at] == (items[at].value > 0) }
  claim is_cheapest(items, all)
  claim cost_of(items, all) <= items.sum(item => item.cost)
  claim every other: [Bool] {
    if other.size == items.size { value_of(items, other) <= value_of(items, all) }
  }
}

proof fn most_is_within_total(items: [Item], count: Int, budget: Int) {
  require 0 <= count < items.size
  decreases count
  claim every spend in 0..=budget {
    most(items, count, spend) <= items[..count].sum(item => item.value)
  }

  claim items[..count].sum(item => item.value) + items[count].value <= items.sum(item => item.value)

  if count > 0 { most_is_within_total(items, count - 1, budget) }
}

proof fn more_buys_no_less(items: [Item], count: Int, spend: Int) {
  decreases max(count, 0)
  claim most(items, count, spend - 1) <= most(items, count, spend)

  if 0 < count <= items.size {
    more_buys_no_less(items, count - 1, spend)
    more_buys_no_less(items, count - 1, spend - items[count - 1].cost)
  }
}
