// Why the knapsack's choice is the best.

part of knapsack

// The most that `spend` can buy from the first `count` items.
spec fn most(items: [Item], count: Int, spend: Int) -> Int {
  if not 0 < count <= items.size { return 0 }
  item = items[count - 1]
  without = most(items, count - 1, spend)
  if item.cost > spend { return without }
  max(without, most(items, count - 1, spend - item.cost) + item.value)
}

spec fn says_when_it_helps(items: [Item], at: Int, helps: [Bool], budget: Int) -> Bool {
  helps.size == budget + 1 and every spend in 0..helps.size {
    helps[spend] == (most(items, at + 1, spend) > most(items, at, spend))
  }
}

spec fn is_offered(
  item: Item,
  before: [Amount],
  after: [Amount],
  helps: [Bool],
  spend: Int,
) -> Bool {
  if not 0 <= spend < min(before.size, min(after.size, helps.size)) { return false }
  with_item = if item.cost > spend { 0 } else { before[spend - item.cost] + item.value }
  after[spend] == max(before[spend], with_item) and helps[spend] == (after[spend] > before[spend])
}

proof fn picking_adds(items: [Item], picks: [Bool], at: Int) {
  require picks.size == items.size, 0 <= at < items.size, not picks[at]
  claim cost_of(items, picks.with_item_at(at, true)) == cost_of(items, picks) + items[at].cost
  claim value_of(items, picks.with_item_at(at, true)) == value_of(items, picks) + items[at].value
}

proof fn nothing_beats_most(items: [Item], picks: [Bool], count: Int, spend: Int) {
  require picks.size == items.size, 0 <= count <= items.size
  decreases count
  claim 0 <= cost_of(items, picks[..count]) <= items[..count].sum(item => item.cost)
  claim if cost_of(items, picks[..count]) <= spend {
    value_of(items, picks[..count]) <= most(items, count, spend)
  }

  if count > 0 {
    nothing_beats_most(items, picks, count - 1, spend)
    nothing_beats_most(items, picks, count - 1, spend - items[count - 1].cost)
  }
}

proof fn taking_all_is_best(items: [Item], all: [Bool]) {
  require all.size == items.size, every at in 0..items.size { all[at] == (items[at].value > 0) }
  claim is_cheapest(items, all)
  claim cost_of(items, all) <= items.sum(item => item.cost)
  claim every other: [Bool] {
    if other.size == items.size { value_of(items, other) <= value_of(items, all) }
  }
}

proof fn most_is_within_total(items: [Item], count: Int, budget: Int) {
  require 0 <= count < items.size
  decreases count
  claim every spend in 0..=budget {
    most(items, count, spend) <= items[..count].sum(item => item.value)
  }

  claim items[..count].sum(item => item.value) + items[count].value <= items.sum(item => item.value)

  if count > 0 { most_is_within_total(items, count - 1, budget) }
}

proof fn more_buys_no_less(items: [Item], count: Int, spend: Int) {
  decreases max(count, 0)
  claim most(items, count, spend - 1) <= most(items, count, spend)

  if 0 < count <= items.size {
    more_buys_no_less(items, count - 1, spend)
    more_buys_no_less(items, count - 1, spend - items[count - 1].cost)
  }
}
