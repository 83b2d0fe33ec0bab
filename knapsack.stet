// Chooses the most valuable items that fit a budget. The choice is exact. Unless they all fit, it
// takes time and memory in proportion to the number of items times the budget.

must not panic

part proofs/knapsack

pub type Amount = Int where it >= 0
pub data Item { cost: Amount, value: Amount }

// The values that have to be compared add up to more than an Int holds.
pub type Overflow {}

pub spec fn cost_of(items: [Item], picks: [Bool]) -> Int {
  range_list(0, min(items.size, picks.size)).sum(at => if picks[at] { items[at].cost } else { 0 })
}

pub spec fn value_of(items: [Item], picks: [Bool]) -> Int {
  range_list(0, min(items.size, picks.size)).sum(at => if picks[at] { items[at].value } else { 0 })
}

// Whether no other set is worth as much for less.
pub spec fn is_cheapest(items: [Item], picks: [Bool]) -> Bool {
  every other: [Bool] {
    if other.size == items.size and cost_of(items, other) < cost_of(items, picks) {
      value_of(items, other) < value_of(items, picks)
    }
  }
}

// Whether no item is taken while an earlier one that's just like it is left.
pub spec fn prefers_earlier(items: [Item], picks: [Bool]) -> Bool {
  picks.size == items.size and every i in 0..items.size, j in i + 1..items.size {
    if items[i] == items[j] and picks[j] { picks[i] }
  }
}

// Returns whether to take each item. Of several sets that are worth the same, it takes the
// cheapest, and of items that are alike, the earliest.
pub fn choose(items: [Item], budget: i32) -> List<Bool> fails Overflow {
  require budget >= 0

  claim if fails { items.sum(item => item.value) > Int.max_value() }
  claim if succeeds {
    result.size == items.size and cost_of(items, result) <= budget
  }

  claim if succeeds {
    every other: [Bool] {
      if other.size == items.size and cost_of(items, other) <= budget {
        value_of(items, other) <= value_of(items, result)
      }
    }
  }

  claim if succeeds {
    is_cheapest(items, result) and prefers_earlier(items, result)
  }

  if does_all_fit(items, budget) {
    all = items.map(item => item.value > 0)
    proof taking_all_is_best(items, all)
    return all
  }

  var best = List.filled(Int(budget) + 1, Amount(0)), helps = List<List<Bool>>()
  for at, item in items {
    invariant every spend in 0..=budget { best[spend] == most(items, at, spend) }
    invariant every done in 0..at { says_when_it_helps(items, done, helps[done], budget) }

    proof most_is_within_total(items, at, budget)
    helps.push(offer(item, edit best))
  }

  var spend = Int(budget)
  while spend > 0 and best[spend - 1] == best[spend] {
    invariant 0 <= spend <= budget and best[spend] == best[budget]

    spend -= 1
  }

  prove every other: [Bool] {
    if other.size == items.size and cost_of(items, other) <= budget {
      value_of(items, other) <= most(items, items.size, spend)
    }
  } by {
    nothing_beats_most(items, other, items.size, budget)
  }

  prove every other: [Bool] {
    if other.size == items.size and cost_of(items, other) < spend {
      value_of(items, other) < most(items, items.size, spend)
    }
  } by {
    nothing_beats_most(items, other, items.size, spend - 1)
    more_buys_no_less(items, items.size, spend)
  }

  read_back(items, helps, budget, spend)
}

fn does_all_fit(items: [Item], budget: i32) -> Bool {
  require budget >= 0

  claim if result { items.sum(item => item.cost) <= budget }

  var spare = Int(budget)
  for item in items {
    if item.cost > spare { return false }
    spare -= item.cost
  }

  true
}

// `best` has the most that each budget can buy. This adds one more item to the choice, and returns
// which budgets it helps.
fn offer(item: Item, edit best: [Amount]) -> List<Bool> fails Overflow {
  claim if fails {
    any value in old best { value + item.value > Int.max_value() }
  }

  claim if succeeds {
    result.size == best.size
      and every spend in 0..best.size { is_offered(item, old best, best, result, spend) }
  }

  var helps = List.filled(best.size, false)
  for spend in reverse 0..best.size {
    if spend < item.cost { break }
    value = best[spend - item.cost].checked_add(item.value) else fail Overflow {}
    if value > best[spend] { (best[spend], helps[spend]) = (value, true) }
  }

  helps
}

// Returns the items that the best use of `spend` takes, working back from the last one offered.
fn read_back(items: [Item], helps: [List<Bool>], budget: Int, spend: Int) -> List<Bool> {
  proved require helps.size == items.size, 0 <= spend <= budget
  proved require every at in 0..items.size { says_when_it_helps(items, at, helps[at], budget) }

  claim result.size == items.size and cost_of(items, result) <= spend
  claim value_of(items, result) == most(items, items.size, spend)
  claim prefers_earlier(items, result)

  var picks = List.filled(items.size, false), left = spend
  for at in reverse 0..items.size {
    invariant cost_of(items, picks) + left == spend
    invariant value_of(items, picks) + most(items, at, left) == most(items, items.size, spend)
    invariant every i in at..items.size, j in i + 1..items.size {
      if items[i] == items[j] and picks[j] { picks[i] }
    }

    // Each item that's been taken was worth more than the earlier ones could buy in its place.
    invariant every j in at..items.size {
      if picks[j] {
        most(items, at, left) + items[j].value > most(items, at, left + items[j].cost)
      }
    }

    if helps[at][left] {
      proof picking_adds(items, picks, at)
      picks[at] = true
      left -= items[at].cost
    }
  }

  picks
}
