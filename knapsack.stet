// Chooses the most valuable items that fit a budget. The choice is exact.
//
// It works out the most that every budget can buy, adding one item at a time. A budget can be in
// the billions, so only those at which the answer changes are visited or stored.

must not panic

part proofs/knapsack

pub type Amount = Int where it >= 0
pub data Item { cost: Amount, value: Amount }

// The values that have to be compared add up to more than an Int holds.
pub type Overflow {}

// The most that can be bought with `spend`, or with any larger budget before the next step.
data Step { spend: Size, value: Amount }

// The budgets from `first` to `last`, including both.
data Budgets { first: Size, last: Size }

pub spec fn cost_of(items: [Item], picks: [Bool]) -> Int {
  range_list(0, min(items.size, picks.size)).sum(at => if picks[at] { items[at].cost } else { 0 })
}

pub spec fn value_of(items: [Item], picks: [Bool]) -> Int {
  range_list(0, min(items.size, picks.size)).sum(at => if picks[at] { items[at].value } else { 0 })
}

// Whether the set fits the budget, and no other that does is worth more.
pub spec fn is_best(items: [Item], picks: [Bool], budget: Int) -> Bool {
  picks.size == items.size and cost_of(items, picks) <= budget and every other: [Bool] {
    if other.size == items.size and cost_of(items, other) <= budget {
      value_of(items, other) <= value_of(items, picks)
    }
  }
}

// Whether no other set is worth as much for less.
pub spec fn is_cheapest(items: [Item], picks: [Bool]) -> Bool {
  every other: [Bool] {
    if other.size == items.size and cost_of(items, other) < cost_of(items, picks) {
      value_of(items, other) < value_of(items, picks)
    }
  }
}

// Whether no item is taken while an earlier one that's just like it is left.
pub spec fn prefers_earlier(items: [Item], picks: [Bool]) -> Bool {
  picks.size == items.size and every i in 0..items.size, j in i + 1..items.size {
    if items[i] == items[j] and picks[j] { picks[i] }
  }
}

// Returns whether to take each item. Of several sets that are worth the same, it takes the
// cheapest, and of items that are alike, the earliest.
pub fn choose(items: [Item], budget: i32) -> List<Bool> fails Overflow {
  require budget >= 0

  claim if fails { items.sum(item => item.value) > Int.max_value() }
  claim if succeeds { is_best(items, result, budget) }
  claim if succeeds {
    is_cheapest(items, result) and prefers_earlier(items, result)
  }

  if does_all_fit(items, budget) {
    all = items.map(item => item.value > 0)
    proof taking_all_is_best(items, all)
    return all
  }

  var best: List<Step> = [Step { spend: 0, value: 0 }], helps = List<List<Budgets>>()
  for at, item in items {
    invariant every spend in 0..=budget { value_at(best, spend) == most(items, at, spend) }
    invariant every done in 0..at { says_when_it_helps(items, done, helps[done], budget) }

    proof most_is_within_total(items, at, budget)
    helps.push(offer(item, budget, edit best))
  }

  // The last step is the least that buys the most.
  spend = best[best.size - 1].spend
  proof last_step_is_a_change(best, budget)

  prove every other: [Bool] {
    if other.size == items.size and cost_of(items, other) <= budget {
      value_of(items, other) <= most(items, items.size, spend)
    }
  } by {
    nothing_beats_most(items, other, items.size, budget)
  }

  prove every other: [Bool] {
    if other.size == items.size and cost_of(items, other) < spend {
      value_of(items, other) < most(items, items.size, spend)
    }
  } by {
    nothing_beats_most(items, other, items.size, spend - 1)
    more_buys_no_less(items, items.size, spend)
  }

  read_back(items, helps, budget, spend)
}

fn does_all_fit(items: [Item], budget: i32) -> Bool {
  require budget >= 0

  claim if result { items.sum(item => item.cost) <= budget }

  var spare = Int(budget)
  for item in items {
    if item.cost > spare { return false }
    spare -= item.cost
  }

  true
}

// `best` has the most that each budget can buy. This adds one more item to the choice, and returns
// which budgets it helps.
fn offer(item: Item, budget: i32, edit best: List<Step>) -> List<Budgets> fails Overflow {
  proved require are_steps(best, budget)

  claim if fails {
    any spend in 0..=budget { value_at(old best, spend) + item.value > Int.max_value() }
  }

  claim if succeeds {
    are_steps(best, budget)
      and every spend in 0..=budget { is_offered(item, old best, best, result, spend) }
  }

  // `best[whole]` is what `spend` buys without the item, and `best[rest]` is what's bought beside
  // it. Each pass covers all the budgets up to where one of the two changes.
  var steps = List<Step>(), helps = List<Budgets>()
  var spend: Size = 0, whole: Size = 0, rest: Size = 0
  while spend <= budget {
    decreases budget + 1 - spend
    invariant if spend <= budget {
      is_step_for(best, whole, spend) and is_step_for(best, rest, max(spend - item.cost, 0))
    }

    invariant if spend == 0 { steps.size == 0 } else { are_steps(steps, spend - 1) }
    invariant every budgets in helps { budgets.first <= budgets.last < spend }
    invariant every done in 0..spend { is_offered(item, best, steps, helps, done) }

    proof step_has_its_value(best, budget, whole)
    proof step_has_its_value(best, budget, rest)

    without = best[whole].value
    whole_end = end_of(best, budget, whole)
    var with_item: Amount = 0, end = whole_end
    if spend < item.cost {
      end = min(end, item.cost)
    } else {
      with_item = best[rest].value.checked_add(item.value) else fail Overflow {}
      rest_end = end_of(best, budget, rest) + item.cost
      if rest_end <= end { (end, rest) = (rest_end, rest + 1) }
    }

    if end == whole_end { whole += 1 }

    add_step(edit steps, Step { spend, value: max(without, with_item) })
    if with_item > without {
      add_budgets(edit helps, Budgets { first: spend, last: end - 1 })
    }

    spend = end
  }

  best = steps
  helps
}

// Returns the first budget that's beyond a step.
fn end_of(steps: [Step], budget: i32, at: Size) -> Int {
  if at + 1 < steps.size { steps[at + 1].spend } else { Int(budget) + 1 }
}

// Adds a step, unless it changes nothing.
fn add_step(edit steps: List<Step>, step: Step) {
  if steps.last()?.value != step.value { steps.push(step) }
}

// Adds some budgets, and joins them to the last ones if they follow on.
fn add_budgets(edit list: List<Budgets>, budgets: Budgets) {
  if list.last() is some(before) and before.last + 1 == budgets.first {
    list[list.size - 1].last = budgets.last
  } else {
    list.push(budgets)
  }
}

// Returns the items that the best use of `spend` takes, working back from the last one offered.
fn read_back(items: [Item], helps: [List<Budgets>], budget: Int, spend: Int) -> List<Bool> {
  proved require helps.size == items.size, 0 <= spend <= budget
  proved require every at in 0..items.size { says_when_it_helps(items, at, helps[at], budget) }

  claim result.size == items.size and cost_of(items, result) <= spend
  claim value_of(items, result) == most(items, items.size, spend)
  claim prefers_earlier(items, result)

  var picks = List.filled(items.size, false), left = spend
  for at in reverse 0..items.size {
    invariant cost_of(items, picks) + left == spend
    invariant value_of(items, picks) + most(items, at, left) == most(items, items.size, spend)

    // Each item that's been taken was worth more than the earlier ones could buy in its place.
    invariant every j in at..items.size {
      if picks[j] {
        most(items, at, left) + items[j].value > most(items, at, left + items[j].cost)
      }
    }

    does_help = helps[at].any(budgets => budgets.first <= left <= budgets.last)
    if does_help {
      proof picking_adds(items, picks, at)
      picks[at] = true
      left -= items[at].cost
    }
  }

  picks
}
