import random
import ./tests/rows { bags_for, items_of }

// Takes each row as its items' volumes, since their values don't matter here.
fn items_sized(rows: [List<Size>]) -> List<Item> {
  items_of(rows.map(volumes => volumes.map(volume => (volume, 0))))
}

test "items share a bag across what lies between them, but only in one row" {
  expect can_fill(items_sized([[3, 4, 3]]), [true, false, true], 1)
  expect not can_fill(items_sized([[3, 5, 3]]), [true, false, true], 1)
  expect can_fill(items_sized([[3, 50, 3]]), [true, false, true], 2)
  expect not can_fill(items_sized([[3], [3]]), [true, true], 1)
  expect can_fill([], [], 0)
}

test "with no bag to spare, only the neighbors that fit in the last one can be added" {
  items = items_sized([[1, 4, 6, 3, 2], [1]])
  expect can_fill_with_each(items, [false, false, true, false, false, false], 1)
    == [false, true, true, true, false, false]
}

// Tries every way to fill the required items from `first` on.
fn fewest_bags(items: [Item], is_required: [Bool], first: Size) -> Int {
  if first == items.size { return 0 }
  var fewest = if is_required[first] {
    Int.max_value()
  } else {
    fewest_bags(items, is_required, first + 1)
  }

  for last in first..items.size {
    if items[last].row != items[first].row { break }
    bags = bags_for(items[first], items[last])
    fewest = min(fewest, bags + fewest_bags(items, is_required, last + 1))
  }

  fewest
}

test "the answers are those of trying every way" (seed: u64) {
  var rng = random.new(seed), rows: List<List<Size>> = [[]]
  for _ in 0..rng.below(9) {
    if rng.below(5) == 0 { rows.push([]) }
    rows[rows.size - 1].push(1 + rng.below(if rng.below(3) == 0 { 25 } else { 6 }))
  }

  items = items_sized(rows)
  is_required = items.map(_ => rng.below(3) == 0)
  needed = fewest_bags(items, is_required, 0)
  budget = i32(max(needed + each(-1, 0, 1), 0))
  expect can_fill(items, is_required, budget) == (needed <= budget)

  for at, does_fit in can_fill_with_each(items, is_required, budget) {
    var more = copy is_required
    more[at] = true
    expect does_fit == (fewest_bags(items, more, 0) <= budget)
  }
}
