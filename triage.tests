import ./knapsack { Amount }
import ./tests/rows { items_of }

// Takes each row as its items' volumes, values and depths. Those with a depth are dangerous.
// Returns the first and last item of each chosen run.
fn chosen(rows: [List<(Size, Amount, u32)>], budget: i32) -> List<(Int, Int)> {
  stakes = rows.flat_map(row => row.map(((_, _, depth_mm)) => Stake { depth_mm, usefulness: 0 }))
  items = items_of(rows.map(row => row.map(((volume, value, _)) => (volume, value))))
  divided = choose(items, stakes, stakes.map(stake => stake.depth_mm > 0), budget)
  divided.filter(run => run.is_chosen).map(run => (Int(run.first), Int(run.last)))
}

test "dangerous items that only fit by sharing a bag are all taken" {
  row: List<(Size, Amount, u32)> = [(3, 1, 90), (3, 1, 0), (4, 1, 90)]
  expect chosen([row, [(10, 99, 0)]], 1) == [(0, 2)]
}

test "of dangerous items that don't all fit, the deepest are taken, whatever is beside them" {
  row: List<(Size, Amount, u32)> = [(5, 3, 90), (5, 99, 0), (10, 2, 91)]
  expect chosen([row], 0) == []
  expect chosen([row], 1) == [(2, 2)]
  expect chosen([row], 2) == [(0, 2)]
}

test "a dangerous item that can never fit holds up no other" {
  expect chosen([[(30, 99, 99)], [(10, 1, 90)], [(10, 5, 0)], [(10, 7, 0)]], 2) == [(1, 1), (3, 3)]
}

test "of two items that could each share the last bag, the one whose turn is first does" {
  expect chosen([[(4, 1, 91), (5, 1, 99), (4, 9, 90)], [(1, 50, 95)]], 1) == [(0, 1)]
  expect chosen([[(4, 9, 90), (5, 1, 99), (4, 1, 91)], [(1, 50, 95)]], 1) == [(1, 2)]
}

test "the values of dangerous items can add up to more than an Int holds" {
  most = Int.max_value()
  expect chosen([[(10, most - 1, 90)], [(10, most, 91)], [(10, most, 91)]], 2) == [(1, 1), (2, 2)]
}
