// A bag holds this much in these tests.
const bag = 10

// Takes each row as its items' volumes and values, and whether they're required. Returns the first
// and last item of each chosen run.
fn chosen(rows: [List<(Size, Amount, Bool)>], budget: i32) -> List<(Int, Int)> {
  var items = List<Item>()
  for row, figures in rows {
    var volume = 0, start = Tally { bags: 0, rest: 0, value: 0 }
    for (more, value, is_required) in figures {
      volume += more
      end = Tally { bags: volume / bag, rest: volume % bag, value: start.value + value }
      items.push(Item { row, start, end, is_required })
      start = end
    }
  }

  choose(items, budget).filter(run => run.is_chosen).map(run => (Int(run.first), Int(run.last)))
}

test "required items that only fit by sharing a bag are all taken" {
  row: List<(Size, Amount, Bool)> = [(3, 1, true), (3, 1, false), (4, 1, true)]
  expect chosen([row, [(10, 99, false)]], 1) == [(0, 2)]
}

test "of required items that don't all fit, the most valuable are taken, whatever is beside them" {
  row: List<(Size, Amount, Bool)> = [(5, 2, true), (5, 99, false), (10, 3, true)]
  expect chosen([row], 0) == []
  expect chosen([row], 1) == [(2, 2)]
  expect chosen([row], 2) == [(0, 2)]
}

test "a required item that can never fit holds up no other" {
  expect chosen([[(30, 99, true)], [(10, 1, true)], [(10, 5, false)], [(10, 7, false)]], 2)
    == [(1, 1), (3, 3)]
}

test "the values of required items can add up to more than an Int holds" {
  most = Int.max_value()
  expect chosen([[(10, most - 1, true)], [(10, most, true)], [(10, most, true)]], 2)
    == [(1, 1), (2, 2)]
}
