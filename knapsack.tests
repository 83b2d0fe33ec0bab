fn picked(pairs: [(Amount, Amount)], budget: i32) -> List<Bool> {
  choose(pairs.map(((cost, value)) => Item { cost, value }), budget)
}

test picked {
  [], 5                              => []
  [(1, 9)], 0                        => [false]
  [(5, 9)], 5                        => [true]
  [(6, 90), (1, 1)], 5               => [false, true]
  [(Int.max_value(), 90), (1, 1)], 5 => [false, true]
  [(1, 1), (2, 2)], i32.max_value()  => [true, true]
}

test "two lesser items beat the best bargain when they fill the budget" {
  expect picked([(6, 66), (5, 50), (5, 50)], 10) == [false, true, true]
}

test "the last unit of the largest budget is counted" {
  (half, budget) = (1 << 30, i32.max_value())
  expect picked([(half, 5), (half, 4), (half - 1, 1)], budget) == [true, false, true]
}

test "a tie goes to the cheaper item, and then to the earlier one" {
  expect picked([(4, 7), (3, 7)], 4) == [false, true]
  expect picked([(3, 7), (3, 7), (3, 7)], 7) == [true, true, false]
}

test "values that can't be added up are refused" {
  expect picked([(1, Int.max_value()), (1, 1), (1, 1)], 2) fails Overflow {}
}

test "nothing has to be added up if everything fits" {
  expect picked([(1, Int.max_value()), (1, 1)], 2) == [true, true]
}

type Small = Int where 0 <= it <= 9
type SmallPairs = List<(Small, Small)> where it.size <= 8
type SmallBudget = i32 where 0 <= it <= 40

// Returns the value and the negated cost, so that a greater score is a better set.
fn score(pairs: [(Small, Small)], picks: [Bool]) -> (Int, Int) {
  var value = 0, cost = 0
  for at, pair in pairs {
    if picks[at] { (cost, value) = (cost + pair.0, value + pair.1) }
  }

  (value, -cost)
}

test "the choice is as good as the best of all sets" (pairs: SmallPairs, budget: SmallBudget) {
  var best = (0, 0)
  for set in 0..1 << pairs.size {
    tried = score(pairs, List.filled_by(pairs.size, at => ((set >> at) & 1) == 1))
    if -tried.1 <= budget and tried > best { best = tried }
  }

  expect score(pairs, choose(pairs.map(((cost, value)) => Item { cost, value }), budget)) == best
}
