import random
import ./tests/rows { bags_for, items_of }

fn flags_at(positions: [Int], count: Size) -> List<Bool> {
  List.filled_by(count, at => positions.has(at))
}

// Shows a chosen run in brackets.
fn divided(rows: [List<(Size, Amount)>], budget: i32, required: [Int] = []) -> Text {
  items = items_of(rows)
  shown = choose(items, flags_at(required, items.size), budget).map(run => {
    if run.is_chosen { "[{run.first}-{run.last}]" } else { "{run.first}-{run.last}" }
  })

  shown.join(" ")
}

test divided {
  [], 5                                 => ""
  [[(1, 1), (1, 1)], [(1, 1)]], 0       => "0-1 2-2"
  [[(5, 1), (5, 1), (5, 7), (5, 7)]], 1 => "0-1 [2-3]"
  [[(5, 1), (5, 7), (6, 9), (5, 1)]], 1 => "0-1 [2-2] 3-3"
  [[(10, 9), (1, 1), (10, 9)]], 2       => "[0-0] 1-1 [2-2]"
  [[(5, 2)], [(5, 3)]], 1               => "0-0 [1-1]"
  [[(11, 90), (1, 1)]], 1               => "0-0 [1-1]"
  [[(1, 1), (1, 1)]], i32.max_value()   => "[0-1]"
}

test "a tie goes to the fewest bags, then to the fewest runs, and then to the earlier run" {
  expect divided([[(30, 8)], [(10, 4)], [(10, 4)]], 3) == "0-0 [1-1] [2-2]"
  expect divided([[(10, 4)], [(10, 4)], [(20, 8)]], 2) == "0-0 1-1 [2-2]"
  expect divided([[(10, 4), (10, 4)], [(20, 8)]], 2) == "[0-1] 2-2"
}

test "values are compared exactly, even if they add up to more than an Int holds" {
  most = Int.max_value()
  expect divided([[(10, most - 1)], [(10, most)], [(10, most)]], 2) == "0-0 [1-1] [2-2]"
}

test "a required item is filled, by whichever run does the most good" {
  expect divided([[(5, 1), (5, 2), (5, 7), (5, 7)]], 1, required: [1]) == "0-0 [1-2] 3-3"
  expect divided([[(5, 1), (5, 2), (5, 7), (5, 7)]], 1, required: [0, 1]) == "[0-1] 2-3"
  expect divided([[(10, 4)], [(10, 4)]], 1, required: [1]) == "0-0 [1-1]"

  most = Int.max_value()
  expect divided([[(20, 1)], [(10, most)], [(10, most)]], 2, required: [0]) == "[0-0] 1-1 2-2"
}

// Returns the value, the negated bags and the negated runs of every set of runs from item `first`
// on that leaves no required item.
fn every_score(items: [Item], is_required: [Bool], first: Size) -> List<(Int, Int, Int)> {
  if first == items.size { return [(0, 0, 0)] }
  var scores = if is_required[first] { [] } else { every_score(items, is_required, first + 1) }
  for last in first..items.size {
    if items[last].row != items[first].row { break }
    for score in every_score(items, is_required, last + 1) {
      scores.push(with_run(score, items, first, last))
    }
  }

  scores
}

fn with_run(score: (Int, Int, Int), items: [Item], first: Size, last: Size) -> (Int, Int, Int) {
  value = items[last].end.value - items[first].start.value
  (score.0 + value, score.1 - bags_for(items[first], items[last]), score.2 - 1)
}

test "the choice is as good as the best of all sets" (seed: u64) {
  var rng = random.new(seed), rows: List<List<(Size, Amount)>> = [[]]
  for _ in 0..rng.below(9) {
    if rng.below(4) == 0 { rows.push([]) }
    rows[rows.size - 1].push((1 + rng.below(15), 1 + rng.below(4)))
  }

  // The budget is what the required items take, and some to spare.
  items = items_of(rows)
  is_required = flags_at(List.filled_by(each(0, 1, 3), _ => rng.below(9)), items.size)
  scores = every_score(items, is_required, 0)
  budget = i32(rng.below(8) + (scores.map(other => -other.1).min() else panic("one set takes all")))

  var score = (0, 0, 0)
  for run in choose(items, is_required, budget) {
    if run.is_chosen { score = with_run(score, items, run.first, run.last) }
    expect run.is_chosen or not is_required[run.first..run.last + 1].has(true)
  }

  expect scores.filter(other => -other.1 <= budget).max() == score
}
