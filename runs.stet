// Chooses the most valuable runs of neighboring items that fit a number of bags. The choice is
// exact.
//
// Items lie in rows. A run is one or more consecutive items of a row, with whatever lies between
// them, and takes whole bags. As in knapsack.stet, this works out the most that each budget can
// buy, adding one item at a time. It never tries every run that ends at an item, since a row can be
// miles long. It keeps the runs that have begun, and drops each one as soon as another beats it.

must not panic

import ./knapsack { Amount }

// What a row holds from its beginning up to some point. Its volume is `bags` full bags, and `rest`
// of another.
pub data Tally { bags: Size, rest: Amount, value: Amount }

// `start` is the row's tally just before the item, and `end` is just after it.
pub data Item { row: Size, start: Tally, end: Tally }

// The items from `first` to `last`, including both.
pub data Run { first: Size, last: Size, is_chosen: Bool }

// A set's score is its value times this, less one for each run. No budget buys this many runs, so
// their number only settles a tie.
const points_per_value = 1 << 31

// The best score that can be bought with `spend`, or with any larger budget before the next step.
data Step { spend: Size, score: i128 }

// A run that began at item `first`, along with the best set before it. The row's tally at that
// point has been taken off, so these don't change as the run grows. `spare` is how much of another
// bag the tally can hold before the run needs it.
data OpenRun { first: Size, spend: Int, spare: Amount, score: i128 }

// With a budget from `least` to `most`, the best set ends with a run that began at item `first`.
data Ending { first: Size, least: Size, most: Size }

// Divides all the items into runs, in order, and chooses the most valuable that fit. Of several
// sets that are worth the same, it takes the cheapest, and then the one with the fewest runs. A run
// that isn't chosen is as long as it can be.
pub fn choose(items: [Item], budget: i32) -> List<Run> {
  require budget >= 0

  var best: List<Step> = [Step { spend: 0, score: 0 }]
  var open = List<OpenRun>(), endings = List<List<Ending>>()
  for at, item in items {
    if at > 0 and items[at - 1].row != item.row { open.clear() }
    open = begin_runs(open, best, at, item.start)
    endings.push(end_runs(edit open, edit best, item.end, budget))
  }

  read_back(items, endings, cheapest_of_best(best))
}

fn points(value: Amount) -> i128 { i128(value) * points_per_value }

// The whole bags that it takes to get from one tally to a later one.
fn bags_between(start: Tally, end: Tally) -> Int {
  end.bags - start.bags + if end.rest > start.rest { 1 } else { 0 }
}

fn Step.begin_run(self, first: Size, start: Tally) -> OpenRun {
  score = @score - points(start.value) - 1
  OpenRun { first, spend: @spend - start.bags, spare: start.rest, score }
}

fn OpenRun.spend_to(self, end: Tally) -> Int {
  @spend + end.bags + if end.rest > @spare { 1 } else { 0 }
}

fn OpenRun.score_to(self, end: Tally) -> i128 { @score + points(end.value) }

// Whether this run needs less room than the other, or else the same for at least as good a score.
fn OpenRun.goes_before(self, other: OpenRun) -> Bool {
  if @spend != other.spend { return @spend < other.spend }
  if @spare != other.spare { return @spare > other.spare }
  @score >= other.score
}

// Returns the open runs, along with one that begins at item `first` after each of the best sets.
// They're in order of the room that they need, and each scores more than those before it.
fn begin_runs(open: [OpenRun], best: [Step], first: Size, start: Tally) -> List<OpenRun> {
  var merged = List<OpenRun>(), done: Size = 0
  merged.reserve(open.size + best.size)
  for step in best {
    begun = step.begin_run(first, start)
    while done < open.size and open[done].goes_before(begun) {
      add_unless_beaten(edit merged, open[done])
      done += 1
    }

    add_unless_beaten(edit merged, begun)
  }

  for at in done..open.size { add_unless_beaten(edit merged, open[at]) }
  merged
}

fn add_unless_beaten(edit open: List<OpenRun>, run: OpenRun) {
  if open.is_empty() or open[open.size - 1].score < run.score { open.push(run) }
}

// Lets each budget in `best` buy an open run that stops at `end`, and returns where that helps. It
// drops the open runs that have outgrown the whole budget.
fn end_runs(
  edit open: List<OpenRun>,
  edit best: List<Step>,
  end: Tally,
  budget: i32,
) -> List<Ending> {
  // `best[whole]` is what `spend` buys without such a run, and it can afford the first `afforded`
  // of them. Each pass covers all the budgets up to where one of the two changes.
  var steps = List<Step>(), endings = List<Ending>()
  var spend: Size = 0, whole: Size = 0, afforded: Size = 0
  steps.reserve(best.size)
  while spend <= budget {
    while afforded < open.size and open[afforded].spend_to(end) <= spend { afforded += 1 }

    whole_end = if whole + 1 < best.size { best[whole + 1].spend } else { Int(budget) + 1 }
    var next = whole_end, score = best[whole].score
    if afforded < open.size { next = min(next, open[afforded].spend_to(end)) }
    if afforded > 0 and open[afforded - 1].score_to(end) > score {
      run = open[afforded - 1]
      score = run.score_to(end)
      add_ending(edit endings, Ending { first: run.first, least: spend, most: next - 1 })
    }

    if steps.last()?.score != score { steps.push(Step { spend, score }) }
    if next == whole_end { whole += 1 }
    spend = next
  }

  open.truncate(afforded)
  best = steps
  endings
}

// Adds an ending, and joins it to the last one if it follows on.
fn add_ending(edit endings: List<Ending>, ending: Ending) {
  if endings.last() is some(before)
      and before.first == ending.first
      and before.most + 1 == ending.least {
    endings[endings.size - 1].most = ending.most
  } else {
    endings.push(ending)
  }
}

// Returns the least that buys the most value. Spending more can only save runs.
fn cheapest_of_best(best: [Step]) -> Size {
  var at = best.size - 1
  while at > 0 and value_in(best[at - 1].score) == value_in(best[at].score) { at -= 1 }
  best[at].spend
}

fn value_in(score: i128) -> i128 { (score + (points_per_value - 1)) / points_per_value }

// Returns the runs that the best use of `spend` chooses and leaves, working back from the last
// item.
fn read_back(items: [Item], endings: [List<Ending>], spend: Size) -> List<Run> {
  var runs = List<Run>(), end = items.size, left = Int(spend)
  while end > 0 {
    run = run_ending_at(items, endings, end - 1, left)
    if run.is_chosen {
      left -= bags_between(items[run.first].start, items[run.last].end)
    }

    runs.push(run)
    end = run.first
  }

  runs.reversed()
}

// Returns the last run in the best use of `spend` on the items up to `last`, chosen or not.
fn run_ending_at(items: [Item], endings: [List<Ending>], last: Size, spend: Int) -> Run {
  if endings[last].first_where(ending => ending.has(spend)) is some(ending) {
    return Run { first: ending.first, last, is_chosen: true }
  }

  var first = last
  while first > 0
      and items[first - 1].row == items[last].row
      and not endings[first - 1].any(ending => ending.has(spend)) {
    first -= 1
  }

  Run { first, last, is_chosen: false }
}

fn Ending.has(self, spend: Int) -> Bool { @least <= spend <= @most }
