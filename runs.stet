// Chooses the most valuable runs of neighboring items that fit a number of bags. The choice is
// exact.
//
// Items lie in rows. A run is one or more consecutive items of a row, with whatever lies between
// them, and takes whole bags. As in knapsack.stet, this works out the most that each budget can
// buy, adding one item at a time. It never tries every run that ends at an item, since a row can be
// miles long. It keeps the runs that have begun, and drops each one as soon as another beats it.

must not panic

part proofs/runs

import ./knapsack { Amount }

// `bags` full bags, and `rest` of another. It can be negative, if it's only compared with others.
pub data Volume { bags: Int, rest: Amount } where -(1 << 57) <= bags <= 1 << 57

// What a row holds from its beginning up to some point.
pub data Tally { volume: Volume, value: Amount } where 0 <= volume.bags <= 1 << 56

// `start` is the row's tally just before the item, and `end` is just after it.
pub data Item { row: Size, start: Tally, end: Tally }

// The items from `first` to `last`, including both.
pub data Run { first: Size, last: Size, is_chosen: Bool }

// A set's score is its value times this, less one for each run. No budget buys this many runs, so
// their number only settles a tie.
const points_per_value = 1 << 31

// A set's score begins at this, and goes back to 0 wherever it leaves a required item. No budget
// buys enough to make up for that.
const head_start: i128 = 1 << 126

// This holds the score of any set, and of a set less a row's whole value.
type Score = i128 where -(1 << 95) <= it <= head_start + (1 << 125)

// The best score that can be bought with `spend`, or with any larger budget before the next step.
data Step { spend: Size, score: Score } where score >= 0

// A run that began at item `first`, along with the best set before it. The row's tally at that
// point has been taken off, so these don't change as the run grows. `spare` is how much of another
// bag the tally can hold before the run needs it.
data OpenRun { first: Size, spend: Int, spare: Amount, score: Score }
  where -(1 << 56) <= spend <= 1 << 56

// With a budget from `least` to `most`, the best set ends with a run that began at item `first`.
data Ending { first: Size, least: Size, most: Size }

pub spec fn is_run(items: [Item], first: Int, last: Int) -> Bool {
  0 <= first <= last < items.size and items[first].row == items[last].row
}

pub spec fn cost(items: [Item], first: Int, last: Int) -> Int {
  if is_run(items, first, last) {
    bags_between(items[first].start.volume, items[last].end.volume)
  } else {
    0
  }
}

pub spec fn worth(items: [Item], first: Int, last: Int) -> Int {
  if is_run(items, first, last) { items[last].end.value - items[first].start.value } else { 0 }
}

// Whether the rows are in order, and every run takes a bag, and takes no fewer as it grows.
pub spec fn are_rows(items: [Item]) -> Bool {
  every first in 0..items.size, last in first..items.size {
    items[first].row <= items[last].row
      and if is_run(items, first, last) {
        cost(items, first, last) >= max(1, cost(items, first, last - 1))
      }
  }
}

// Whether the runs are in order, and don't overlap.
pub spec fn are_runs(items: [Item], runs: [Run]) -> Bool {
  (every run in runs { is_run(items, run.first, run.last) })
    and every i in 0..runs.size, j in i + 1..runs.size { runs[i].last < runs[j].first }
}

pub spec fn chosen_cost(items: [Item], runs: [Run]) -> Int {
  runs.sum(run => if run.is_chosen { cost(items, run.first, run.last) } else { 0 })
}

pub spec fn chosen_value(items: [Item], runs: [Run]) -> Int {
  runs.sum(run => if run.is_chosen { worth(items, run.first, run.last) } else { 0 })
}

pub spec fn chosen_count(runs: [Run]) -> Int {
  runs.sum(run => if run.is_chosen { 1 } else { 0 })
}

// Whether `a` is worth more than `b`, or as much for fewer bags, or the same in fewer runs.
pub spec fn is_better(items: [Item], a: [Run], b: [Run]) -> Bool {
  if chosen_value(items, a) != chosen_value(items, b) {
    chosen_value(items, a) > chosen_value(items, b)
  } else if chosen_cost(items, a) != chosen_cost(items, b) {
    chosen_cost(items, a) < chosen_cost(items, b)
  } else {
    chosen_count(a) < chosen_count(b)
  }
}

pub spec fn is_filled(runs: [Run], at: Int) -> Bool {
  any run in runs { run.is_chosen and run.first <= at <= run.last }
}

// Whether `a` fills an item that `b` leaves.
pub spec fn fills_instead(a: [Run], b: [Run], at: Int) -> Bool {
  is_filled(a, at) and not is_filled(b, at)
}

pub spec fn fits(items: [Item], runs: [Run], budget: Int) -> Bool {
  are_runs(items, runs) and chosen_cost(items, runs) <= budget
}

// Whether the chosen runs fit the budget, and fill every required item.
pub spec fn is_allowed(items: [Item], is_required: [Bool], runs: [Run], budget: Int) -> Bool {
  fits(items, runs, budget) and every at in 0..is_required.size {
    if is_required[at] { is_filled(runs, at) }
  }
}

pub spec fn is_best(items: [Item], is_required: [Bool], runs: [Run], budget: Int) -> Bool {
  every other: [Run] {
    if is_allowed(items, is_required, other, budget) { not is_better(items, other, runs) }
  }
}

pub spec fn has_required(is_required: [Bool], first: Int, last: Int) -> Bool {
  any at in 0..is_required.size { first <= at <= last and is_required[at] }
}

pub spec fn are_alike(items: [Item], a: Run, b: Run) -> Bool {
  cost(items, a.first, a.last) == cost(items, b.first, b.last)
    and worth(items, a.first, a.last) == worth(items, b.first, b.last)
}

// Whether no run is chosen while an earlier one that's just like it is left, unless it has a
// required item.
pub spec fn prefers_earlier(items: [Item], is_required: [Bool], runs: [Run]) -> Bool {
  every i in 0..runs.size, j in i + 1..runs.size {
    if runs[j].is_chosen and are_alike(items, runs[i], runs[j]) {
      runs[i].is_chosen or has_required(is_required, runs[j].first, runs[j].last)
    }
  }
}

// Whether every item is in a run, and two runs of a row that are both left have a chosen one
// between.
pub spec fn divides_all(items: [Item], runs: [Run]) -> Bool {
  (every at in 0..items.size {
    any run in runs { run.first <= at <= run.last }
  })
    and every i in 1..runs.size {
      if is_run(items, runs[i - 1].last, runs[i].first) {
        runs[i - 1].is_chosen or runs[i].is_chosen
      }
    }
}

// Divides all the items into runs, in order, and chooses the most valuable that fit and fill the
// required items. Of several sets that are worth the same, it takes the cheapest, and then the one
// with the fewest runs. A run that isn't chosen is as long as it can be.
pub fn choose(items: [Item], is_required: [Bool], budget: i32) -> List<Run> {
  proved require budget >= 0, are_rows(items), is_required.size == items.size
  proved require any runs: [Run] { is_allowed(items, is_required, runs, budget) }

  claim is_allowed(items, is_required, result, budget) and divides_all(items, result)
  claim is_best(items, is_required, result, budget) and prefers_earlier(items, is_required, result)

  var best: List<Step> = [Step { spend: 0, score: head_start }]
  var open = List<OpenRun>(), endings = List<List<Ending>>()
  for at, item in items {
    // The steps have the most that the items so far can buy, and no run that could still be the
    // best has been dropped.
    invariant are_steps(best, items, is_required, at, budget)
      and are_open(open, items, is_required, at - 1, budget)

    spec earlier = open
    if at > 0 and items[at - 1].row != item.row { open.clear() }
    spec kept = open
    open = begin_runs(open, best, at, item.start)
    proof begun_runs_are_open(items, is_required, at, budget, best, earlier, kept, open)
    endings.push(end_runs(edit open, edit best, items, is_required, at, budget))
  }

  spend = cheapest_of_best(best)
  proof cheapest_step_is_least(best, items, is_required, budget, spend)
  proof best_keeps_head_start(items, is_required, budget, spend)
  runs = read_back(items, is_required, endings, budget, spend)
  proof nothing_is_better(items, is_required, runs, budget, spend)
  runs
}

fn points(value: Amount) -> i128 { i128(value) * points_per_value }

pub fn Volume.is_below(self, other: Volume) -> Bool {
  @bags < other.bags or (@bags == other.bags and @rest < other.rest)
}

// The whole bags that it takes to get from one volume to a later one.
pub fn bags_between(start: Volume, end: Volume) -> Int {
  end.bags - start.bags + if end.rest > start.rest { 1 } else { 0 }
}

fn Step.begin_run(self, first: Size, start: Tally) -> OpenRun {
  score = @score - points(start.value) - 1
  OpenRun { first, spend: @spend - start.volume.bags, spare: start.volume.rest, score }
}

fn OpenRun.spend_to(self, end: Tally) -> Int {
  @spend + end.volume.bags + if end.volume.rest > @spare { 1 } else { 0 }
}

fn OpenRun.score_to(self, end: Tally) -> i128 { @score + points(end.value) }

// Whether this run needs less room than the other, or else the same for at least as good a score.
fn OpenRun.ranks_before(self, other: OpenRun) -> Bool {
  if @spend != other.spend { return @spend < other.spend }
  if @spare != other.spare { return @spare > other.spare }
  @score >= other.score
}

// Returns the open runs, along with one that begins at item `first` after each of the best sets.
// They're in order of the room that they need, and each scores more than those before it.
fn begin_runs(open: [OpenRun], best: [Step], first: Size, start: Tally) -> List<OpenRun> {
  proved require are_ranked(open), are_in_order(best)

  claim are_ranked(result) and is_merged(result, open, best, first, start)

  var merged = List<OpenRun>(), done: Size = 0
  merged.reserve(open.size + best.size)
  for at, step in best {
    begun = step.begin_run(first, start)
    while done < open.size and open[done].ranks_before(begun) {
      invariant done <= open.size and is_merged_up_to(merged, open, done, best, at, first, start)

      add_unless_beaten(edit merged, open[done])
      done += 1
    }

    add_unless_beaten(edit merged, begun)
  }

  for at in done..open.size {
    invariant is_merged_up_to(merged, open, at, best, best.size, first, start)

    add_unless_beaten(edit merged, open[at])
  }

  merged
}

fn add_unless_beaten(edit open: List<OpenRun>, run: OpenRun) {
  proved require are_ranked(open), all_rank_before(open, run)

  claim are_ranked(open) and is_matched(open, run)
  claim open == old open or open == old open + [run]
  claim every other: OpenRun {
    if is_matched(old open, other) { is_matched(open, other) }
  }

  if open.is_empty() or open[open.size - 1].score < run.score { open.push(run) }
}

// Lets each budget in `best` buy an open run that stops at item `last`, and returns where that
// helps. It drops the open runs that have outgrown the whole budget.
fn end_runs(
  edit open: List<OpenRun>,
  edit best: List<Step>,
  items: [Item],
  is_required: [Bool],
  last: Size,
  budget: i32,
) -> List<Ending> {
  proved require are_rows(items), last < items.size, is_required.size == items.size, budget >= 0
  proved require are_steps(best, items, is_required, last, budget),
    are_open(open, items, is_required, last, budget)

  claim are_steps(best, items, is_required, last + 1, budget)
    and are_open(open, items, is_required, last, budget)
  claim are_endings(result, items, is_required, last, budget)

  (end, may_leave) = (items[last].end, not is_required[last])

  // `best[whole]` is what `spend` buys without such a run, and it can afford the first `afforded`
  // of them. Each pass covers all the budgets up to where one of the two changes.
  var steps = List<Step>(), endings = List<Ending>()
  var spend: Size = 0, whole: Size = 0, afforded: Size = 0
  steps.reserve(best.size)
  while spend <= budget {
    decreases budget + 1 - spend
    invariant if spend <= budget { is_step_for(best, budget, whole, spend) }
    invariant if spend > 0 and afforded < open.size { open[afforded].spend_to(end) >= spend }
    invariant are_endings(endings, items, is_required, last, spend - 1)

    while afforded < open.size and open[afforded].spend_to(end) <= spend { afforded += 1 }

    whole_end = if whole + 1 < best.size { best[whole + 1].spend } else { Int(budget) + 1 }
    var next = whole_end, score = if may_leave { best[whole].score } else { 0 }
    if afforded < open.size { next = min(next, open[afforded].spend_to(end)) }
    proof afforded_run_is_best(items, is_required, last, budget, open, afforded, spend, next, score)
    if afforded > 0 and open[afforded - 1].score_to(end) > score {
      run = open[afforded - 1]
      score = run.score_to(end)
      add_ending(edit endings, Ending { first: run.first, least: spend, most: next - 1 })
    }

    spec before = steps
    if steps.last()?.score != score { steps.push(Step { spend, score }) }
    proof steps_reach_further(
      before,
      steps,
      items,
      is_required,
      last + 1,
      Step { spend, score },
      next,
    )
    if next == whole_end { whole += 1 }
    spend = next
  }

  open.truncate(afforded)
  best = steps
  endings
}

// Adds an ending, and joins it to the last one if it follows on.
fn add_ending(edit endings: List<Ending>, ending: Ending) {
  proved require ending.least <= ending.most
  proved require every before in endings { before.least <= before.most }

  claim every after in endings {
    after.least <= after.most <= ending.most or (old endings).has(after)
  }

  claim every spend: Int {
    is_among(endings, spend) == (is_among(old endings, spend) or ending.has(spend))
  }

  claim every after in endings, spend in after.least..=after.most {
    (after.first == ending.first and ending.has(spend))
      or any before in old endings { before.first == after.first and before.has(spend) }
  }

  if endings.last() is some(before)
      and before.first == ending.first
      and before.most + 1 == ending.least {
    endings[endings.size - 1].most = ending.most
  } else {
    endings.push(ending)
  }
}

// Returns the least that buys the most value. Spending more can only save runs.
fn cheapest_of_best(best: [Step]) -> Size {
  proved require best.size > 0

  claim any at in 0..best.size { is_first_of_top_value(best, at) and result == best[at].spend }

  var at = best.size - 1
  while at > 0 and value_in(best[at - 1].score) == value_in(best[at].score) {
    invariant 0 <= at < best.size
      and value_in(best[at].score) == value_in(best[best.size - 1].score)

    at -= 1
  }

  best[at].spend
}

fn value_in(score: Score) -> i128 { (score + (points_per_value - 1)) / points_per_value }

// Returns the runs that the best use of `spend` chooses and leaves, working back from the last
// item.
fn read_back(
  items: [Item],
  is_required: [Bool],
  endings: [List<Ending>],
  budget: Int,
  spend: Size,
) -> List<Run> {
  proved require are_rows(items), endings.size == items.size, spend <= budget
  proved require is_required.size == items.size
  proved require most(items, is_required, items.size, spend) > swing(spend)
  proved require every at in 0..items.size {
    are_endings(endings[at], items, is_required, at, budget)
  }

  claim is_allowed(items, is_required, result, spend)
  claim divides_all(items, result) and prefers_earlier(items, is_required, result)
  claim head_start + score_of(items, result) == most(items, is_required, items.size, spend)

  var runs = List<Run>(), end = items.size, left = Int(spend)
  while end > 0 {
    decreases end
    invariant is_read_back(items, is_required, runs.reversed(), end, left, spend)

    run = run_ending_at(items, is_required, endings, budget, end - 1, left)
    proof one_more_is_read_back(items, is_required, runs.reversed(), end, left, spend, run)
    if run.is_chosen {
      left -= bags_between(items[run.first].start.volume, items[run.last].end.volume)
    }

    runs.push(run)
    end = run.first
  }

  runs.reversed()
}

// Returns the last run in the best use of `spend` on the items up to `last`, chosen or not.
fn run_ending_at(
  items: [Item],
  is_required: [Bool],
  endings: [List<Ending>],
  budget: Int,
  last: Size,
  spend: Int,
) -> Run {
  proved require are_rows(items),
    last < items.size,
    endings.size == items.size,
    0 <= spend <= budget
  proved require most(items, is_required, last + 1, spend) > 0
  proved require every at in 0..items.size {
    are_endings(endings[at], items, is_required, at, budget)
  }

  claim result.last == last and is_last_run(items, is_required, result, spend)

  if endings[last].first_where(ending => ending.has(spend)) is some(ending) {
    return Run { first: ending.first, last, is_chosen: true }
  }

  var first = last
  while first > 0
      and items[first - 1].row == items[last].row
      and not endings[first - 1].any(ending => ending.has(spend)) {
    invariant is_run(items, first, last)
      and not has_required(is_required, first, last)
      and most(items, is_required, first, spend) == most(items, is_required, last + 1, spend)

    first -= 1
  }

  Run { first, last, is_chosen: false }
}

fn Ending.has(self, spend: Int) -> Bool { @least <= spend <= @most }
