// Why the runs that are chosen are the best.

part of runs

// What choosing a run adds to a set's score.
spec fn gain(items: [Item], first: Int, last: Int) -> Int {
  worth(items, first, last) * points_per_value - 1
}

spec fn score_of(items: [Item], runs: [Run]) -> Int {
  chosen_value(items, runs) * points_per_value - chosen_count(runs)
}

spec fn can_afford(items: [Item], first: Int, last: Int, spend: Int) -> Bool {
  is_run(items, first, last) and 1 <= cost(items, first, last) <= spend
}

spec fn must_fill(is_required: [Bool], at: Int) -> Bool {
  0 <= at < is_required.size and is_required[at]
}

// No runs that take `spend` bags can add more than this to a score, or take more from it.
spec fn swing(spend: Int) -> Int { max(spend, 0) * (1 << 94) }

// The best score that `spend` can buy from the first `count` items.
spec fn most(items: [Item], is_required: [Bool], count: Int, spend: Int) -> Int {
  opaque

  claim 0 <= result <= head_start + swing(spend)

  most_trying(items, is_required, count, count, spend)
}

// The best score of a set that leaves item `last`.
spec fn most_leaving(items: [Item], is_required: [Bool], last: Int, spend: Int) -> Int {
  if must_fill(is_required, last) { 0 } else { most(items, is_required, last, spend) }
}

// The same as `most`, if a run that fills the last item has to begin at one of the first
// `tried`.
spec fn most_trying(items: [Item], is_required: [Bool], count: Int, tried: Int, spend: Int) -> Int {
  decreases (max(count, 0), max(tried, 0))

  claim 0 <= result <= head_start + swing(spend)

  if count <= 0 { return head_start }
  if tried <= 0 and must_fill(is_required, count - 1) { return 0 }
  if tried <= 0 {
    return most_trying(items, is_required, count - 1, count - 1, spend)
  }

  (first, last) = (tried - 1, count - 1)
  without = most_trying(items, is_required, count, first, spend)
  if not can_afford(items, first, last, spend) { return without }
  before = most_trying(items, is_required, first, first, spend - cost(items, first, last))
  max(without, before + gain(items, first, last))
}

// The best score of a set that ends with this run.
spec fn most_ending(items: [Item], is_required: [Bool], first: Int, last: Int, spend: Int) -> Int {
  most(items, is_required, first, spend - cost(items, first, last)) + gain(items, first, last)
}

// The best set either leaves the last item, or ends with a run that takes it in.
proof fn most_is_best_ending(items: [Item], is_required: [Bool], last: Int, spend: Int) {
  require last >= 0

  claim most_leaving(items, is_required, last, spend) <= most(items, is_required, last + 1, spend)
  claim every first in 0..=last {
    if can_afford(items, first, last, spend) {
      most_ending(items, is_required, first, last, spend)
        <= most(items, is_required, last + 1, spend)
    }
  }

  claim most(items, is_required, last + 1, spend) == most_leaving(items, is_required, last, spend)
    or any first in 0..=last {
      can_afford(items, first, last, spend)
        and most_ending(items, is_required, first, last, spend)
          == most(items, is_required, last + 1, spend)
    }

  trying_finds_best_ending(items, is_required, last, last + 1, spend)
}

proof fn trying_finds_best_ending(
  items: [Item],
  is_required: [Bool],
  last: Int,
  tried: Int,
  spend: Int,
) {
  require last >= 0, tried >= 0
  decreases tried

  spec found = most_trying(items, is_required, last + 1, tried, spend)

  claim most_leaving(items, is_required, last, spend) <= found
  claim every first in 0..tried {
    if can_afford(items, first, last, spend) {
      most_ending(items, is_required, first, last, spend) <= found
    }
  }

  claim found == most_leaving(items, is_required, last, spend) or any first in 0..tried {
    can_afford(items, first, last, spend)
      and most_ending(items, is_required, first, last, spend) == found
  }

  if tried > 0 {
    trying_finds_best_ending(items, is_required, last, tried - 1, spend)
  }
}

proof fn more_bags_buy_no_less(
  items: [Item],
  is_required: [Bool],
  count: Int,
  less: Int,
  more: Int,
) {
  require less <= more

  claim most(items, is_required, count, less) <= most(items, is_required, count, more)

  more_bags_try_no_less(items, is_required, count, count, less, more)
}

proof fn more_bags_try_no_less(
  items: [Item],
  is_required: [Bool],
  count: Int,
  tried: Int,
  less: Int,
  more: Int,
) {
  require less <= more
  decreases (max(count, 0), max(tried, 0))

  claim most_trying(items, is_required, count, tried, less)
    <= most_trying(items, is_required, count, tried, more)

  if count > 0 and tried <= 0 {
    more_bags_try_no_less(items, is_required, count - 1, count - 1, less, more)
  }

  if count > 0 and tried > 0 {
    more_bags_try_no_less(items, is_required, count, tried - 1, less, more)
    bags = cost(items, tried - 1, count - 1)
    if tried <= count {
      more_bags_try_no_less(items, is_required, tried - 1, tried - 1, less - bags, more - bags)
    }
  }
}

proof fn more_items_buy_no_less(
  items: [Item],
  is_required: [Bool],
  fewer: Int,
  more: Int,
  spend: Int,
) {
  require 0 <= fewer <= more, not has_required(is_required, fewer, more - 1)
  decreases more

  claim most(items, is_required, fewer, spend) <= most(items, is_required, more, spend)

  if fewer < more {
    more_items_buy_no_less(items, is_required, fewer, more - 1, spend)
    most_is_best_ending(items, is_required, more - 1, spend)
  }
}

proof fn nothing_beats_most(
  items: [Item],
  is_required: [Bool],
  runs: [Run],
  count: Int,
  spend: Int,
) {
  require are_rows(items), are_runs(items, runs), count >= 0, every run in runs { run.last < count }
  require every at in 0..count {
    if must_fill(is_required, at) { is_filled(runs, at) }
  }

  decreases runs.size

  claim 0 <= chosen_count(runs) <= chosen_cost(items, runs)
  claim score_of(items, runs) >= -swing(chosen_cost(items, runs))
  claim if chosen_cost(items, runs) <= spend {
    head_start + score_of(items, runs) <= most(items, is_required, count, spend)
  }

  if runs.last() is some(run) {
    earlier = runs[..runs.size - 1]
    bags = if run.is_chosen { cost(items, run.first, run.last) } else { 0 }
    nothing_beats_most(items, is_required, earlier, run.first, spend - bags)
    most_is_best_ending(items, is_required, run.last, spend)
    more_items_buy_no_less(
      items,
      is_required,
      if run.is_chosen { run.last + 1 } else { run.first },
      count,
      spend,
    )
  } else {
    more_items_buy_no_less(items, is_required, 0, count, spend)
  }
}

// If some set fills all the required items, so does the best, since it keeps its head start.
proof fn best_keeps_head_start(items: [Item], is_required: [Bool], budget: i32, spend: Int) {
  require are_rows(items), is_least_for_value(items, is_required, budget, spend)
  require any runs: [Run] { is_allowed(items, is_required, runs, budget) }

  claim most(items, is_required, items.size, spend) > swing(spend)

  prove every runs: [Run] {
    if is_allowed(items, is_required, runs, budget) {
      most(items, is_required, items.size, budget) >= head_start - swing(budget)
    }
  } by {
    nothing_beats_most(items, is_required, runs, items.size, budget)
  }
}

proof fn totals_add_up(items: [Item], a: [Run], b: [Run]) {
  claim chosen_cost(items, a + b) == chosen_cost(items, a) + chosen_cost(items, b)
  claim score_of(items, a + b) == score_of(items, a) + score_of(items, b)
  claim chosen_count(a + b) == chosen_count(a) + chosen_count(b)
}

// Whether `spend` is the least that buys as much value as `budget` does.
spec fn is_least_for_value(items: [Item], is_required: [Bool], budget: Int, spend: Int) -> Bool {
  value = most(items, is_required, items.size, budget).ceil_div(points_per_value)
  0 <= spend <= budget
    and most(items, is_required, items.size, spend).ceil_div(points_per_value) == value
    and (spend == 0
      or most(items, is_required, items.size, spend - 1).ceil_div(points_per_value) != value)
}

proof fn nothing_is_better(
  items: [Item],
  is_required: [Bool],
  runs: [Run],
  budget: i32,
  spend: Int,
) {
  require are_rows(items),
    is_allowed(items, is_required, runs, spend),
    is_least_for_value(items, is_required, budget, spend)
  require head_start + score_of(items, runs) == most(items, is_required, items.size, spend)

  claim is_best(items, is_required, runs, budget)

  more_bags_buy_no_less(items, is_required, items.size, spend - 1, spend)
  prove every other: [Run] {
    if is_allowed(items, is_required, other, budget) { not is_better(items, other, runs) }
  } by {
    nothing_beats_most(items, is_required, other, items.size, budget)
    nothing_beats_most(items, is_required, other, items.size, spend)
    nothing_beats_most(items, is_required, other, items.size, spend - 1)
  }
}

// The steps.

spec fn are_in_order(steps: [Step]) -> Bool {
  every i in 0..steps.size, j in i + 1..steps.size { steps[i].spend < steps[j].spend }
}

spec fn is_step_for(steps: [Step], budget: Int, at: Int, spend: Int) -> Bool {
  0 <= at < steps.size
    and steps[at].spend <= spend <= budget
    and (at + 1 == steps.size or spend < steps[at + 1].spend)
}

// Whether the steps give the most that each spend up to `budget` buys from the first `count` items.
spec fn are_steps(
  steps: [Step],
  items: [Item],
  is_required: [Bool],
  count: Int,
  budget: Int,
) -> Bool {
  steps.size > 0
    and steps[0].spend == 0
    and are_in_order(steps)
    and (every step in steps {
      step.spend <= budget and most(items, is_required, count, step.spend) == step.score
    })
    and every at in 0..steps.size, spend in 0..=budget {
      if is_step_for(steps, budget, at, spend) {
        most(items, is_required, count, spend) == steps[at].score
      }
    }
}

proof fn steps_reach_further(
  before: [Step],
  after: [Step],
  items: [Item],
  is_required: [Bool],
  count: Int,
  step: Step,
  next: Int,
) {
  require if step.spend == 0 {
    before.size == 0
  } else {
    are_steps(before, items, is_required, count, step.spend - 1)
  }

  require after == if before.last()?.score != step.score { before + [step] } else { before }
  require step.spend < next,
    every spend in step.spend..next { most(items, is_required, count, spend) == step.score }

  claim are_steps(after, items, is_required, count, next - 1)
}

spec fn step_for(steps: [Step], budget: Int, spend: Int, from: Int) -> Int {
  decreases max(steps.size - from, 0)

  claim if 0 <= from < steps.size and steps[from].spend <= spend <= budget {
    is_step_for(steps, budget, result, spend)
  }

  if 0 <= from < steps.size - 1 and steps[from + 1].spend <= spend {
    step_for(steps, budget, spend, from + 1)
  } else {
    from
  }
}

spec fn is_first_of_top_value(steps: [Step], at: Int) -> Bool {
  0 <= at < steps.size
    and value_in(steps[at].score) == value_in(steps[steps.size - 1].score)
    and (at == 0 or value_in(steps[at - 1].score) != value_in(steps[at].score))
}

proof fn cheapest_step_is_least(
  steps: [Step],
  items: [Item],
  is_required: [Bool],
  budget: Int,
  spend: Int,
) {
  require are_steps(steps, items, is_required, items.size, budget)
  require any at in 0..steps.size {
    is_first_of_top_value(steps, at) and spend == steps[at].spend
  }

  claim is_least_for_value(items, is_required, budget, spend)
}

// The open runs.

spec fn needs_no_more(a: OpenRun, spend: Int, spare: Int) -> Bool {
  a.spend < spend or (a.spend == spend and a.spare >= spare)
}

spec fn all_rank_before(open: [OpenRun], run: OpenRun) -> Bool {
  every earlier in open { needs_no_more(earlier, run.spend, run.spare) }
}

spec fn are_ranked(open: [OpenRun]) -> Bool {
  every i in 0..open.size, j in i + 1..open.size {
    needs_no_more(open[i], open[j].spend, open[j].spare) and open[i].score < open[j].score
  }
}

// Whether one of the open runs does at least as well as this one, wherever they end.
spec fn is_matched(open: [OpenRun], run: OpenRun) -> Bool {
  any kept in open {
    needs_no_more(kept, run.spend, run.spare) and kept.score >= run.score
  }
}

spec fn is_merged(
  merged: [OpenRun],
  open: [OpenRun],
  best: [Step],
  first: Size,
  start: Tally,
) -> Bool {
  (every run in open { is_matched(merged, run) })
    and (every step in best { is_matched(merged, step.begin_run(first, start)) })
    and every run in merged {
      open.has(run) or any step in best { run == step.begin_run(first, start) }
    }
}

spec fn is_merged_up_to(
  merged: [OpenRun],
  open: [OpenRun],
  done: Int,
  best: [Step],
  at: Int,
  first: Size,
  start: Tally,
) -> Bool {
  0 <= done <= open.size
    and 0 <= at <= best.size
    and are_ranked(merged)
    and (done == open.size or all_rank_before(merged, open[done]))
    and (at == best.size or all_rank_before(merged, best[at].begin_run(first, start)))
    and (every i in 0..done { is_matched(merged, open[i]) })
    and (every i in 0..at { is_matched(merged, best[i].begin_run(first, start)) })
    and every run in merged {
      open.has(run) or any step in best { run == step.begin_run(first, start) }
    }
}

// Whether an open run has the figures of a real one that reaches item `last`, after the best set.
spec fn is_real(run: OpenRun, items: [Item], is_required: [Bool], last: Int) -> Bool {
  if not is_run(items, run.first, last) { return false }
  start = items[run.first].start
  run.spare == start.volume.rest
    and run.spend + start.volume.bags >= 0
    and run.score
      == most(items, is_required, run.first, run.spend + start.volume.bags)
        - start.value * points_per_value
        - 1
}

// Whether an open run does at least as well as one that begins at `first`, after `before` is spent.
spec fn stands_in(
  run: OpenRun,
  items: [Item],
  is_required: [Bool],
  first: Int,
  before: Int,
) -> Bool {
  0 <= first < items.size
    and needs_no_more(run, before - items[first].start.volume.bags, items[first].start.volume.rest)
    and run.score
      >= most(items, is_required, first, before) - items[first].start.value * points_per_value - 1
}

spec fn has_stand_in(
  open: [OpenRun],
  items: [Item],
  is_required: [Bool],
  first: Int,
  before: Int,
) -> Bool {
  any run in open { stands_in(run, items, is_required, first, before) }
}

// Whether the open runs are real, and stand in for every run that reaches item `last` and fits.
spec fn are_open(
  open: [OpenRun],
  items: [Item],
  is_required: [Bool],
  last: Int,
  budget: Int,
) -> Bool {
  are_ranked(open)
    and (every run in open { is_real(run, items, is_required, last) })
    and every first in 0..=last, before in 0..=budget {
      if can_afford(items, first, last, budget - before) {
        has_stand_in(open, items, is_required, first, before)
      }
    }
}

proof fn begun_runs_are_open(
  items: [Item],
  is_required: [Bool],
  at: Size,
  budget: Int,
  best: [Step],
  earlier: [OpenRun],
  kept: [OpenRun],
  merged: [OpenRun],
) {
  require are_rows(items), at < items.size
  require are_steps(best, items, is_required, at, budget),
    are_open(earlier, items, is_required, at - 1, budget)
  require if is_run(items, at - 1, at) { kept == earlier } else { kept.size == 0 }
  require are_ranked(merged), is_merged(merged, kept, best, at, items[at].start)

  claim are_open(merged, items, is_required, at, budget)

  prove every run in kept { is_real(run, items, is_required, at) }
  prove every step in best {
    is_real(step.begin_run(at, items[at].start), items, is_required, at)
  }

  prove every run in merged { is_real(run, items, is_required, at) }
  prove every before in 0..=budget { has_stand_in(merged, items, is_required, at, before) } by {
    step = best[step_for(best, budget, before, 0)]
    prove stands_in(step.begin_run(at, items[at].start), items, is_required, at, before)
    prove is_matched(merged, step.begin_run(at, items[at].start))
  }

  prove every first in 0..at, before in 0..=budget {
    if can_afford(items, first, at, budget - before) {
      has_stand_in(merged, items, is_required, first, before)
    }
  } by {
    prove is_run(items, at - 1, at) and can_afford(items, first, at - 1, budget - before)
    prove has_stand_in(kept, items, is_required, first, before)
  }
}

// The endings.

// Whether the best use of `spend` has to fill item `last`, and can do so by this run.
spec fn is_ending(items: [Item], is_required: [Bool], first: Int, last: Int, spend: Int) -> Bool {
  can_afford(items, first, last, spend)
    and most(items, is_required, last + 1, spend)
      == most_ending(items, is_required, first, last, spend)
    and most(items, is_required, last + 1, spend) > most_leaving(items, is_required, last, spend)
}

spec fn is_among(endings: [Ending], spend: Int) -> Bool {
  any ending in endings { ending.least <= spend <= ending.most }
}

spec fn are_endings(
  endings: [Ending],
  items: [Item],
  is_required: [Bool],
  last: Int,
  budget: Int,
) -> Bool {
  (every ending in endings { ending.least <= ending.most })
    and (every ending in endings, spend in ending.least..=ending.most {
      is_ending(items, is_required, ending.first, last, spend)
    })
    and every spend in 0..=budget {
      is_among(endings, spend)
        or most(items, is_required, last + 1, spend)
          == most_leaving(items, is_required, last, spend)
    }
}

// Each spend from `from` up to `to` buys `without` if it leaves item `last`, and affords the same
// open runs.
proof fn afforded_run_is_best(
  items: [Item],
  is_required: [Bool],
  last: Int,
  budget: Int,
  open: [OpenRun],
  afforded: Int,
  from: Int,
  to: Int,
  without: Int,
) {
  require are_rows(items), 0 <= last < items.size, are_open(open, items, is_required, last, budget)
  require 0 <= afforded <= open.size, 0 <= from < to <= budget + 1

  spec end = items[last].end

  require afforded == 0 or open[afforded - 1].spend_to(end) <= from
  require afforded == open.size or open[afforded].spend_to(end) >= to
  require every spend in from..to { most_leaving(items, is_required, last, spend) == without }

  claim every spend in from..to {
    if afforded > 0 and open[afforded - 1].score_to(end) > without {
      most(items, is_required, last + 1, spend) == open[afforded - 1].score_to(end)
        and is_ending(items, is_required, open[afforded - 1].first, last, spend)
    } else {
      most(items, is_required, last + 1, spend) == without
    }
  } by {
    most_is_best_ending(items, is_required, last, spend)

    if afforded > 0 {
      run = open[afforded - 1]
      more_bags_buy_no_less(
        items,
        is_required,
        run.first,
        run.spend + items[run.first].start.volume.bags,
        spend - cost(items, run.first, last),
      )
    }
  }
}

// Reading back.

// Whether the best use of `spend` on the items up to this run's last can end with it.
spec fn is_last_run(items: [Item], is_required: [Bool], run: Run, spend: Int) -> Bool {
  if run.is_chosen {
    return is_ending(items, is_required, run.first, run.last, spend)
  }

  is_run(items, run.first, run.last)
    and not has_required(is_required, run.first, run.last)
    and most(items, is_required, run.first, spend) == most(items, is_required, run.last + 1, spend)
    and most(items, is_required, run.last, spend) == most(items, is_required, run.last + 1, spend)
    and is_hemmed_in(items, is_required, run.first, spend)
}

// Whether the item before `first` is in another row, or has to be chosen.
spec fn is_hemmed_in(items: [Item], is_required: [Bool], first: Int, spend: Int) -> Bool {
  not is_run(items, first - 1, first)
    or most(items, is_required, first, spend) > most_leaving(items, is_required, first - 1, spend)
}

// Whether a run is worth more than the first `count` items could buy in its place.
spec fn earns_its_bags(
  items: [Item],
  is_required: [Bool],
  run: Run,
  count: Int,
  left: Int,
) -> Bool {
  most(items, is_required, count, left) + gain(items, run.first, run.last)
    > most(items, is_required, count, left + cost(items, run.first, run.last))
}

// Whether the runs divide the items from `end` on, and leave `left` of `spend` for those before.
spec fn is_read_back(
  items: [Item],
  is_required: [Bool],
  runs: [Run],
  end: Int,
  left: Int,
  spend: Int,
) -> Bool {
  0 <= left <= spend
    and 0 <= end <= items.size
    and are_runs(items, runs)
    and (if runs.size == 0 { end == items.size } else { runs[0].first == end })
    and (runs.size == 0 or runs[0].is_chosen or is_hemmed_in(items, is_required, end, left))
    and (every at in end..items.size {
      any run in runs { run.first <= at <= run.last }
    })
    and (every i in 1..runs.size {
      if is_run(items, runs[i - 1].last, runs[i].first) {
        runs[i - 1].is_chosen or runs[i].is_chosen
      }
    })
    and (every run in runs {
      run.is_chosen or not has_required(is_required, run.first, run.last)
    })
    and most(items, is_required, end, left) > swing(left)
    and chosen_cost(items, runs) + left == spend
    and score_of(items, runs) + most(items, is_required, end, left)
      == most(items, is_required, items.size, spend)
    and prefers_earlier(items, is_required, runs)
    and every run in runs {
      if run.is_chosen and not has_required(is_required, run.first, run.last) {
        earns_its_bags(items, is_required, run, end, left)
      }
    }
}

proof fn one_more_is_read_back(
  items: [Item],
  is_required: [Bool],
  runs: [Run],
  end: Int,
  left: Int,
  spend: Int,
  run: Run,
) {
  require are_rows(items), is_read_back(items, is_required, runs, end, left, spend)
  require run.last + 1 == end, is_last_run(items, is_required, run, left)

  spec rest = left - if run.is_chosen { cost(items, run.first, run.last) } else { 0 }

  claim is_read_back(items, is_required, [run] + runs, run.first, rest, spend)

  totals_add_up(items, [run], runs)
  is_free = not has_required(is_required, run.first, run.last)
  if is_free {
    more_items_buy_no_less(items, is_required, run.first, run.last, left)
  }

  prove every later in runs {
    if later.is_chosen and not has_required(is_required, later.first, later.last) {
      earns_its_bags(items, is_required, later, run.first, rest)
        and (run.is_chosen or not are_alike(items, run, later))
    }
  } by {
    more = left + cost(items, later.first, later.last)
    most_is_best_ending(items, is_required, run.last, more)
    if is_free {
      more_items_buy_no_less(items, is_required, run.first, end, more)
    }

    prove cost(items, later.first, later.last) >= 1 and cost(items, run.first, run.last) >= 1
  }
}
