// Why the best runs of dips are the best pieces.

part of pieces

import ../choices

spec fn Job.bag_mm3(self) -> Int { @load.bag_ml * 1000 }

// The gaps from station `from` up to station `to`.
spec fn Job.between(self, side: Side, from: Int, to: Int) -> [u32] {
  if 0 <= from <= to <= @gaps(side).size { @gaps(side)[from..to] } else { [] }
}

spec fn Sums.are_of(self, under: [u32]) -> Bool {
  @count <= under.size
    and @total_mm == under[..@count].sum()
    and @usefulness == patches.sum_of_squares(under[..@count])
}

spec fn is_tally(tally: Tally, gaps: [u32], job: Job) -> Bool {
  opaque

  tally.volume.bags * job.bag_mm3() + tally.volume.rest == gaps.sum() * job.station_mm2
    and tally.volume.rest < job.bag_mm3()
    and tally.value == patches.sum_of_squares(gaps)
}

proof fn piece_can_be_counted(patch: Patch, span: Span, job: Job) {
  require job.is_valid(), job.is_whole(patch), patch.first <= span.first <= span.last <= patch.last

  spec gaps = job.gaps(patch.side)

  claim not patches.are_too_large(gaps[span.first..span.last + 1], job.station_mm2)
}

// The dips.

// Whether `dip` is made from a span whose stations are counted from the patch's first.
spec fn is_dip_for(dip: Dip, span: Span, patch: Patch, row: Int, job: Job) -> Bool {
  under = job.between(patch.side, patch.first, patch.last + 1)
  dip.item.row == row
    and span.first <= span.last < under.size
    and dip.span.first == patch.first + span.first
    and dip.span.last == patch.first + span.last
    and is_tally(dip.item.start, under[..span.first], job)
    and is_tally(dip.item.end, under[..span.last + 1], job)
    and is_depth(dip.stake.depth_mm, under[span.first..span.last + 1])
    and dip.stake.usefulness == patch.usefulness
}

spec fn is_depth(depth_mm: u32, gaps: [u32]) -> Bool {
  opaque

  gaps.has(depth_mm) and every gap in gaps { gap <= depth_mm }
}

spec fn Job.is_depth(self, side: Side, span: Span, depth_mm: u32) -> Bool {
  opaque

  span.last < @gaps(side).size
    and (any at in span.first..=span.last { @gaps(side)[at] == depth_mm })
    and every at in span.first..=span.last { @gaps(side)[at] <= depth_mm }
}

spec fn is_dip_under(dip: Dip, patch: Patch, job: Job) -> Bool {
  patch.first <= dip.span.first <= dip.span.last <= patch.last
    and job.has_dip_edges(patch.side, dip.span)
    and (every at in dip.span.first..=dip.span.last { job.is_in_dip(patch.side, at) })
    and is_tally(dip.item.start, job.between(patch.side, patch.first, dip.span.first), job)
    and is_tally(dip.item.end, job.between(patch.side, patch.first, dip.span.last + 1), job)
    and job.is_depth(patch.side, dip.span, dip.stake.depth_mm)
    and dip.stake.usefulness == patch.usefulness
}

spec fn has_dip_at(dips: [Dip], row: Int, at: Int) -> Bool {
  any dip in dips { dip.item.row == row and dip.span.has(at) }
}

spec fn are_dips_in_order(dips: [Dip]) -> Bool {
  every i in 0..dips.size, j in i + 1..dips.size {
    dips[i].item.row < dips[j].item.row
      or (dips[i].item.row == dips[j].item.row and dips[i].span.last + 1 < dips[j].span.first)
  }
}

spec fn are_dips_under(dips: [Dip], patch: Patch, row: Int, job: Job) -> Bool {
  are_dips_in_order(dips)
    and (every dip in dips { dip.item.row == row and is_dip_under(dip, patch, job) })
    and every at in patch.first..=patch.last {
      if job.is_in_dip(patch.side, at) { has_dip_at(dips, row, at) }
    }
}

// Whether these are all the dips of the first `count` patches.
spec fn are_dips(dips: [Dip], whole: [Patch], count: Int, job: Job) -> Bool {
  count <= whole.size
    and are_dips_in_order(dips)
    and (every dip in dips {
      dip.item.row < count and is_dip_under(dip, whole[dip.item.row], job)
    })
    and every row in 0..count, at in whole[row].first..=whole[row].last {
      if job.is_in_dip(whole[row].side, at) { has_dip_at(dips, row, at) }
    }
}

pub proof fn piece_has_deep_station(piece: Patch, job: Job) {
  require job.has_dip_edges(piece.side, piece.span()), job.is_estimated(piece)

  spec gaps = job.gaps(piece.side)

  claim any at in piece.first..=piece.last { gaps[at] >= job.rules.min_depth_mm }
}

proof fn found_dips_are_under(dips: [Dip], found: [Span], patch: Patch, row: Int, job: Job) {
  spec under = job.between(patch.side, patch.first, patch.last + 1)

  require job.has_dip_edges(patch.side, patch.span()),
    job.is_estimated(patch),
    spans.are_apart(found)
  require dips.size == found.size,
    every i in 0..dips.size { is_dip_for(dips[i], found[i], patch, row, job) }
  require every at in 0..under.size {
    spans.is_covered(found, at)
      == spans.is_in_dip(under, job.rules.tolerance_mm, job.rules.min_depth_mm, at)
  }

  claim are_dips_under(dips, patch, row, job)

  prove every at in patch.first..=patch.last {
    job.is_in_dip(patch.side, at) == spans.is_covered(found, at - patch.first)
  }

  prove every i in 0..dips.size {
    job.is_depth(patch.side, dips[i].span, dips[i].stake.depth_mm)
  } by {
    depth_is_on_track(patch, found[i], dips[i].span, job, dips[i].stake.depth_mm)
  }
}

proof fn depth_is_on_track(patch: Patch, span: Span, on_track: Span, job: Job, depth_mm: u32) {
  spec under = job.between(patch.side, patch.first, patch.last + 1)

  require span.first <= span.last < under.size, is_depth(depth_mm, under[span.first..span.last + 1])
  require on_track.first == patch.first + span.first, on_track.last == patch.first + span.last

  claim job.is_depth(patch.side, on_track, depth_mm)
}

// A run's figures.

spec fn items_in(dips: [Dip]) -> [Item] { dips.map(dip => dip.item) }

spec fn stakes_in(dips: [Dip]) -> [Stake] { dips.map(dip => dip.stake) }

// Whether each dip is dangerous.
spec fn dangers_in(dips: [Dip], job: Job) -> [Bool] {
  stakes_in(dips).map(stake => patches.is_dangerous(stake.depth_mm, job.rules.danger_depth_mm))
}

spec fn holds(bags: Int, gaps: [u32], job: Job) -> Bool {
  (bags - 1) * job.bag_mm3() < gaps.sum() * job.station_mm2 <= bags * job.bag_mm3()
}

proof fn tallies_differ_by_gaps(start: Tally, end: Tally, before: [u32], under: [u32], job: Job) {
  require job.is_valid(), is_tally(start, before, job), is_tally(end, before + under, job)

  claim holds(runs.bags_between(start.volume, end.volume), under, job)
  claim end.value - start.value == patches.sum_of_squares(under)
}

spec fn gaps_of_run(dips: [Dip], whole: [Patch], job: Job, first: Int, last: Int) -> [u32] {
  if not (0 <= first <= last < dips.size and dips[first].item.row < whole.size) { return [] }
  job.between(whole[dips[first].item.row].side, dips[first].span.first, dips[last].span.last + 1)
}

proof fn run_has_its_figures(dips: [Dip], whole: [Patch], job: Job, first: Int, last: Int) {
  require are_whole(whole, job),
    are_dips(dips, whole, whole.size, job),
    runs.is_run(items_in(dips), first, last)

  spec under = gaps_of_run(dips, whole, job, first, last)

  claim holds(runs.cost(items_in(dips), first, last), under, job)
  claim runs.worth(items_in(dips), first, last) == patches.sum_of_squares(under)

  patch = whole[dips[first].item.row]
  before = job.between(patch.side, patch.first, dips[first].span.first)
  tallies_differ_by_gaps(dips[first].item.start, dips[last].item.end, before, under, job)
}

proof fn dip_is_not_empty(side: Side, from: Int, to: Int, job: Job) {
  require job.is_valid(), job.is_in_dip(side, from), from < to <= job.gaps(side).size

  claim job.between(side, from, to).sum() > 0
  claim patches.sum_of_squares(job.between(side, from, to)) > 0
}

proof fn run_grows(dips: [Dip], whole: [Patch], job: Job, first: Int, last: Int) {
  spec items = items_in(dips)

  require are_whole(whole, job),
    are_dips(dips, whole, whole.size, job),
    runs.is_run(items, first, last)

  claim runs.cost(items, first, last) >= max(1, runs.cost(items, first, last - 1))

  under = gaps_of_run(dips, whole, job, first, last)
  patch = whole[dips[first].item.row]
  run_has_its_figures(dips, whole, job, first, last)
  dip_is_not_empty(patch.side, dips[first].span.first, dips[last].span.last + 1, job)
  if first < last {
    less = gaps_of_run(dips, whole, job, first, last - 1)
    run_has_its_figures(dips, whole, job, first, last - 1)
    prove less.size <= under.size and less == under[..less.size]
    patches.part_is_no_larger(under, 0, less.size, 1)
  }
}

proof fn dips_are_rows(dips: [Dip], whole: [Patch], job: Job) {
  require are_whole(whole, job), are_dips(dips, whole, whole.size, job)

  spec items = items_in(dips)

  claim runs.are_rows(items)

  prove every first in 0..items.size, last in first..items.size {
    if runs.is_run(items, first, last) {
      runs.cost(items, first, last) >= max(1, runs.cost(items, first, last - 1))
    }
  } by {
    run_grows(dips, whole, job, first, last)
  }
}

// Runs and pieces.

spec fn is_piece_for(piece: Patch, run: Run, dips: [Dip], whole: [Patch], job: Job) -> Bool {
  run.first <= run.last < dips.size
    and dips[run.first].item.row == dips[run.last].item.row < whole.size
    and piece.side == whole[dips[run.first].item.row].side
    and piece.first == dips[run.first].span.first
    and piece.last == dips[run.last].span.last
    and piece.is_chosen == run.is_chosen
    and job.is_estimated(piece)
}

spec fn is_listed_for(piece: Patch, run: Run, dips: [Dip], whole: [Patch], job: Job) -> Bool {
  is_piece_for(piece, run, dips, whole, job)
    and piece.is_split == (piece.span() != whole[dips[run.first].item.row].span())
}

spec fn are_pieces_for(
  pieces: [Patch],
  divided: [Run],
  dips: [Dip],
  whole: [Patch],
  job: Job,
) -> Bool {
  pieces.size == divided.size
    and every i in 0..pieces.size { is_piece_for(pieces[i], divided[i], dips, whole, job) }
}

proof fn estimate_holds_its_gaps(piece: Patch, job: Job) {
  require job.is_estimated(piece)

  spec under = job.between(piece.side, piece.first, piece.last + 1)

  claim holds(piece.bags, under, job) and piece.usefulness == patches.sum_of_squares(under)
}

proof fn figures_agree(piece: Patch, run: Run, dips: [Dip], whole: [Patch], job: Job) {
  require are_whole(whole, job),
    are_dips(dips, whole, whole.size, job),
    is_piece_for(piece, run, dips, whole, job)

  claim piece.bags == runs.cost(items_in(dips), run.first, run.last)
  claim piece.usefulness == runs.worth(items_in(dips), run.first, run.last)

  run_has_its_figures(dips, whole, job, run.first, run.last)
  estimate_holds_its_gaps(piece, job)
}

spec fn have_same_figures(pieces: [Patch], divided: [Run], items: [Item]) -> Bool {
  pieces.size == divided.size and every i in 0..pieces.size {
    pieces[i].is_chosen == divided[i].is_chosen
      and pieces[i].bags == runs.cost(items, divided[i].first, divided[i].last)
      and pieces[i].usefulness == runs.worth(items, divided[i].first, divided[i].last)
  }
}

proof fn all_figures_agree(pieces: [Patch], divided: [Run], dips: [Dip], whole: [Patch], job: Job) {
  require are_whole(whole, job),
    are_dips(dips, whole, whole.size, job),
    are_pieces_for(pieces, divided, dips, whole, job)

  spec items = items_in(dips)

  claim have_same_figures(pieces, divided, items)

  prove every i in 0..pieces.size {
    pieces[i].bags == runs.cost(items, divided[i].first, divided[i].last)
      and pieces[i].usefulness == runs.worth(items, divided[i].first, divided[i].last)
  } by {
    figures_agree(pieces[i], divided[i], dips, whole, job)
  }
}

proof fn totals_agree(pieces: [Patch], divided: [Run], items: [Item]) {
  require have_same_figures(pieces, divided, items)

  claim choices.chosen_bags(pieces) == runs.chosen_cost(items, divided)
  claim choices.chosen_usefulness(pieces) == runs.chosen_value(items, divided)
  claim choices.chosen_count(pieces) == runs.chosen_count(divided)
}

proof fn runs_make_a_listing(
  pieces: [Patch],
  divided: [Run],
  dips: [Dip],
  whole: [Patch],
  job: Job,
) {
  require are_whole(whole, job), are_dips(dips, whole, whole.size, job), pieces.size == divided.size
  require every i in 0..pieces.size { is_listed_for(pieces[i], divided[i], dips, whole, job) }
  require runs.are_runs(items_in(dips), divided), runs.divides_all(items_in(dips), divided)

  claim is_listing(pieces, whole, job)

  prove every i in 0..pieces.size {
    job.has_dip_edges(pieces[i].side, pieces[i].span())
      and whole[dips[divided[i].first].item.row].contains(pieces[i])
      and every row in 0..whole.size {
        if whole[row].contains(pieces[i]) { row == dips[divided[i].first].item.row }
      }
  }

  prove every row in 0..whole.size, at in whole[row].first..=whole[row].last {
    if job.is_in_dip(whole[row].side, at) { patches.is_listed(pieces, whole[row].side, at) }
  } by {
    dip = dip_at(dips, row, at)
    prove any run in divided { run.first <= dip <= run.last }
  }
}

spec fn dip_at(dips: [Dip], row: Int, at: Int) -> Int {
  opaque

  claim if has_dip_at(dips, row, at) {
    0 <= result < dips.size and dips[result].item.row == row and dips[result].span.has(at)
  }

  dips.find_where(dip => dip.item.row == row and dip.span.has(at)) else 0
}

spec fn row_of(piece: Patch, whole: [Patch]) -> Int {
  opaque

  claim if any patch in whole { patch.contains(piece) } {
    0 <= result < whole.size and whole[result].contains(piece)
  }

  whole.find_where(patch => patch.contains(piece)) else 0
}

spec fn run_for(piece: Patch, dips: [Dip], whole: [Patch]) -> Run {
  row = row_of(piece, whole)
  Run {
    first: Size.of(dip_at(dips, row, piece.first)) else 0,
    last: Size.of(dip_at(dips, row, piece.last)) else 0,
    is_chosen: piece.is_chosen,
  }
}

proof fn pieces_are_runs(pieces: [Patch], dips: [Dip], whole: [Patch], job: Job) {
  require dips.size <= 1 << 56
  require are_whole(whole, job),
    are_dips(dips, whole, whole.size, job),
    are_pieces(pieces, whole, job)

  spec divided = pieces.map(piece => run_for(piece, dips, whole))

  claim are_pieces_for(pieces, divided, dips, whole, job) and runs.are_runs(items_in(dips), divided)

  prove every i in 0..pieces.size { is_piece_for(pieces[i], divided[i], dips, whole, job) }
}

// A dangerous gap is in a dip.
proof fn danger_is_in_dip(side: Side, at: Int, job: Job) {
  require job.is_valid(), job.is_dangerous(side, at)

  claim job.is_in_dip(side, at)
}

proof fn filling_agrees(
  pieces: [Patch],
  divided: [Run],
  dips: [Dip],
  whole: [Patch],
  job: Job,
  dip: Int,
  at: Int,
) {
  require are_whole(whole, job),
    are_dips(dips, whole, whole.size, job),
    are_pieces_for(pieces, divided, dips, whole, job)
  require 0 <= dip < dips.size, dips[dip].span.has(at)

  spec side = whole[dips[dip].item.row].side

  claim choices.is_filled(pieces, side, at) == runs.is_filled(divided, dip)
}

proof fn safety_agrees(
  a: [Patch],
  a_runs: [Run],
  b: [Patch],
  b_runs: [Run],
  dips: [Dip],
  whole: [Patch],
  job: Job,
) {
  require are_whole(whole, job), are_dips(dips, whole, whole.size, job)
  require are_pieces_for(a, a_runs, dips, whole, job), are_pieces_for(b, b_runs, dips, whole, job)

  spec is_dangerous = dangers_in(dips, job)

  claim is_as_safe(a, b, job) == triage.is_as_safe(a_runs, b_runs, is_dangerous)

  if is_as_safe(a, b, job) {
    prove every dip in 0..dips.size {
      if is_dangerous[dip] and runs.is_filled(b_runs, dip) { runs.is_filled(a_runs, dip) }
    } by {
      side = whole[dips[dip].item.row].side
      prove every at in dips[dip].span.first..=dips[dip].span.last {
        if job.is_dangerous(side, at) { runs.is_filled(a_runs, dip) }
      } by {
        filling_agrees(a, a_runs, dips, whole, job, dip, at)
        filling_agrees(b, b_runs, dips, whole, job, dip, at)
      }
    }
  }

  if triage.is_as_safe(a_runs, b_runs, is_dangerous) {
    prove every side in Side.all, at in 0..job.gaps(side).size {
      if job.is_dangerous(side, at) and choices.is_filled(b, side, at) {
        choices.is_filled(a, side, at)
      }
    } by {
      danger_is_in_dip(side, at, job)
      row = row_at(whole, side, at)
      prove any patch in whole { patch.covers(side, at) }
      dip = dip_at(dips, row, at)
      prove job.is_depth(side, dips[dip].span, dips[dip].stake.depth_mm)
      filling_agrees(a, a_runs, dips, whole, job, dip, at)
    }
  }
}

spec fn row_at(whole: [Patch], side: Side, at: Int) -> Int {
  opaque

  claim if patches.is_listed(whole, side, at) {
    0 <= result < whole.size and whole[result].covers(side, at)
  }

  whole.find_where(patch => patch.covers(side, at)) else 0
}

proof fn best_runs_are_best_pieces(
  pieces: [Patch],
  divided: [Run],
  dips: [Dip],
  whole: [Patch],
  job: Job,
) {
  spec items = items_in(dips)

  require dips.size <= 1 << 56
  require are_whole(whole, job),
    are_dips(dips, whole, whole.size, job),
    are_pieces_for(pieces, divided, dips, whole, job)
  require triage.is_best(items, dangers_in(dips, job), divided, job.load.bags),
    runs.prefers_earlier(items, dangers_in(dips, job), divided)

  claim choices.chosen_bags(pieces) == runs.chosen_cost(items, divided)
  claim is_best(pieces, whole, job) and choices.prefers_earlier(pieces, job.rules.danger_depth_mm)

  all_figures_agree(pieces, divided, dips, whole, job)
  totals_agree(pieces, divided, items)
  prove every i in 0..pieces.size {
    if runs.has_required(dangers_in(dips, job), divided[i].first, divided[i].last) {
      pieces[i].is_dangerous(job.rules.danger_depth_mm)
    }
  }

  prove every other: [Patch] {
    if are_pieces(other, whole, job)
        and choices.chosen_bags(other) <= job.load.bags
        and is_as_safe(other, pieces, job) {
      is_as_safe(pieces, other, job) and not choices.is_better(other, pieces)
    }
  } by {
    others = other.map(piece => run_for(piece, dips, whole))
    pieces_are_runs(other, dips, whole, job)
    totals_agree(other, others, items)
    safety_agrees(other, others, pieces, divided, dips, whole, job)
    safety_agrees(pieces, divided, other, others, dips, whole, job)
  }
}

// Any choice from the listed pieces is a choice of pieces.
proof fn best_pieces_are_best_choice(pieces: [Patch], whole: [Patch], job: Job) {
  require are_pieces(pieces, whole, job),
    is_best(pieces, whole, job),
    choices.prefers_earlier(pieces, job.rules.danger_depth_mm)
  require choices.chosen_bags(pieces) <= job.load.bags

  claim choices.is_best(pieces, job.load.bags, job.rules.danger_depth_mm)
  claim choices.breaks_ties_right(pieces, job.rules.danger_depth_mm)

  prove every other: [Patch] {
    if choices.are_same_patches(pieces, other) {
      are_pieces(other, whole, job)
        and choices.is_as_safe(other, pieces, job.rules.danger_depth_mm)
          == is_as_safe(other, pieces, job)
        and choices.is_as_safe(pieces, other, job.rules.danger_depth_mm)
          == is_as_safe(pieces, other, job)
    }
  } by {
    prove are_pieces(other, whole, job)
    listed_safety_agrees(other, pieces, job)
  }
}

proof fn listed_safety_agrees(a: [Patch], b: [Patch], job: Job) {
  require choices.are_same_patches(b, a),
    patches.are_in_order(b),
    every piece in b { job.is_estimated(piece) }

  spec danger_mm = job.rules.danger_depth_mm

  claim choices.is_as_safe(a, b, danger_mm) == is_as_safe(a, b, job)

  prove every piece in b { job.is_depth(piece.side, piece.span(), piece.depth_mm) }
}

// Patches that aren't split.

pub proof fn whole_patches_are_a_listing(whole: [Patch], job: Job) {
  require are_whole(whole, job), every patch in whole { not patch.is_split }

  claim is_listing(whole, whole, job)
}

pub proof fn filling_all_is_best(whole: [Patch], job: Job) {
  require are_whole(whole, job), every patch in whole { patch.is_chosen }

  claim is_best(whole, whole, job)

  prove every other: [Patch] {
    if are_pieces(other, whole, job) {
      is_as_safe(whole, other, job) and not choices.is_better(other, whole)
    }
  } by {
    pieces_do_no_better(other, whole, job, whole.size, 0)
  }
}

// Whether `other` does no better than filling the patches that are `done`, and the gaps `under` a
// part of the next one.
spec fn does_no_better(other: [Patch], done: [Patch], under: [u32], job: Job) -> Bool {
  more = choices.chosen_usefulness(other) - choices.chosen_usefulness(done)
  more <= patches.sum_of_squares(under)
    and if more == patches.sum_of_squares(under) {
      under.sum() * job.station_mm2
          <= (choices.chosen_bags(other) - choices.chosen_bags(done)) * job.bag_mm3()
        and choices.chosen_count(other) >= choices.chosen_count(done) + min(more, 1)
    }
}

spec fn start_of_row(whole: [Patch], job: Job, row: Int, end: Int) -> [u32] {
  if 0 <= row < whole.size { job.between(whole[row].side, whole[row].first, end) } else { [] }
}

// The pieces all lie before station `end` of the patch at `row`.
proof fn pieces_do_no_better(other: [Patch], whole: [Patch], job: Job, row: Int, end: Int) {
  require are_whole(whole, job),
    are_pieces(other, whole, job),
    every patch in whole { patch.is_chosen }
  require 0 <= row <= whole.size,
    row == whole.size or whole[row].first <= end <= whole[row].last + 1
  require every piece in other {
    row_of(piece, whole) < row or (row_of(piece, whole) == row and piece.last < end)
  }

  decreases row + other.size

  claim does_no_better(other, whole[..row], start_of_row(whole, job, row, end), job)

  under = start_of_row(whole, job, row, end)

  if other.last() is some(piece) and row_of(piece, whole) == row {
    earlier = other[..other.size - 1]
    before = start_of_row(whole, job, row, piece.first)
    pieces_do_no_better(earlier, whole, job, row, piece.first)
    one_more_piece(earlier, piece, whole[..row], before, job)
    through = before + job.between(piece.side, piece.first, piece.last + 1)
    after = job.between(piece.side, piece.last + 1, end)
    more_gaps(other, whole[..row], through, after, job)
  } else {
    if row > 0 {
      patch = whole[row - 1]
      pieces_do_no_better(other, whole, job, row - 1, patch.last + 1)
      one_more_patch(other, whole[..row - 1], patch, job)
    }

    more_gaps(other, whole[..row], [], under, job)
  }
}

proof fn totals_with_one_more(list: [Patch], last: Patch) {
  spec count = if last.is_chosen { 1 } else { 0 }

  claim choices.chosen_count(list + [last]) == choices.chosen_count(list) + count
  claim choices.chosen_bags(list + [last]) == choices.chosen_bags(list) + count * last.bags
  claim choices.chosen_usefulness(list + [last])
    == choices.chosen_usefulness(list) + count * last.usefulness
}

proof fn sums_add_up(a: [u32], b: [u32]) {
  claim (a + b).sum() == a.sum() + b.sum()
  claim patches.sum_of_squares(a + b) == patches.sum_of_squares(a) + patches.sum_of_squares(b)
  claim 0 <= a.sum() <= patches.sum_of_squares(a) and 0 <= b.sum() <= patches.sum_of_squares(b)
}

proof fn one_more_piece(earlier: [Patch], piece: Patch, done: [Patch], before: [u32], job: Job) {
  spec under = job.between(piece.side, piece.first, piece.last + 1)

  require job.is_valid(), job.is_estimated(piece), job.is_in_dip(piece.side, piece.first)
  require does_no_better(earlier, done, before, job)

  claim does_no_better(earlier + [piece], done, before + under, job)

  estimate_holds_its_gaps(piece, job)
  totals_with_one_more(earlier, piece)
  sums_add_up(before, under)
}

proof fn more_gaps(other: [Patch], done: [Patch], under: [u32], after: [u32], job: Job) {
  require does_no_better(other, done, under, job)

  claim does_no_better(other, done, under + after, job)

  sums_add_up(under, after)
}

proof fn one_more_patch(other: [Patch], done: [Patch], patch: Patch, job: Job) {
  require job.is_valid(),
    job.is_estimated(patch),
    job.is_in_dip(patch.side, patch.first),
    patch.is_chosen
  require does_no_better(other, done, job.between(patch.side, patch.first, patch.last + 1), job)

  claim does_no_better(other, done + [patch], [], job)

  estimate_holds_its_gaps(patch, job)
  dip_is_not_empty(patch.side, patch.first, patch.last + 1, job)
  totals_with_one_more(done, patch)
}
