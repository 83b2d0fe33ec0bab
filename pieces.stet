// Splits patches between their dips, so that a load that can't fill them all does the most good.

must not panic

part proofs/pieces, proofs/piece_turns

import ./choices
import ./knapsack { Amount }
import ./patches { Load, Patch, Rules, cubic_mm_per_ml }
import ./problem { Problem }
import ./runs { Item, Run, Tally, Volume }
import ./spans { Span }
import ./survey { Side }
import ./triage
import ./turns { Stake }
import ./whole_patches

// What the patches were found from. Each station stands for a piece of road whose area is
// `station_mm2`.
pub data Job { left_gaps: [u32], right_gaps: [u32], station_mm2: Amount, rules: Rules, load: Load }

// The item's row is the position of the dip's patch in the list.
data Dip { span: Span, item: Item, stake: Stake }

pub fn Job.gaps(self, side: Side) -> [u32] {
  match side {
    :left => @left_gaps
    :right => @right_gaps
  }
}

pub spec fn Job.is_in_dip(self, side: Side, at: Int) -> Bool {
  opaque

  spans.is_in_dip(@gaps(side), @rules.tolerance_mm, @rules.min_depth_mm, at)
}

// Whether a span begins where a dip begins, and ends where one ends.
pub spec fn Job.has_dip_edges(self, side: Side, span: Span) -> Bool {
  @is_in_dip(side, span.first)
    and not @is_in_dip(side, span.first - 1)
    and @is_in_dip(side, span.last)
    and not @is_in_dip(side, span.last + 1)
}

pub spec fn Job.is_estimated(self, patch: Patch) -> Bool {
  opaque

  claim if result { patch.first <= patch.last < @gaps(patch.side).size }

  patch.has_right_figures(@gaps(patch.side), @station_mm2, @load.bag_ml)
}

pub spec fn Job.is_valid(self) -> Bool {
  @rules.is_valid() and @load.is_valid() and @station_mm2 > 0
}

pub spec fn Job.is_whole(self, patch: Patch) -> Bool {
  @has_dip_edges(patch.side, patch.span())
    and @is_estimated(patch)
    and patch.can_be_counted(@gaps(patch.side), @station_mm2)
}

pub spec fn are_whole(whole: [Patch], job: Job) -> Bool {
  job.is_valid() and patches.are_in_order(whole) and every patch in whole { job.is_whole(patch) }
}

// Whether these are pieces of the whole patches, in order and with the right figures.
pub spec fn are_pieces(pieces: [Patch], whole: [Patch], job: Job) -> Bool {
  patches.are_in_order(pieces) and every piece in pieces {
    job.has_dip_edges(piece.side, piece.span())
      and job.is_estimated(piece)
      and any patch in whole { patch.contains(piece) }
  }
}

// Whether the pieces cover every dip, say whether they're split, and leave dips that are side by
// side in one piece.
pub spec fn is_listing(pieces: [Patch], whole: [Patch], job: Job) -> Bool {
  are_pieces(pieces, whole, job)
    and (every patch in whole, at in patch.first..=patch.last {
      if job.is_in_dip(patch.side, at) { patches.is_listed(pieces, patch.side, at) }
    })
    and (every patch in whole, piece in pieces {
      if patch.contains(piece) { piece.is_split == (piece.span() != patch.span()) }
    })
    and every patch in whole, i in 1..pieces.size {
      if patch.contains(pieces[i - 1]) and patch.contains(pieces[i]) {
        pieces[i - 1].is_chosen or pieces[i].is_chosen
      }
    }
}

pub spec fn Job.is_dangerous(self, side: Side, at: Int) -> Bool {
  0 <= at < @gaps(side).size and patches.is_dangerous(@gaps(side)[at], @rules.danger_depth_mm)
}

// Whether `a` fills every dangerous gap that `b` does.
pub spec fn is_as_safe(a: [Patch], b: [Patch], job: Job) -> Bool {
  every side in Side.all, at in 0..job.gaps(side).size {
    if job.is_dangerous(side, at) and choices.is_filled(b, side, at) {
      choices.is_filled(a, side, at)
    }
  }
}

// Whether no other choice of pieces that's as safe fits the load and is safer, or better.
pub spec fn is_best(pieces: [Patch], whole: [Patch], job: Job) -> Bool {
  every other: [Patch] {
    if are_pieces(other, whole, job)
        and choices.chosen_bags(other) <= job.load.bags
        and is_as_safe(other, pieces, job) {
      is_as_safe(pieces, other, job) and not choices.is_better(other, pieces)
    }
  }
}

// A station's gap, and the usefulness of the whole patch that's over it.
pub spec fn Job.stake_at(self, whole: [Patch], side: Side, at: Int) -> Stake {
  usefulness = whole.first_where(patch => patch.covers(side, at))?.usefulness else 0
  Stake { depth_mm: @gaps(side).get(at) else 0, usefulness }
}

// Whether `other` leaves a station that `pieces` fills, and whose turn is before this one's.
pub spec fn leaves_earlier_gap(
  other: [Patch],
  pieces: [Patch],
  whole: [Patch],
  job: Job,
  side: Side,
  at: Int,
) -> Bool {
  any lost_side in Side.all, lost in 0..job.gaps(lost_side).size {
    (theirs, own) = (job.stake_at(whole, lost_side, lost), job.stake_at(whole, side, at))
    is_listed_first = if lost_side == side { lost < at } else { lost_side is :left }
    choices.fills_instead(pieces, other, lost_side, lost)
      and (theirs.is_above(own) or (theirs == own and is_listed_first))
  }
}

// Whether `other` only fills another dangerous gap by leaving one whose turn is earlier.
pub spec fn gives_up_earlier(other: [Patch], pieces: [Patch], whole: [Patch], job: Job) -> Bool {
  every side in Side.all, at in 0..job.gaps(side).size {
    if job.is_dangerous(side, at) and choices.fills_instead(other, pieces, side, at) {
      leaves_earlier_gap(other, pieces, whole, job, side, at)
    }
  }
}

pub spec fn takes_turns(pieces: [Patch], whole: [Patch], job: Job) -> Bool {
  every other: [Patch] {
    if are_pieces(other, whole, job) and choices.chosen_bags(other) <= job.load.bags {
      gives_up_earlier(other, pieces, whole, job)
    }
  }
}

// Chooses the most useful set of pieces of these patches that fits the load, with the dangerous
// dips first. Returns those pieces, and what's left of each patch, in order.
pub fn choose(whole: [Patch], job: Job) -> List<Patch> fails Problem {
  proved require are_whole(whole, job)

  claim succeeds and is_listing(result, whole, job)
  claim succeeds and choices.chosen_bags(result) <= job.load.bags and is_best(result, whole, job)
  claim succeeds and choices.is_best(result, job.load.bags, job.rules.danger_depth_mm)
  claim succeeds and choices.breaks_ties_right(result, job.rules.danger_depth_mm)
  claim succeeds and takes_turns(result, whole, job)

  dips = dips_of(whole, job)
  proof dips_are_rows(dips, whole, job)
  (items, stakes) = (dips.map(dip => dip.item), dips.map(dip => dip.stake))
  is_dangerous =
    stakes.map(stake => patches.is_dangerous(stake.depth_mm, job.rules.danger_depth_mm))
  divided = triage.choose(items, stakes, is_dangerous, job.load.bags)

  var pieces = List<Patch>()
  for run in divided {
    span = Span { first: dips[run.first].span.first, last: dips[run.last].span.last }
    pieces.push(piece_of(whole[dips[run.first].item.row], span, run.is_chosen, job))
  }

  proof runs_make_a_listing(pieces, divided, dips, whole, job)
  proof best_runs_are_best_pieces(pieces, divided, dips, whole, job)
  proof best_pieces_are_best_choice(pieces, whole, job)
  proof runs_in_turn_are_pieces_in_turn(pieces, divided, dips, whole, job)
  pieces
}

// Returns the dips of all the patches, in order.
fn dips_of(whole: [Patch], job: Job) -> List<Dip> {
  proved require are_whole(whole, job)

  claim are_dips(result, whole, whole.size, job)

  var dips = List<Dip>()
  for row, patch in whole { dips.append(dips_under(patch, row, job)) }
  dips
}

// Returns a patch's dips, in order.
fn dips_under(patch: Patch, row: Size, job: Job) -> List<Dip> {
  proved require job.is_valid(), job.is_whole(patch)

  claim are_dips_under(result, patch, row, job)

  under = job.gaps(patch.side)[patch.first..patch.last + 1]
  found = spans.find_dips(under, job.rules.tolerance_mm, job.rules.min_depth_mm)
  var dips = List<Dip>(), sums = Sums {}
  for span in found {
    start = sums.tally_up_to(span.first, under, job)
    end = sums.tally_up_to(span.last + 1, under, job)
    on_track = Span { first: patch.first + span.first, last: patch.first + span.last }
    depth_mm = under[span.first..span.last + 1].max() else panic("a dip has a station")
    stake = Stake { depth_mm, usefulness: patch.usefulness }
    dips.push(Dip { span: on_track, item: Item { row, start, end }, stake })
  }

  proof found_dips_are_under(dips, found, patch, row, job)
  dips
}

// The sums of the first `count` gaps under a patch, and of their squares.
data Sums { count: Size = 0, total_mm: Amount = 0, usefulness: Amount = 0 }

// Carries the sums on to the first `count` gaps, and returns what it takes to fill those.
fn Sums.tally_up_to(edit self, count: Size, under: [u32], job: Job) -> Tally {
  proved require job.is_valid(), not patches.are_too_large(under, job.station_mm2)
  proved require @are_of(under), @count <= count <= under.size

  claim @count == count and @are_of(under) and is_tally(result, under[..count], job)

  for at in @count..count {
    @total_mm += under[at]
    @usefulness += Int(under[at]) * under[at]
  }

  @count = count
  (cubic_mm, bag_mm3) = (@total_mm * job.station_mm2, Int(job.load.bag_ml) * cubic_mm_per_ml)
  volume = Volume { bags: cubic_mm / bag_mm3, rest: cubic_mm % bag_mm3 }
  Tally { volume, value: @usefulness }
}

fn piece_of(patch: Patch, span: Span, is_chosen: Bool, job: Job) -> Patch fails Problem {
  proved require job.is_valid(),
    job.is_whole(patch),
    patch.first <= span.first <= span.last <= patch.last

  claim succeeds
    and result.side == patch.side
    and result.span() == span
    and job.is_estimated(result)
  claim succeeds and result.is_chosen == is_chosen and result.is_split == (span != patch.span())

  proof piece_can_be_counted(patch, span, job)
  piece = patches.estimate(patch.side, span, job.gaps(patch.side), job.station_mm2, job.load.bag_ml)
  Patch { ..piece, is_chosen, is_split: span != patch.span() }
}
