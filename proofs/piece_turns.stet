// Why the turns of dips, or of whole patches, are the turns of their deepest stations.

part of pieces

import ../choices

pub proof fn stake_is_of_its_patch(whole: [Patch], job: Job, row: Int, at: Int) {
  require patches.are_in_order(whole), 0 <= row < whole.size
  require whole[row].first <= at <= whole[row].last, at < job.gaps(whole[row].side).size

  spec side = whole[row].side

  claim job.stake_at(whole, side, at)
    == Stake { depth_mm: job.gaps(side)[at], usefulness: whole[row].usefulness }
}

// Station `at` is in `dip`, and `other` leaves dip `lost`, whose turn is earlier.
proof fn earlier_dip_has_earlier_station(
  other: [Patch],
  others: [Run],
  pieces: [Patch],
  divided: [Run],
  dips: [Dip],
  whole: [Patch],
  job: Job,
  dip: Int,
  at: Int,
  lost: Int,
) {
  require are_whole(whole, job), are_dips(dips, whole, whole.size, job)
  require are_pieces_for(other, others, dips, whole, job),
    are_pieces_for(pieces, divided, dips, whole, job)
  require turns.goes_before(stakes_in(dips), lost, dip), dips[dip].span.has(at)
  require runs.fills_instead(divided, others, lost)

  spec side = whole[dips[dip].item.row].side

  claim leaves_earlier_gap(other, pieces, whole, job, side, at)

  lost_side = whole[dips[lost].item.row].side
  prove job.is_depth(side, dips[dip].span, dips[dip].stake.depth_mm)
  stake_is_of_its_patch(whole, job, dips[dip].item.row, at)
  prove every deepest in dips[lost].span.first..=dips[lost].span.last {
    if job.gaps(lost_side)[deepest] == dips[lost].stake.depth_mm {
      leaves_earlier_gap(other, pieces, whole, job, side, at)
    }
  } by {
    stake_is_of_its_patch(whole, job, dips[lost].item.row, deepest)
    filling_agrees(other, others, dips, whole, job, lost, deepest)
    filling_agrees(pieces, divided, dips, whole, job, lost, deepest)
  }
}

proof fn runs_in_turn_leave_earlier_gap(
  other: [Patch],
  others: [Run],
  pieces: [Patch],
  divided: [Run],
  dips: [Dip],
  whole: [Patch],
  job: Job,
  side: Side,
  at: Int,
) {
  spec items = items_in(dips)

  require are_whole(whole, job), are_dips(dips, whole, whole.size, job), others.size <= 1 << 48
  require are_pieces_for(other, others, dips, whole, job),
    are_pieces_for(pieces, divided, dips, whole, job)
  require triage.takes_turns(items, stakes_in(dips), dangers_in(dips, job), divided, job.load.bags),
    runs.fits(items, others, job.load.bags)
  require job.is_dangerous(side, at), choices.fills_instead(other, pieces, side, at)

  claim leaves_earlier_gap(other, pieces, whole, job, side, at)

  danger_is_in_dip(side, at, job)
  prove any patch in whole { patch.covers(side, at) }
  dip = dip_at(dips, row_at(whole, side, at), at)
  prove job.is_depth(side, dips[dip].span, dips[dip].stake.depth_mm)
  filling_agrees(other, others, dips, whole, job, dip, at)
  filling_agrees(pieces, divided, dips, whole, job, dip, at)
  prove every lost in 0..dips.size {
    if runs.fills_instead(divided, others, lost) and turns.goes_before(stakes_in(dips), lost, dip) {
      leaves_earlier_gap(other, pieces, whole, job, side, at)
    }
  } by {
    earlier_dip_has_earlier_station(other, others, pieces, divided, dips, whole, job, dip, at, lost)
  }
}

proof fn runs_in_turn_are_pieces_in_turn(
  pieces: [Patch],
  divided: [Run],
  dips: [Dip],
  whole: [Patch],
  job: Job,
) {
  spec items = items_in(dips)

  require dips.size <= 1 << 56
  require are_whole(whole, job),
    are_dips(dips, whole, whole.size, job),
    are_pieces_for(pieces, divided, dips, whole, job)
  require triage.takes_turns(items, stakes_in(dips), dangers_in(dips, job), divided, job.load.bags)

  claim takes_turns(pieces, whole, job)

  prove every other: [Patch] {
    if are_pieces(other, whole, job) and choices.chosen_bags(other) <= job.load.bags {
      gives_up_earlier(other, pieces, whole, job)
    }
  } by {
    others = other.map(piece => run_for(piece, dips, whole))
    pieces_are_runs(other, dips, whole, job)
    all_figures_agree(other, others, dips, whole, job)
    prove every side in Side.all, at in 0..job.gaps(side).size {
      if job.is_dangerous(side, at) and choices.fills_instead(other, pieces, side, at) {
        leaves_earlier_gap(other, pieces, whole, job, side, at)
      }
    } by {
      runs_in_turn_leave_earlier_gap(other, others, pieces, divided, dips, whole, job, side, at)
    }
  }
}

// Patches that aren't split.

proof fn patch_has_its_depth(patch: Patch, job: Job) {
  require job.is_estimated(patch)

  claim job.is_depth(patch.side, patch.span(), patch.depth_mm)
}

proof fn earlier_patch_has_earlier_station(
  other: [Patch],
  whole: [Patch],
  job: Job,
  row: Int,
  at: Int,
  lost: Int,
) {
  require are_whole(whole, job), choices.are_same_patches(whole, other)
  require turns.goes_before(whole.map(whole_patches.stake_of), lost, row),
    whole[row].first <= at <= whole[row].last
  require whole[lost].is_chosen, not other[lost].is_chosen

  spec side = whole[row].side

  claim leaves_earlier_gap(other, whole, whole, job, side, at)

  lost_side = whole[lost].side
  patch_has_its_depth(whole[row], job)
  patch_has_its_depth(whole[lost], job)
  prove every deepest in whole[lost].first..=whole[lost].last {
    if job.gaps(lost_side)[deepest] == whole[lost].depth_mm {
      leaves_earlier_gap(other, whole, whole, job, side, at)
    }
  } by {
    stake_is_of_its_patch(whole, job, lost, deepest)
    prove choices.fills_instead(whole, other, lost_side, deepest)
  }
}

pub proof fn other_patches_give_up_earlier(other: [Patch], whole: [Patch], job: Job) {
  require are_whole(whole, job),
    whole_patches.takes_turns(whole, job.load.bags, job.rules.danger_depth_mm)
  require choices.are_same_patches(whole, other), choices.chosen_bags(other) <= job.load.bags
  require other.size <= 1 << 48

  claim gives_up_earlier(other, whole, whole, job)

  prove every side in Side.all, at in 0..job.gaps(side).size {
    if job.is_dangerous(side, at) and choices.fills_instead(other, whole, side, at) {
      leaves_earlier_gap(other, whole, whole, job, side, at)
    }
  } by {
    row = row_at(whole, side, at)
    prove every lost in 0..whole.size {
      if whole[lost].is_chosen
          and not other[lost].is_chosen
          and turns.goes_before(whole.map(whole_patches.stake_of), lost, row) {
        leaves_earlier_gap(other, whole, whole, job, side, at)
      }
    } by {
      earlier_patch_has_earlier_station(other, whole, job, row, at, lost)
    }
  }
}

pub proof fn filling_all_takes_turns(whole: [Patch], job: Job) {
  claim if every patch in whole { patch.is_chosen } { takes_turns(whole, whole, job) }
}
