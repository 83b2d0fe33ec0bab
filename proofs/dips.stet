// Why the steps of `plan` keep its promises.

part of dips

import ../choices

// `whole` is the choice of whole patches, which the plan either keeps or replaces by pieces.
proof fn steps_keep_promises(made: Plan, whole: [Patch], survey: Survey, job: Job) {
  spec rules = job.rules
  spec load = job.load
  spec are_split = rules.may_split and any patch in whole { not patch.is_chosen }

  require is_job_for(job, survey), are_needed(whole, survey, rules), pieces.are_whole(whole, job)
  require every patch in whole { not patch.is_split }
  require if are_split {
    pieces.is_listing(made.patches, whole, job)
      and pieces.is_best(made.patches, whole, job)
      and pieces.takes_turns(made.patches, whole, job)
  } else {
    made.patches == whole and whole_patches.takes_turns(whole, load.bags, rules.danger_depth_mm)
  }

  require every side in Side.all, at in 0..survey.left.size {
    if choices.is_filled(made.patches, side, at) {
      made.raise(survey, side, at) == job.gaps(side)[at]
    }
  }

  claim made.lists_pieces(survey, rules) and made.has_right_figures(survey, rules, load)
  claim made.keeps_dips_whole(survey, rules) and made.keeps_leftovers_together(survey, rules)
  claim made.misses_no_dip(survey, rules) and made.patches_only_dips(survey, rules)
  claim every piece in made.patches, at in piece.first..=piece.last {
    not survey.is_marked(piece.side, at)
  }

  claim if rules.may_split { made.has_best_pieces(survey, rules, load) }
  claim made.takes_turns(survey, rules, load) and made.has_enough_bags(survey, rules, load)

  // Whole patches are pieces too. If they may be split, they're only kept when all are chosen.
  if not are_split {
    pieces.whole_patches_are_a_listing(whole, job)
    pieces.filling_all_takes_turns(whole, job)
    if rules.may_split { pieces.filling_all_is_best(whole, job) }
  }

  listing_keeps_dips_whole(made, whole, survey, job)
  listing_keeps_leftovers_together(made, whole, survey, job)
  listing_has_only_dips(made, whole, survey, job)
  best_pieces_agree(made, whole, survey, job)
  listing_takes_turns(made, whole, survey, job)
  bags_are_enough(made, survey, rules, load, :left, job.left_gaps)
  bags_are_enough(made, survey, rules, load, :right, job.right_gaps)
}

proof fn bags_are_enough(
  made: Plan,
  survey: Survey,
  rules: Rules,
  load: Load,
  side: Side,
  gaps: [u32],
) {
  require every patch in made.patches {
    if patch.side == side {
      patch.has_right_bags(gaps, survey.spacing_mm * rules.patch_width_mm, load.bag_ml)
    }
  }

  require every at in 0..gaps.size {
    if choices.is_filled(made.patches, side, at) { made.raise(survey, side, at) == gaps[at] }
  }

  claim every patch in made.patches {
    if patch.side == side and patch.is_chosen { made.bags_hold_fill(survey, rules, load, patch) }
  } by {
    raise_is_sum_of_gaps(made, survey, patch, gaps)
  }
}

proof fn raise_is_sum_of_gaps(made: Plan, survey: Survey, patch: Patch, gaps: [u32]) {
  require patch.first <= patch.last < gaps.size
  require every at in patch.first..=patch.last { made.raise(survey, patch.side, at) == gaps[at] }
  claim made.total_raise(survey, patch) == gaps[patch.first..patch.last + 1].sum()
}

spec fn is_job_for(job: Job, survey: Survey) -> Bool {
  job.is_valid()
    and survey.is_valid()
    and job.station_mm2 == survey.spacing_mm * job.rules.patch_width_mm
    and job.left_gaps == survey.widest_gaps(:left, job.rules.straightedge_mm)
    and job.right_gaps == survey.widest_gaps(:right, job.rules.straightedge_mm)
}

// Whether these are the patches that the road needs, with none split.
spec fn are_needed(whole: [Patch], survey: Survey, rules: Rules) -> Bool {
  patches.are_in_order(whole)
    and (every patch in whole { patch.first <= patch.last < survey.left.size })
    and every side in Side.all, at in 0..survey.left.size {
      patches.is_listed(whole, side, at) == patches.needs_patch(survey, rules, side, at)
    }
}

proof fn dip_needs_patch(survey: Survey, rules: Rules, side: Side, at: Int) {
  require survey.is_valid(), rules.is_valid()

  claim if patches.is_in_dip(survey, rules, side, at) {
    patches.needs_patch(survey, rules, side, at)
  }

  if patches.is_in_dip(survey, rules, side, at) {
    gap = survey.widest_gaps(side, rules.straightedge_mm)[at]
    prove gap > 0 and survey.has_gap(side, rules.straightedge_mm, at, gap)
  }
}

// Road that's outside a dip is only patched if the road on both sides of it is.
proof fn only_dips_end_a_patch(survey: Survey, rules: Rules, side: Side, at: Int) {
  require patches.needs_patch(survey, rules, side, at),
    not patches.is_in_dip(survey, rules, side, at)

  claim patches.needs_patch(survey, rules, side, at - 1)
    and patches.needs_patch(survey, rules, side, at + 1)
}

proof fn patch_stands_alone(whole: [Patch], survey: Survey, rules: Rules, row: Int) {
  require are_needed(whole, survey, rules), 0 <= row < whole.size

  spec patch = whole[row]

  claim patches.is_one_patch(survey, rules, patch.side, patch.first, patch.last)
  claim not patch.has_more_beside(survey, rules)
}

proof fn needed_patches_are_whole(whole: [Patch], survey: Survey, job: Job) {
  require is_job_for(job, survey), are_needed(whole, survey, job.rules)
  require every patch in whole {
    patch.has_right_figures(job.gaps(patch.side), job.station_mm2, job.load.bag_ml)
      and patch.can_be_counted(job.gaps(patch.side), job.station_mm2)
  }

  claim pieces.are_whole(whole, job)

  prove every row in 0..whole.size { job.is_whole(whole[row]) } by {
    (patch, rules) = (whole[row], job.rules)
    patch_stands_alone(whole, survey, rules, row)
    dip_needs_patch(survey, rules, patch.side, patch.first - 1)
    dip_needs_patch(survey, rules, patch.side, patch.last + 1)
    if not job.is_in_dip(patch.side, patch.first) {
      only_dips_end_a_patch(survey, rules, patch.side, patch.first)
    }

    if not job.is_in_dip(patch.side, patch.last) {
      only_dips_end_a_patch(survey, rules, patch.side, patch.last)
    }
  }
}

proof fn stretch_is_in_one_patch(
  whole: [Patch],
  survey: Survey,
  rules: Rules,
  side: Side,
  first: Int,
  last: Int,
) {
  require are_needed(whole, survey, rules), 0 <= first <= last < survey.left.size
  require patches.is_one_patch(survey, rules, side, first, last)

  claim any patch in whole { patch.covers(side, first) and patch.covers(side, last) }

  prove every row in 0..whole.size {
    if whole[row].covers(side, first) { last <= whole[row].last }
  }
}

// The two ways of saying what a piece is, by the road and by its patches, agree.
proof fn pieces_agree(list: [Patch], whole: [Patch], survey: Survey, job: Job) {
  require is_job_for(job, survey), are_needed(whole, survey, job.rules)

  claim are_pieces(list, survey, job.rules, job.load) == pieces.are_pieces(list, whole, job)

  prove every piece in list {
    if job.is_estimated(piece) {
      piece.is_piece(survey, job.rules)
        == (job.has_dip_edges(piece.side, piece.span())
          and any patch in whole { patch.contains(piece) })
    }
  } by {
    piece_agrees(piece, whole, survey, job)
  }
}

proof fn piece_agrees(piece: Patch, whole: [Patch], survey: Survey, job: Job) {
  require is_job_for(job, survey),
    are_needed(whole, survey, job.rules),
    piece.first <= piece.last < survey.left.size

  spec is_inside = any patch in whole { patch.contains(piece) }

  claim piece.is_piece(survey, job.rules)
    == (job.has_dip_edges(piece.side, piece.span()) and is_inside)

  if patches.is_one_patch(survey, job.rules, piece.side, piece.first, piece.last) {
    stretch_is_in_one_patch(whole, survey, job.rules, piece.side, piece.first, piece.last)
  }
}

proof fn best_pieces_agree(made: Plan, whole: [Patch], survey: Survey, job: Job) {
  require is_job_for(job, survey), are_needed(whole, survey, job.rules)

  claim if pieces.is_best(made.patches, whole, job) {
    made.has_best_pieces(survey, job.rules, job.load)
  }

  prove every other: [Patch] {
    are_pieces(other, survey, job.rules, job.load) == pieces.are_pieces(other, whole, job)
  } by {
    pieces_agree(other, whole, survey, job)
  }

  prove every side in Side.all, at in 0..survey.left.size {
    has_dangerous_gap(survey, job.rules, side, at) == job.is_dangerous(side, at)
  } by {
    if job.rules.danger_depth_mm != 0 {
      deep_gap_is_shown(survey, side, job.rules.straightedge_mm, at, job.rules.danger_depth_mm)
    }
  }
}

proof fn listing_keeps_leftovers_together(made: Plan, whole: [Patch], survey: Survey, job: Job) {
  require is_job_for(job, survey),
    are_needed(whole, survey, job.rules),
    pieces.is_listing(made.patches, whole, job)

  claim made.keeps_leftovers_together(survey, job.rules)

  list = made.patches
  prove every i in 1..list.size {
    if list[i - 1].side == list[i].side
        and patches.is_one_patch(survey, job.rules, list[i].side, list[i - 1].first, list[i].last) {
      any patch in whole { patch.contains(list[i - 1]) and patch.contains(list[i]) }
    }
  } by {
    stretch_is_in_one_patch(whole, survey, job.rules, list[i].side, list[i - 1].first, list[i].last)
  }
}

proof fn listing_keeps_dips_whole(made: Plan, whole: [Patch], survey: Survey, job: Job) {
  require is_job_for(job, survey),
    are_needed(whole, survey, job.rules),
    pieces.is_listing(made.patches, whole, job)

  claim made.keeps_dips_whole(survey, job.rules) and made.misses_no_dip(survey, job.rules)

  prove every side in Side.all, at in 0..survey.left.size {
    if patches.is_in_dip(survey, job.rules, side, at) { patches.is_listed(made.patches, side, at) }
  } by {
    dip_needs_patch(survey, job.rules, side, at)
  }

  prove every side in Side.all, at in 0..survey.left.size {
    if survey.has_gap(side, job.rules.straightedge_mm, at, job.rules.min_depth_mm) {
      patches.is_in_dip(survey, job.rules, side, at)
    }
  } by {
    deep_gap_is_shown(survey, side, job.rules.straightedge_mm, at, job.rules.min_depth_mm)
  }
}

pub proof fn deep_gap_is_shown(
  survey: Survey,
  side: Side,
  straightedge_mm: Int,
  at: Int,
  gap_mm: Int,
) {
  require 0 <= at < survey.left.size, gap_mm > 0

  claim survey.has_gap(side, straightedge_mm, at, gap_mm)
    == (survey.widest_gaps(side, straightedge_mm)[at] >= gap_mm)

  gap = survey.widest_gaps(side, straightedge_mm)[at]
  if gap >= gap_mm {
    wide_gap_has_narrower(survey, side, straightedge_mm, at, gap, gap_mm)
  }
}

proof fn wide_gap_has_narrower(
  survey: Survey,
  side: Side,
  straightedge_mm: Int,
  at: Int,
  wide: Int,
  narrow: Int,
) {
  require narrow <= wide

  claim if survey.has_gap(side, straightedge_mm, at, wide) {
    survey.has_gap(side, straightedge_mm, at, narrow)
  }
}

proof fn listing_has_only_dips(made: Plan, whole: [Patch], survey: Survey, job: Job) {
  require is_job_for(job, survey),
    are_needed(whole, survey, job.rules),
    pieces.are_pieces(made.patches, whole, job)

  claim made.patches_only_dips(survey, job.rules)
  claim every piece in made.patches, at in piece.first..=piece.last {
    not survey.is_marked(piece.side, at)
  }

  prove every piece in made.patches { piece.is_over_dip(survey, job.rules) } by {
    pieces.piece_has_deep_station(piece, job)
    prove every at in piece.first..=piece.last {
      if job.gaps(piece.side)[at] >= job.rules.min_depth_mm {
        survey.has_gap(piece.side, job.rules.straightedge_mm, at, job.rules.min_depth_mm)
      }
    } by {
      deep_gap_is_shown(survey, piece.side, job.rules.straightedge_mm, at, job.rules.min_depth_mm)
    }
  }
}
