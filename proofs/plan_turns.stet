// Why the turns that the patches or pieces took are the ones that a plan promises.

part of dips

import ../choices

spec fn squares_within(gaps: [u32], first: Int, last: Int) -> Int {
  range_list(0, gaps.size).sum(i => if first <= i <= last { gaps[i] * gaps[i] } else { 0 })
}

proof fn squares_within_are_of_slice(gaps: [u32], first: Int, last: Int) {
  require 0 <= first <= last < gaps.size

  claim squares_within(gaps, first, last) == patches.sum_of_squares(gaps[first..last + 1])
}

proof fn usefulness_is_of_its_patch(
  whole: [Patch],
  survey: Survey,
  rules: Rules,
  row: Int,
  at: Int,
) {
  require are_needed(whole, survey, rules), 0 <= row < whole.size
  require whole[row].first <= at <= whole[row].last

  spec patch = whole[row]
  spec gaps = survey.widest_gaps(patch.side, rules.straightedge_mm)

  claim patch_usefulness(survey, rules, patch.side, at)
    == patches.sum_of_squares(gaps[patch.first..patch.last + 1])

  patch_stands_alone(whole, survey, rules, row)
  prove every i in 0..gaps.size {
    patches.is_one_patch(survey, rules, patch.side, min(i, at), max(i, at))
      == (patch.first <= i <= patch.last)
  }

  prove patch_usefulness(survey, rules, patch.side, at)
    == squares_within(gaps, patch.first, patch.last)
  squares_within_are_of_slice(gaps, patch.first, patch.last)
}

proof fn stakes_agree(whole: [Patch], survey: Survey, job: Job) {
  require is_job_for(job, survey),
    are_needed(whole, survey, job.rules),
    pieces.are_whole(whole, job)

  claim every row in 0..whole.size, at in whole[row].first..=whole[row].last {
    job.stake_at(whole, whole[row].side, at).usefulness
      == patch_usefulness(survey, job.rules, whole[row].side, at)
  } by {
    pieces.stake_is_of_its_patch(whole, job, row, at)
    usefulness_is_of_its_patch(whole, survey, job.rules, row, at)
    prove whole[row].has_right_figures(job.gaps(whole[row].side), job.station_mm2, job.load.bag_ml)
  }
}

proof fn giving_up_agrees(other: [Patch], list: [Patch], whole: [Patch], survey: Survey, job: Job) {
  require is_job_for(job, survey),
    are_needed(whole, survey, job.rules),
    pieces.are_whole(whole, job)
  require pieces.are_pieces(other, whole, job), pieces.are_pieces(list, whole, job)
  require pieces.gives_up_earlier(other, list, whole, job)

  claim gives_up_earlier(other, list, survey, job.rules)

  stakes_agree(whole, survey, job)
  prove every side in Side.all, at in 0..survey.left.size {
    if choices.is_filled(other, side, at) or choices.is_filled(list, side, at) {
      job.stake_at(whole, side, at).usefulness == patch_usefulness(survey, job.rules, side, at)
    }
  }

  prove every side in Side.all, at in 0..survey.left.size {
    if has_dangerous_gap(survey, job.rules, side, at) { job.is_dangerous(side, at) }
  } by {
    deep_gap_is_shown(survey, side, job.rules.straightedge_mm, at, job.rules.danger_depth_mm)
  }
}

proof fn listing_takes_turns(made: Plan, whole: [Patch], survey: Survey, job: Job) {
  spec rules = job.rules
  spec load = job.load

  require is_job_for(job, survey), are_needed(whole, survey, rules), pieces.are_whole(whole, job)
  require pieces.is_listing(made.patches, whole, job)
  require if rules.may_split {
    pieces.takes_turns(made.patches, whole, job)
  } else {
    made.patches == whole and whole_patches.takes_turns(whole, load.bags, rules.danger_depth_mm)
  }

  claim made.takes_turns(survey, rules, load)

  prove every other: [Patch] {
    if made.could_choose(other, survey, rules, load) {
      gives_up_earlier(other, made.patches, survey, rules)
    }
  } by {
    if rules.may_split {
      pieces_agree(other, whole, survey, job)
    } else {
      pieces.other_patches_give_up_earlier(other, whole, job)
    }

    prove pieces.are_pieces(other, whole, job)
    giving_up_agrees(other, made.patches, whole, survey, job)
  }
}
