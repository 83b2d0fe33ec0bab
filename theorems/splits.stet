// What allowing splits doesn't change.

part of proved

// Whether two sets of rules are the same, except that the second lets patches be split.
pub spec fn has_splits_allowed(before: Rules, after: Rules) -> Bool {
  not before.may_split and after == Rules { ..before, may_split: true }
}

pub proof fn splits_make_no_plan_less_useful(
  survey: Survey,
  before: Rules,
  after: Rules,
  load: Load,
) {
  require has_splits_allowed(before, after)

  claim if dips.plan(survey, before, load) returns whole
      and dips.plan(survey, after, load) returns split {
    // It may give up usefulness to fill a dangerous dip that whole patches had to leave.
    if dips.is_as_safe(whole.patches, split.patches, survey, after) {
      choices.chosen_usefulness(split.patches) >= choices.chosen_usefulness(whole.patches)
    }
  }

  if dips.plan(survey, before, load) returns whole
      and dips.plan(survey, after, load) returns split {
    splits_change_no_piece(whole.patches, survey, before, after, load)
    prove if dips.is_as_safe(whole.patches, split.patches, survey, after) {
      not choices.is_better(whole.patches, split.patches)
    }
  }
}

pub proof fn splits_change_nothing_if_all_fits(
  survey: Survey,
  before: Rules,
  after: Rules,
  load: Load,
) {
  require has_splits_allowed(before, after)

  claim if dips.plan(survey, before, load) returns whole
      and dips.plan(survey, after, load) returns split {
    if whole.patches.sum(patch => patch.bags) <= load.bags { split == whole }
  }

  if dips.plan(survey, before, load) returns whole {
    pieces_are_useful(whole.patches, survey, before, load)
    all_that_fit_are_chosen(whole.patches, load.bags, before.danger_depth_mm)
  }
}

pub proof fn splits_change_no_refusal(survey: Survey, before: Rules, after: Rules, load: Load) {
  require has_splits_allowed(before, after)

  claim if dips.plan(survey, before, load) returns _ { dips.plan(survey, after, load) never fails }
  claim if dips.plan(survey, after, load) returns _ { dips.plan(survey, before, load) never fails }
}
