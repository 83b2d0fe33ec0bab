// Why the proposed profile takes as much as its patches were estimated to.

part of dips

proof fn bags_are_enough(
  made: Plan,
  survey: Survey,
  rules: Rules,
  load: Load,
  side: Side,
  gaps: [u32],
) {
  require every patch in made.patches {
    if patch.side == side {
      patch.has_right_bags(gaps, survey.spacing_mm * rules.patch_width_mm, load.bag_ml)
    }
  }

  require every at in 0..gaps.size {
    if selection.is_filled(made.patches, side, at) { made.raise(survey, side, at) == gaps[at] }
  }

  claim every patch in made.patches {
    if patch.side == side and patch.is_chosen { made.bags_hold_fill(survey, rules, load, patch) }
  } by {
    raise_is_sum_of_gaps(made, survey, patch, gaps)
  }
}

proof fn raise_is_sum_of_gaps(made: Plan, survey: Survey, patch: Patch, gaps: [u32]) {
  require patch.first <= patch.last < gaps.size
  require every at in patch.first..=patch.last { made.raise(survey, patch.side, at) == gaps[at] }
  claim made.total_raise(survey, patch) == gaps[patch.first..patch.last + 1].sum()
}
