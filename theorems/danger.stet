// Which dangerous dips are filled, and what a danger depth doesn't change.

part of proved

// Whether a station is in a dip of which one gap is at least the danger depth.
pub spec fn is_in_dangerous_dip(survey: Survey, rules: Rules, side: Side, at: Int) -> Bool {
  gaps = survey.widest_gaps(side, rules.straightedge_mm)
  rules.danger_depth_mm != 0
    and spans.is_in_dip(gaps, rules.tolerance_mm, rules.danger_depth_mm, at)
}

// Whether every dangerous dip is under a chosen patch, out to its shallow edges.
pub spec fn fills_dangerous_dips(list: [Patch], survey: Survey, rules: Rules) -> Bool {
  every side in Side.all, at in 0..survey.left.size {
    if is_in_dangerous_dip(survey, rules, side, at) { choices.is_filled(list, side, at) }
  }
}

// The bags that it takes to fill the patches that are as deep as the danger depth.
pub spec fn dangerous_bags(list: [Patch], rules: Rules) -> Int {
  list.sum(patch => if rules.danger_depth_mm != 0 and patch.depth_mm >= rules.danger_depth_mm {
    patch.bags
  } else {
    0
  })
}

// A dangerous dip is only left if the listed patches that have one take more than the load.
pub proof fn dangerous_patches_are_filled(survey: Survey, rules: Rules, load: Load) {
  claim if dips.plan(survey, rules, load) returns made {
    if dangerous_bags(made.patches, rules) <= load.bags {
      fills_dangerous_dips(made.patches, survey, rules)
    }
  }

  if dips.plan(survey, rules, load) returns made
      and dangerous_bags(made.patches, rules) <= load.bags {
    dangerous_patches_are_chosen(made.patches, rules, load.bags)
    dangerous_gaps_are_filled(made.patches, survey, rules, load)
    filled_gaps_fill_dips(made.patches, survey, rules, load)
  }
}

// With splits on, if any pieces that fit the load fill every dangerous dip, then the plan does too,
// and they're no better than it is.
pub proof fn dangerous_dips_are_filled_if_any_pieces_can(
  survey: Survey,
  rules: Rules,
  load: Load,
  other: [Patch],
) {
  require rules.may_split, dips.are_pieces(other, survey, rules, load)
  require choices.chosen_bags(other) <= load.bags, fills_dangerous_dips(other, survey, rules)

  claim if dips.plan(survey, rules, load) returns made {
    fills_dangerous_dips(made.patches, survey, rules) and not choices.is_better(other, made.patches)
  }

  if dips.plan(survey, rules, load) returns made {
    filled_dips_fill_gaps(other, survey, rules)
    prove dips.is_as_safe(other, made.patches, survey, rules)
    filled_gaps_fill_dips(made.patches, survey, rules, load)
  }
}

// Whether for each dangerous gap that only `other` fills, it leaves one of `list`'s that's as deep.
pub spec fn gives_up_as_deep(other: [Patch], list: [Patch], survey: Survey, rules: Rules) -> Bool {
  every side in Side.all, at in 0..survey.left.size {
    if dips.has_dangerous_gap(survey, rules, side, at)
        and choices.fills_instead(other, list, side, at) {
      any lost_side in Side.all, lost in 0..survey.left.size {
        choices.fills_instead(list, other, lost_side, lost)
          and survey.widest_gaps(lost_side, rules.straightedge_mm)[lost]
            >= survey.widest_gaps(side, rules.straightedge_mm)[at]
      }
    }
  }
}

// A dangerous gap is only left if the load can't fill it along with the filled gaps that are at
// least as deep. That follows from `Plan.takes_turns`, since no earlier turn is shallower.
pub proof fn deepest_dips_are_filled_first(
  survey: Survey,
  rules: Rules,
  load: Load,
  other: [Patch],
) {
  claim if dips.plan(survey, rules, load) returns made {
    if made.could_choose(other, survey, rules, load) {
      gives_up_as_deep(other, made.patches, survey, rules)
    }
  }

  if dips.plan(survey, rules, load) returns made and made.could_choose(other, survey, rules, load) {
    earlier_is_as_deep(other, made.patches, survey, rules)
  }
}

// Whether two sets of rules are the same, except that the second may have a danger depth.
pub spec fn has_danger_depth_set(before: Rules, after: Rules) -> Bool {
  after.is_valid() and before == Rules { ..after, danger_depth_mm: 0 }
}

pub proof fn danger_depth_changes_nothing_on_a_safe_road(
  survey: Survey,
  before: Rules,
  after: Rules,
  load: Load,
) {
  require has_danger_depth_set(before, after)
  require every side in Side.all, at in 0..survey.left.size {
    not dips.has_dangerous_gap(survey, after, side, at)
  }

  claim if dips.plan(survey, before, load) returns first
      and dips.plan(survey, after, load) returns second {
    first == second
  }

  claim if dips.plan(survey, before, load) returns _ { dips.plan(survey, after, load) never fails }
  claim if dips.plan(survey, after, load) returns _ { dips.plan(survey, before, load) never fails }

  if after.danger_depth_mm != 0 {
    prove every side in Side.all, at in 0..survey.left.size {
      survey.widest_gaps(side, after.straightedge_mm)[at] < after.danger_depth_mm
    } by {
      dips.deep_gap_is_shown(survey, side, after.straightedge_mm, at, after.danger_depth_mm)
    }
  }
}
