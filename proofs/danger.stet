// Why the theorems in theorems/danger.stet hold.

part of proved

spec fn fills_dangerous_gaps(list: [Patch], survey: Survey, rules: Rules) -> Bool {
  every side in Side.all, at in 0..survey.left.size {
    if dips.has_dangerous_gap(survey, rules, side, at) { choices.is_filled(list, side, at) }
  }
}

proof fn dangerous_patches_are_chosen(list: [Patch], rules: Rules, bags: Int) {
  spec danger_mm = rules.danger_depth_mm

  require choices.is_best(list, bags, danger_mm), dangerous_bags(list, rules) <= bags
  require list.size <= 1 << 48

  claim every patch in list { patch.is_chosen or not patch.is_dangerous(danger_mm) }

  safe = list.map(patch => Patch { ..patch, is_chosen: patch.is_dangerous(danger_mm) })
  prove choices.are_same_patches(list, safe) and choices.is_as_safe(safe, list, danger_mm)
  prove choices.chosen_bags(safe) == dangerous_bags(list, rules)
}

proof fn dangerous_gaps_are_filled(list: [Patch], survey: Survey, rules: Rules, load: Load) {
  require rules.is_valid(), dips.are_pieces(list, survey, rules, load)
  require every patch in list {
    patch.is_chosen or not patch.is_dangerous(rules.danger_depth_mm)
  }

  require every side in Side.all, at in 0..survey.left.size {
    if survey.has_gap(side, rules.straightedge_mm, at, rules.min_depth_mm) {
      patches.is_listed(list, side, at)
    }
  }

  claim fills_dangerous_gaps(list, survey, rules)

  prove every side in Side.all, at in 0..survey.left.size {
    if dips.has_dangerous_gap(survey, rules, side, at) { choices.is_filled(list, side, at) }
  } by {
    dips.deep_gap_is_shown(survey, side, rules.straightedge_mm, at, rules.danger_depth_mm)
  }
}

proof fn filled_dips_fill_gaps(list: [Patch], survey: Survey, rules: Rules) {
  require rules.is_valid(), fills_dangerous_dips(list, survey, rules)

  claim every side in Side.all, at in 0..survey.left.size {
    if dips.has_dangerous_gap(survey, rules, side, at) { choices.is_filled(list, side, at) }
  } by {
    dips.deep_gap_is_shown(survey, side, rules.straightedge_mm, at, rules.danger_depth_mm)
  }
}

// A piece never ends inside a dip, so the one that's over a dangerous gap has all of its dip.
proof fn filled_gaps_fill_dips(list: [Patch], survey: Survey, rules: Rules, load: Load) {
  require rules.is_valid(),
    dips.are_pieces(list, survey, rules, load),
    fills_dangerous_gaps(list, survey, rules)

  claim fills_dangerous_dips(list, survey, rules)

  prove every side in Side.all, at in 0..survey.left.size, deep in 0..survey.left.size {
    gaps = survey.widest_gaps(side, rules.straightedge_mm)
    if rules.danger_depth_mm != 0
        and gaps[deep] >= rules.danger_depth_mm
        and every i in min(at, deep)..=max(at, deep) { gaps[i] > rules.tolerance_mm } {
      choices.is_filled(list, side, at)
    }
  } by {
    dips.deep_gap_is_shown(survey, side, rules.straightedge_mm, deep, rules.danger_depth_mm)
    prove every i in min(at, deep)..=max(at, deep) { patches.is_in_dip(survey, rules, side, i) }
  }
}

proof fn earlier_is_as_deep(other: [Patch], list: [Patch], survey: Survey, rules: Rules) {
  require dips.gives_up_earlier(other, list, survey, rules)

  claim gives_up_as_deep(other, list, survey, rules)
}
