// Drops a danger depth that no gap reaches, and shows that the plan's promises still hold.
//
// That changes no plan, but it's what lets `danger_depth_changes_nothing_on_a_safe_road` be proved.
// The choosers' claims allow several answers where sets tie, and the prover can't compare two runs
// of their loops. It only knows that the same arguments give the same answer, so on a road with no
// dangerous dip, they have to get the very same rules as if there were no danger depth.

part of dips

fn rules_in_force(rules: Rules, left_gaps: [u32], right_gaps: [u32]) -> Rules {
  is_reached = left_gaps.any(gap => patches.is_dangerous(gap, rules.danger_depth_mm))
    or right_gaps.any(gap => patches.is_dangerous(gap, rules.danger_depth_mm))
  Rules { ..rules, danger_depth_mm: if is_reached { rules.danger_depth_mm } else { 0 } }
}

// These are the promises of `plan` that the prover can't carry over to other rules by itself.
spec fn Plan.keeps_promises_under(self, survey: Survey, rules: Rules, load: Load) -> Bool {
  @lists_pieces(survey, rules)
    and @keeps_leftovers_together(survey, rules)
    and choices.is_best(@patches, load.bags, rules.danger_depth_mm)
    and choices.breaks_ties_right(@patches, rules.danger_depth_mm)
    and @takes_turns(survey, rules, load)
    and if rules.may_split {
      @has_best_pieces(survey, rules, load)
    } else {
      @covers_what_is_needed(survey, rules)
    }
}

proof fn promises_hold_under_own_rules(
  made: Plan,
  survey: Survey,
  rules: Rules,
  in_force: Rules,
  load: Load,
) {
  spec left_gaps = survey.widest_gaps(:left, rules.straightedge_mm)
  spec right_gaps = survey.widest_gaps(:right, rules.straightedge_mm)

  require survey.is_valid(), rules.is_valid()
  require in_force == rules_in_force(rules, left_gaps, right_gaps)
  require made.has_right_figures(survey, in_force, load)
  require made.keeps_promises_under(survey, in_force, load)

  claim made.keeps_promises_under(survey, rules, load)

  if in_force != rules {
    prove every side in Side.all, at: Int {
      patches.needs_patch(survey, rules, side, at)
        == patches.needs_patch(survey, in_force, side, at)
    }

    prove every side in Side.all, at in 0..survey.left.size {
      not has_dangerous_gap(survey, rules, side, at)
    } by {
      deep_gap_is_shown(survey, side, rules.straightedge_mm, at, rules.danger_depth_mm)
    }

    prove every patch in made.patches { not patch.is_dangerous(rules.danger_depth_mm) }
    prove every other: [Patch] {
      are_pieces(other, survey, rules, load) == are_pieces(other, survey, in_force, load)
    }
  }
}
