// Finds the dips in a road that are worth patching. These are the functions that C calls.
// DESIGN.md says which file does what.

must not panic

part promises, refusals, rules_in_force, proofs/dips, proofs/plan_turns

import ./choices
import ./patches { Load, Patch, Rules }
import ./pieces { Job }
import ./problem { Problem }
import ./profile
import ./survey { Side, Survey }
import ./whole_patches

// Writes the widest gap that the straightedge shows over each station of one track, in millimeters
// and rounded down. A marked station gets 0.
export fn write_gaps(survey: Survey, side: Side, straightedge_mm: i32, edit gaps_mm: [u32])
    fails Problem {
  claim terminates
  claim succeeds
    == (survey.is_valid()
      and straightedge_mm >= 2 * survey.spacing_mm
      and gaps_mm.size == survey.left.size)
  claim if fails problem {
    is_problem_with_survey(problem, survey, straightedge_mm)
      or (problem is :wrong_buffer_size and gaps_mm.size != survey.left.size)
  }

  claim if fails { gaps_mm == old gaps_mm }
  claim if succeeds { gaps_mm == survey.widest_gaps(side, straightedge_mm) }
  claim if succeeds {
    every at in 0..gaps_mm.size { survey.is_widest_gap(side, straightedge_mm, at, gaps_mm[at]) }
  }

  claim if succeeds {
    every at in 0..gaps_mm.size {
      if survey.is_marked(side, at) { gaps_mm[at] == 0 }
    }
  }

  survey.validate()
  if gaps_mm.size != survey.left.size { fail :wrong_buffer_size }
  gaps_mm.copy_from(survey.gaps(side, straightedge_mm))
}

// What to patch this year.
pub data Plan {
  // Every patch that the road needs, chosen or not. The left track's come first, and each track's
  // are in order along the road. A patch that's split is replaced by its pieces.
  patches: List<Patch>,
  bags_used: i32,
  // The proposed profile, which is each track's heights once the chosen patches are filled.
  left: List<i32>,
  right: List<i32>,
}

// Finds the patches that the road needs, and chooses the most useful set of them that the load can
// fill, or of their pieces if they may be split. Dangerous dips come first, deepest first, and one
// is only left if the load can't fill it along with those before it. Free the result with
// dips_drop_Plan.
export fn plan(survey: Survey, rules: Rules, load: Load) -> Plan fails Problem {
  claim terminates

  // A sound request is only refused if its numbers are too large to count, and any other always is.
  claim if is_sound_request(survey, rules, load) {
    succeeds or fails Problem.too_large
  } else {
    fails
  }

  claim if fails problem { is_problem_with_plan(problem, survey, rules, load) }

  claim if succeeds { result.is_never_lower(survey) }
  claim if succeeds { result.leaves_marks_alone(survey) }
  claim if succeeds { result.has_no_overlaps() }
  claim if succeeds {
    result.bags_used == choices.chosen_bags(result.patches) and result.bags_used <= load.bags
  }

  claim if succeeds { patches.are_in_order(result.patches) }
  claim if succeeds and not rules.may_split { result.covers_what_is_needed(survey, rules) }

  claim if succeeds and not rules.may_split {
    every patch in result.patches { not patch.is_split }
  }

  claim if succeeds { result.lists_pieces(survey, rules) }
  claim if succeeds { result.keeps_dips_whole(survey, rules) }
  claim if succeeds { result.keeps_leftovers_together(survey, rules) }
  claim if succeeds { result.has_right_figures(survey, rules, load) }
  claim if succeeds { result.has_enough_bags(survey, rules, load) }
  claim if succeeds { result.fills_to_straightedge(survey, rules) }
  claim if succeeds { result.patches_only_dips(survey, rules) }
  claim if succeeds { result.misses_no_dip(survey, rules) }
  claim if succeeds {
    choices.is_best(result.patches, load.bags, rules.danger_depth_mm)
  }

  claim if succeeds {
    choices.breaks_ties_right(result.patches, rules.danger_depth_mm)
  }

  claim if succeeds and rules.may_split { result.has_best_pieces(survey, rules, load) }
  claim if succeeds { result.takes_turns(survey, rules, load) }

  survey.validate()
  rules.validate()
  load.validate()

  // Measure the gaps.
  left_gaps = survey.gaps(:left, rules.straightedge_mm)
  right_gaps = survey.gaps(:right, rules.straightedge_mm)
  in_force = rules_in_force(rules, left_gaps, right_gaps)
  station_mm2 = Int(survey.spacing_mm) * rules.patch_width_mm
  job = Job { left_gaps, right_gaps, station_mm2, rules: in_force, load }

  // Find the patches.
  var found = patches.find(survey, :left, left_gaps, in_force, load)
  found.append(patches.find(survey, :right, right_gaps, in_force, load))

  // Choose. Whole patches go first even if they may be split, so that the same requests are
  // refused.
  var bags_used = whole_patches.choose(edit found, load.bags, in_force.danger_depth_mm)
  spec whole = found
  proof needed_patches_are_whole(whole, survey, job)
  if rules.may_split and found.any(patch => not patch.is_chosen) {
    found = pieces.choose(found, job)
    bags_used = choices.bags_used(found)
  }

  // Fill what's chosen.
  left = profile.proposed_heights(found, :left, survey.left, left_gaps)
  right = profile.proposed_heights(found, :right, survey.right, right_gaps)
  made = Plan { patches: found, bags_used, left, right }

  proof steps_keep_promises(made, whole, survey, job)
  proof promises_hold_under_own_rules(made, survey, rules, in_force, load)
  made
}
