// When a call is refused, in the terms that the claims on `plan` and `write_gaps` use.

part of dips

pub spec fn is_sound_request(survey: Survey, rules: Rules, load: Load) -> Bool {
  survey.is_valid()
    and rules.is_valid()
    and load.is_valid()
    and rules.straightedge_mm >= 2 * survey.spacing_mm
}

// Whether a problem is truly something that's wrong with a request for a plan.
spec fn is_problem_with_plan(problem: Problem, survey: Survey, rules: Rules, load: Load) -> Bool {
  match problem {
    :uneven_tracks | :bad_spacing | :bad_mark(_) | :straightedge_too_short =>
      is_problem_with_survey(problem, survey, rules.straightedge_mm)
    :bad_depths => rules.tolerance_mm < 0 or rules.tolerance_mm >= rules.min_depth_mm
    :bad_merge_distance => rules.merge_within_mm < 0
    :bad_patch_width => rules.patch_width_mm <= 0
    :bad_danger_depth => rules.danger_depth_mm != 0 and rules.danger_depth_mm < rules.min_depth_mm
    :bad_load => load.bags < 0 or load.bag_ml <= 0
    :too_large => is_sound_request(survey, rules, load) and is_too_large(survey, rules)
    :wrong_buffer_size => false
  }
}

// Whether a problem is truly a reason that the survey can't be measured with this straightedge.
spec fn is_problem_with_survey(problem: Problem, survey: Survey, straightedge_mm: Int) -> Bool {
  match problem {
    :uneven_tracks => survey.left.size != survey.right.size
    :bad_spacing => survey.spacing_mm <= 0
    :bad_mark(index) => survey.marks.get(index) is some(mark)
      and (mark.first < 0 or mark.first > mark.last or mark.last >= survey.left.size)
    :straightedge_too_short => straightedge_mm < 2 * survey.spacing_mm
    else => false
  }
}

// Whether the whole road's usefulness, or one whole track's volume in cubic millimeters, is more
// than an Int holds.
spec fn is_too_large(survey: Survey, rules: Rules) -> Bool {
  left = survey.widest_gaps(:left, rules.straightedge_mm)
  right = survey.widest_gaps(:right, rules.straightedge_mm)
  station_mm2 = survey.spacing_mm * rules.patch_width_mm
  patches.sum_of_squares(left) + patches.sum_of_squares(right) > Int.max_value()
    or left.sum() * station_mm2 > Int.max_value()
    or right.sum() * station_mm2 > Int.max_value()
}
