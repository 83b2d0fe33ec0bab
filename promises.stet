// What a plan promises, in the terms that the claims on `plan` use.

part of dips

import ./choices

spec fn Plan.heights(self, side: Side) -> [i32] {
  match side {
    :left => @left
    :right => @right
  }
}

// How far the proposed profile is above the measured one at a station.
spec fn Plan.raise(self, survey: Survey, side: Side, at: Int) -> Int {
  (@heights(side).get(at) else 0) - (survey.heights(side).get(at) else 0)
}

spec fn Plan.is_never_lower(self, survey: Survey) -> Bool {
  @left.size == survey.left.size
    and @right.size == survey.right.size
    and (every at in 0..@left.size { @left[at] >= survey.left[at] })
    and (every at in 0..@right.size { @right[at] >= survey.right[at] })
}

// A marked station isn't raised, and no patch lies across it.
spec fn Plan.leaves_marks_alone(self, survey: Survey) -> Bool {
  every side in Side.all, at in 0..survey.left.size {
    if survey.is_marked(side, at) {
      @raise(survey, side, at) == 0 and every patch in @patches { not patch.covers(side, at) }
    }
  }
}

// The patches cover the stations that need one, and no others. Since no two touch, that settles
// where each begins and ends.
spec fn Plan.covers_what_is_needed(self, survey: Survey, rules: Rules) -> Bool {
  every side in Side.all, at in 0..survey.left.size {
    patches.is_listed(@patches, side, at) == patches.needs_patch(survey, rules, side, at)
  }
}

spec fn Plan.has_no_overlaps(self) -> Bool {
  every i in 0..@patches.size, j in i + 1..@patches.size {
    @patches[i].side != @patches[j].side or @patches[i].last < @patches[j].first
  }
}

// Each patch's depth, volume, bags and usefulness come from the road's gaps, chosen or not.
spec fn Plan.has_right_figures(self, survey: Survey, rules: Rules, load: Load) -> Bool {
  every patch in @patches {
    gaps = survey.widest_gaps(patch.side, rules.straightedge_mm)
    patch.has_right_figures(gaps, survey.spacing_mm * rules.patch_width_mm, load.bag_ml)
  }
}

spec fn Plan.has_enough_bags(self, survey: Survey, rules: Rules, load: Load) -> Bool {
  every patch in @patches {
    if patch.is_chosen { @bags_hold_fill(survey, rules, load, patch) }
  }
}

// What the proposed profile adds under a patch fits in its bags, and wouldn't in one fewer.
spec fn Plan.bags_hold_fill(self, survey: Survey, rules: Rules, load: Load, patch: Patch) -> Bool {
  cubic_mm = @total_raise(survey, patch) * (survey.spacing_mm * rules.patch_width_mm)
  (patch.bags - 1) * load.bag_ml * 1000 < cubic_mm <= patch.bags * load.bag_ml * 1000
}

spec fn Plan.total_raise(self, survey: Survey, patch: Patch) -> Int {
  range_list(patch.first, patch.last + 1).sum(at => @raise(survey, patch.side, at))
}

// A chosen patch rises exactly to the straightedge, and the rest of the road stays as it is.
spec fn Plan.fills_to_straightedge(self, survey: Survey, rules: Rules) -> Bool {
  every side in Side.all, at in 0..survey.left.size {
    if choices.is_filled(@patches, side, at) {
      survey.is_widest_gap(side, rules.straightedge_mm, at, @raise(survey, side, at))
    } else {
      @raise(survey, side, at) == 0
    }
  }
}

// Each patch is on the road, and has a gap of at least the least depth under it.
spec fn Plan.patches_only_dips(self, survey: Survey, rules: Rules) -> Bool {
  every patch in @patches {
    patch.last < survey.left.size and patch.is_over_dip(survey, rules)
  }
}

// Each gap of at least the least depth is under a patch, though that may not be chosen.
spec fn Plan.misses_no_dip(self, survey: Survey, rules: Rules) -> Bool {
  every side in Side.all, at in 0..survey.left.size {
    if survey.has_gap(side, rules.straightedge_mm, at, rules.min_depth_mm) {
      any patch in @patches { patch.covers(side, at) }
    }
  }
}

// Each listed patch is a whole patch or a piece of one, and says which.
spec fn Plan.lists_pieces(self, survey: Survey, rules: Rules) -> Bool {
  every patch in @patches {
    patch.is_piece(survey, rules) and patch.is_split == patch.has_more_beside(survey, rules)
  }
}

// Every station of a dip is under a listed patch, and that patch covers the whole dip.
spec fn Plan.keeps_dips_whole(self, survey: Survey, rules: Rules) -> Bool {
  every side in Side.all, at in 0..survey.left.size {
    if patches.is_in_dip(survey, rules, side, at) {
      patches.is_listed(@patches, side, at)
        and if patches.is_in_dip(survey, rules, side, at + 1) {
          every patch in @patches { patch.covers(side, at) == patch.covers(side, at + 1) }
        }
    }
  }
}

// Of two pieces of a patch that are side by side, at least one is chosen.
spec fn Plan.keeps_leftovers_together(self, survey: Survey, rules: Rules) -> Bool {
  every i in 1..@patches.size {
    (before, after) = (@patches[i - 1], @patches[i])
    if before.side == after.side
        and patches.is_one_patch(survey, rules, after.side, before.first, after.last) {
      before.is_chosen or after.is_chosen
    }
  }
}

// No other choice of pieces that fits the load and is as safe fills another dangerous dip, or is
// more useful, or as useful with fewer bags, or the same in fewer pieces.
spec fn Plan.has_best_pieces(self, survey: Survey, rules: Rules, load: Load) -> Bool {
  every other: [Patch] {
    if are_pieces(other, survey, rules, load)
        and choices.chosen_bags(other) <= load.bags
        and is_as_safe(other, @patches, survey, rules) {
      is_as_safe(@patches, other, survey, rules) and not choices.is_better(other, @patches)
    }
  }
}

// A dangerous gap is only left if the load can't fill it along with the filled gaps that go before
// it. Dips are filled whole, so each one's turn is that of its first deepest gap.
spec fn Plan.takes_turns(self, survey: Survey, rules: Rules, load: Load) -> Bool {
  every other: [Patch] {
    if @could_choose(other, survey, rules, load) {
      gives_up_earlier(other, @patches, survey, rules)
    }
  }
}

// Whether for each dangerous gap that only `other` fills, it leaves one of `list`'s that's earlier.
pub spec fn gives_up_earlier(other: [Patch], list: [Patch], survey: Survey, rules: Rules) -> Bool {
  every side in Side.all, at in 0..survey.left.size {
    if has_dangerous_gap(survey, rules, side, at) and choices.fills_instead(other, list, side, at) {
      any lost_side in Side.all, lost in 0..survey.left.size {
        choices.fills_instead(list, other, lost_side, lost)
          and goes_before(survey, rules, lost_side, lost, side, at)
      }
    }
  }
}

// The deeper gap goes first, then the one in the more useful patch, then the left track's, and then
// the lower station.
spec fn goes_before(
  survey: Survey,
  rules: Rules,
  a_side: Side,
  a: Int,
  b_side: Side,
  b: Int,
) -> Bool {
  a_gap = survey.widest_gaps(a_side, rules.straightedge_mm).get(a) else 0
  b_gap = survey.widest_gaps(b_side, rules.straightedge_mm).get(b) else 0
  if a_gap != b_gap { return a_gap > b_gap }

  a_usefulness = patch_usefulness(survey, rules, a_side, a)
  b_usefulness = patch_usefulness(survey, rules, b_side, b)
  if a_usefulness != b_usefulness { return a_usefulness > b_usefulness }
  if a_side != b_side { a_side is :left } else { a < b }
}

// The usefulness of the whole patch that a station lies in, before it's split.
spec fn patch_usefulness(survey: Survey, rules: Rules, side: Side, at: Int) -> Int {
  opaque

  gaps = survey.widest_gaps(side, rules.straightedge_mm)
  range_list(0, gaps.size).sum(i => {
    if patches.is_one_patch(survey, rules, side, min(i, at), max(i, at)) {
      gaps[i] * gaps[i]
    } else {
      0
    }
  })
}

// Whether `other` is a choice that the rules and the load allow.
pub spec fn Plan.could_choose(
  self,
  other: [Patch],
  survey: Survey,
  rules: Rules,
  load: Load,
) -> Bool {
  choices.chosen_bags(other) <= load.bags
    and if rules.may_split {
      are_pieces(other, survey, rules, load)
    } else {
      choices.are_same_patches(@patches, other)
    }
}

// Whether a station's gap is at least the danger depth, if there is one.
pub spec fn has_dangerous_gap(survey: Survey, rules: Rules, side: Side, at: Int) -> Bool {
  rules.danger_depth_mm != 0
    and survey.has_gap(side, rules.straightedge_mm, at, rules.danger_depth_mm)
}

// Whether `a` fills every dangerous gap that `b` does.
pub spec fn is_as_safe(a: [Patch], b: [Patch], survey: Survey, rules: Rules) -> Bool {
  every side in Side.all, at in 0..survey.left.size {
    if has_dangerous_gap(survey, rules, side, at) and choices.is_filled(b, side, at) {
      choices.is_filled(a, side, at)
    }
  }
}

// Whether these are pieces of the road's patches, in order and with the right figures.
pub spec fn are_pieces(list: [Patch], survey: Survey, rules: Rules, load: Load) -> Bool {
  patches.are_in_order(list) and every piece in list {
    gaps = survey.widest_gaps(piece.side, rules.straightedge_mm)
    piece.is_piece(survey, rules)
      and piece.has_right_figures(gaps, survey.spacing_mm * rules.patch_width_mm, load.bag_ml)
  }
}
