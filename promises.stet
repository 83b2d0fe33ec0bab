// What a plan promises, in the terms that the claims on `plan` use.

part of dips

spec fn Plan.heights(self, side: Side) -> [i32] {
  match side {
    :left => @left
    :right => @right
  }
}

// How far the proposed profile is above the measured one at a station.
spec fn Plan.raise(self, survey: Survey, side: Side, at: Int) -> Int {
  (@heights(side).get(at) else 0) - (survey.heights(side).get(at) else 0)
}

spec fn Plan.is_never_lower(self, survey: Survey) -> Bool {
  @left.size == survey.left.size
    and @right.size == survey.right.size
    and (every at in 0..@left.size { @left[at] >= survey.left[at] })
    and (every at in 0..@right.size { @right[at] >= survey.right[at] })
}

// A marked station isn't raised, and no patch lies across it.
spec fn Plan.leaves_marks_alone(self, survey: Survey) -> Bool {
  every side in Side.all, at in 0..survey.left.size {
    if survey.is_marked(side, at) {
      @raise(survey, side, at) == 0 and every patch in @patches { not patch.covers(side, at) }
    }
  }
}

// The left track's patches come first. Each track's are in order, and no two of them touch.
spec fn Plan.is_in_order(self) -> Bool {
  every i in 0..@patches.size, j in i + 1..@patches.size {
    if @patches[i].side == @patches[j].side {
      @patches[i].last + 1 < @patches[j].first
    } else {
      @patches[i].side is :left
    }
  }
}

// The patches cover the stations that need one, and no others. Since no two touch, that settles
// where each begins and ends.
spec fn Plan.covers_what_is_needed(self, survey: Survey, rules: Rules) -> Bool {
  every side in Side.all, at in 0..survey.left.size {
    patches.is_listed(@patches, side, at) == patches.needs_patch(survey, rules, side, at)
  }
}

spec fn Plan.has_no_overlaps(self) -> Bool {
  every i in 0..@patches.size, j in i + 1..@patches.size {
    @patches[i].side != @patches[j].side or @patches[i].last < @patches[j].first
  }
}

// Each patch's depth, volume, bags and usefulness come from the road's gaps, chosen or not.
spec fn Plan.has_right_figures(self, survey: Survey, rules: Rules, load: Load) -> Bool {
  every patch in @patches {
    gaps = survey.widest_gaps(patch.side, rules.straightedge_mm)
    patch.has_right_figures(gaps, survey.spacing_mm * rules.patch_width_mm, load.bag_ml)
  }
}

spec fn Plan.has_enough_bags(self, survey: Survey, rules: Rules, load: Load) -> Bool {
  every patch in @patches {
    if patch.is_chosen { @bags_hold_fill(survey, rules, load, patch) }
  }
}

// What the proposed profile adds under a patch fits in its bags, and wouldn't in one fewer.
spec fn Plan.bags_hold_fill(self, survey: Survey, rules: Rules, load: Load, patch: Patch) -> Bool {
  cubic_mm = @total_raise(survey, patch) * (survey.spacing_mm * rules.patch_width_mm)
  (patch.bags - 1) * load.bag_ml * 1000 < cubic_mm <= patch.bags * load.bag_ml * 1000
}

spec fn Plan.total_raise(self, survey: Survey, patch: Patch) -> Int {
  range_list(patch.first, patch.last + 1).sum(at => @raise(survey, patch.side, at))
}

// A chosen patch rises exactly to the straightedge, and the rest of the road stays as it is.
spec fn Plan.fills_to_straightedge(self, survey: Survey, rules: Rules) -> Bool {
  every side in Side.all, at in 0..survey.left.size {
    if selection.is_filled(@patches, side, at) {
      survey.is_widest_gap(side, rules.straightedge_mm, at, @raise(survey, side, at))
    } else {
      @raise(survey, side, at) == 0
    }
  }
}

// Each patch is on the road, and has a gap of at least the least depth under it.
spec fn Plan.patches_only_dips(self, survey: Survey, rules: Rules) -> Bool {
  every patch in @patches {
    patch.last < survey.left.size and patch.is_over_dip(survey, rules)
  }
}

// Each gap of at least the least depth is under a patch, though that may not be chosen.
spec fn Plan.misses_no_dip(self, survey: Survey, rules: Rules) -> Bool {
  every side in Side.all, at in 0..survey.left.size {
    if survey.has_gap(side, rules.straightedge_mm, at, rules.min_depth_mm) {
      any patch in @patches { patch.covers(side, at) }
    }
  }
}
