// Why the theorems in theorems/splits.stet hold.

part of proved

proof fn splits_change_no_piece(
  list: [Patch],
  survey: Survey,
  before: Rules,
  after: Rules,
  load: Load,
) {
  require has_splits_allowed(before, after), dips.are_pieces(list, survey, before, load)

  claim dips.are_pieces(list, survey, after, load)

  prove every side in Side.all, at: Int {
    patches.needs_patch(survey, before, side, at) == patches.needs_patch(survey, after, side, at)
  }
}

proof fn pieces_are_useful(list: [Patch], survey: Survey, rules: Rules, load: Load) {
  require rules.is_valid(), dips.are_pieces(list, survey, rules, load)

  claim every piece in list { piece.usefulness > 0 } by {
    under = survey.widest_gaps(piece.side, rules.straightedge_mm)[piece.first..piece.last + 1]
    prove under[0] > 0
  }
}

proof fn all_that_fit_are_chosen(list: [Patch], bags: Int, danger_mm: i32) {
  require choices.is_best(list, bags, danger_mm), every patch in list { patch.usefulness > 0 }
  require list.size <= 1 << 48

  claim if list.sum(patch => patch.bags) <= bags {
    every patch in list { patch.is_chosen }
  }

  all = list.map(patch => Patch { ..patch, is_chosen: true })
  prove choices.are_same_patches(list, all)
  prove choices.chosen_bags(all) == list.sum(patch => patch.bags)
  prove choices.chosen_usefulness(all) == list.sum(patch => patch.usefulness)
}
