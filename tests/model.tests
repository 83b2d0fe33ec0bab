// Compares whole plans with the slow model, on random requests. Each test is of one rule.

import ../dips { Plan }
import ../patches { Patch, Rules }
import ../survey { Side }
import ./helpers { gaps_of }
import ./requests { any_request, request_to_split, request_with_danger_depth }
import ./slow_model { Model, filled_by, fills_all, score_of }

// Returns the chosen pieces as the model gives them, with no flags set.
fn chosen_in(made: Plan) -> List<Patch> {
  chosen = made.patches.filter(patch => patch.is_chosen)
  chosen.map(patch => Patch { ..patch, is_chosen: false, is_split: false })
}

test "the gaps are the model's" (seed: u64) {
  request = any_request(seed)
  model = Model(request)
  for side in Side.all {
    gaps = gaps_of(request.road(), side, request.rules.straightedge_mm)
    expect gaps.map(gap => Int(gap)) == model.gaps[Int(side)]
  }
}

test "each patch is listed whole, or as its chosen pieces and what's left" (seed: u64) {
  request = any_request(seed)
  (made, model) = (request.plan(), Model(request))
  expect made.patches == model.listing(chosen_in(made))
  if not request.rules.may_split {
    expect made.patches.map(patch => Patch { ..patch, is_chosen: false }) == model.whole_patches()
  }
}

test "the profile rises by the gaps under the chosen pieces" (seed: u64) {
  request = any_request(seed)
  made = request.plan()
  expect [made.left, made.right] == Model(request).profile(chosen_in(made))
}

test "the chosen pieces fit the load, and their bags are counted" (seed: u64) {
  request = any_request(seed)
  made = request.plan()
  expect Model(request).sets_that_fit().has(chosen_in(made))
  expect made.bags_used == chosen_in(made).sum(piece => Int(piece.bags))
  expect made.bags_used <= request.load.bags
}

test "no set that's as safe is better" (seed: u64) {
  request = any_request(seed)
  (chosen, model) = (chosen_in(request.plan()), Model(request))
  filled = filled_by(chosen, model.dangerous_dips())
  as_safe = model.sets_that_fit().filter(set => fills_all(set, filled))
  best = as_safe.map(score_of).max() else panic("the chosen set is one")
  score = score_of(chosen)

  // With splits off, the number of patches settles no tie.
  expect (score.0, score.1) == (best.0, best.1)
  expect score.2 == best.2 or not request.rules.may_split
}

test "of two like patches, the later is only chosen alone if it's dangerous" (seed: u64) {
  request = any_request(seed)
  (made, dangers) = (request.plan(), Model(request).dangerous_dips())
  for at, later in made.patches {
    if not later.is_chosen or not filled_by([later], dangers).is_empty() { continue }
    alike = made.patches[..at].filter(patch => score_of([patch]) == score_of([later]))
    expect alike.all(patch => patch.is_chosen)
  }
}

// Splits.

test "with no danger depth, allowing splits makes no plan worse" (seed: u64) {
  request = request_to_split(seed)
  unsplit = request.plan_under(Rules { ..request.rules, may_split: false })
  expect score_of(chosen_in(request.plan())) >= score_of(chosen_in(unsplit))
}

test "if every patch fits, allowing splits changes nothing" (seed: u64) {
  request = request_to_split(seed)
  if Model(request).whole_patches().sum(patch => Int(patch.bags)) <= request.load.bags {
    expect request.plan() == request.plan_under(Rules { ..request.rules, may_split: false })
  }
}

test "a plan in which nothing is split is as safe and as useful as with splits off" (seed: u64) {
  request = request_with_danger_depth(seed)
  made = request.plan()
  if not made.patches.any(patch => patch.is_split) {
    unsplit = request.plan_under(Rules { ..request.rules, may_split: false })
    (chosen, plain) = (chosen_in(made), chosen_in(unsplit))
    expect score_of(chosen).0 == score_of(plain).0 and made.bags_used == unsplit.bags_used

    dangers = Model(request).dangerous_dips()
    expect filled_by(chosen, dangers) == filled_by(plain, dangers)
  }
}

// Dangerous dips.

test "every dangerous dip is filled, if the load can fill them all" (seed: u64) {
  request = request_with_danger_depth(seed)
  model = Model(request)
  dangers = model.dangerous_dips()
  if model.sets_that_fit().any(set => fills_all(set, dangers)) {
    expect filled_by(chosen_in(request.plan()), dangers) == dangers
  }
}

test "the dangerous dips that are filled are those that are taken in their turns" (seed: u64) {
  request = request_with_danger_depth(seed)
  model = Model(request)
  expect filled_by(chosen_in(request.plan()), model.dangerous_dips()) == model.taken_in_turn()
}

test "a dangerous dip is only left for dips that are at least as deep" (seed: u64) {
  request = request_with_danger_depth(seed)
  model = Model(request)
  (dangers, sets) = (model.dangerous_dips(), model.sets_that_fit())
  filled = filled_by(chosen_in(request.plan()), dangers)
  for danger in dangers {
    needed = filled.filter(other => other.depth_mm >= danger.depth_mm) + [danger]
    expect filled.has(danger) or not sets.any(set => fills_all(set, needed))
  }
}

test "a danger depth that no dip reaches changes nothing" (seed: u64) {
  request = request_with_danger_depth(seed)
  if Model(request).dangerous_dips().is_empty() {
    expect request.plan() == request.plan_under(Rules { ..request.rules, danger_depth_mm: 0 })
  }
}
