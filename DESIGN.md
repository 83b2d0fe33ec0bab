# How the code is laid out
README.md says what the library does, and NOTES.md has the rules that must always hold.

## Which file does what
`plan`, in dips.stet, measures the gaps, finds the patches, chooses among them and fills what it chose.

| Step | File | What it does |
|-|-|-|
| The calls | dips.stet | Has `plan` and `write_gaps`, and their claims. |
| | problem.stet | Names each refusal, and gives its message. |
| | rules_in_force.stet | Drops a danger depth that no gap reaches, and says why. |
| Measuring | survey.stet | Checks the survey and its marks, and gives a track's gaps. |
| | straightedge.stet | Rests the straightedge on one track. |
| Finding | spans.stet | Finds the dips in the gaps, and merges those that are near. |
| | patches.stet | Has the rules and the load, and works out each patch's figures. |
| Choosing | choices.stet | Has the terms for any choice from a list of patches or pieces. |
| | turns.stet | Puts dangerous dips in the order of their turns. |
| Whole patches | whole_patches.stet | Takes the dangerous patches in turn, and gives what's left to knapsack.stet. |
| | knapsack.stet | Picks the most valuable items that fit a budget. |
| Pieces | pieces.stet | Turns patches into rows of items, one for each dip, and runs back into pieces. |
| | triage.stet | Takes the dangerous items in turn, and has runs.stet fill those that were taken. |
| | cover.stet | Tells triage.stet whether some items can all be filled. |
| | runs.stet | Picks the most valuable runs of items that fit, and fill the required ones. |
| Filling | profile.stet | Works out the proposed profile. |

The rest is never built into the library:

| Where | What's there |
|-|-|
| promises.stet, refusals.stet | The terms of the claims on `plan` and `write_gaps`. |
| theorems/ | What else README.md calls proved. These files are the parts of proved.stet. |
| proofs/ | Lemmas, which a reader of the claims can skip. Stet saves its long searches in proofs/found/. |
| NAME.tests | The tests of NAME.stet. |
| tests/ | The tests of whole plans, and shared helpers. model.tests compares plans with slow_model.tests. |
| hosts/c/, test/hosts.sh | plan_road, the tests from C, and the script that runs them. |

## The words for safety and turns
Each of these means the same wherever it's used.

| Word | Meaning |
|-|-|
| dangerous | At least as deep as the danger depth. A dip's or a patch's depth alone settles it. |
| taken | Dangerous, and given the load in its turn. |
| required | What runs.stet and cover.stet are told has to be filled. triage.stet requires what's taken. |
| filled | Under a chosen patch, piece or run. |
| `fits` | The chosen runs take no more bags than the budget. |
| `goes_before` | This one has its turn before that one. |
| `is_as_safe(a, b, …)` | `a` fills everything dangerous that `b` does. |
| `gives_up_earlier(other, own, …)` | For each dangerous thing that only `other` fills, it leaves one of `own`'s that goes before. |
| `takes_turns` | Every other choice that fits gives up something earlier. |
| `is_best` | No other choice that fits and is as safe is safer, or better. |

The last four are defined once for each layer, since each layer sees less of the road than the one
above it. Lemmas carry what a layer claims up to the next.

| Layer | What's dangerous there | Where its terms are | Lemmas that carry them up |
|-|-|-|-|
| The road | A station of the survey | promises.stet, where `is_best` is `has_best_pieces` | None, since this is what callers get |
| The gaps | A station of the measured gaps | pieces.stet | proofs/dips.stet, proofs/plan_turns.stet |
| The items, with splits on | A dip, by its position in a list | triage.stet | proofs/pieces.stet, proofs/piece_turns.stet |
| The list, with splits off | A patch, by its position in a list | choices.stet, whole_patches.stet | proofs/piece_turns.stet |

The last two both lead up to the gaps. `plan` also claims `choices.is_best` as it stands, of whatever
it lists. The road's terms restate the danger depth and the order of the turns, and don't call the
code's versions, so that one slip can't change both.
