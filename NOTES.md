# Notes

## Open questions
SPEC.md leaves these open. Each says what the library does until the owner decides otherwise.

- **What makes a patch useful?** The sum of the squares of its gaps, so a deep hole counts for more than a shallow sag that takes as much material.
- **May patches share a bag?** No. Each patch is rounded up to whole bags, so a crew that carries leftovers along will have some to spare. Loose material can be passed as bags of a liter or a milliliter.
- **May the straightedge bridge a drain?** No, and nor a speed bump. Bridging would fill the slopes that lead water to the drain. The price is that a hole whose rim is inside a mark reads shallower than it is, or isn't found. An 80 mm hole at the one station before a speed bump gets no patch. The alternative is to let the straightedge pass over a mark, without resting on it or filling it.
- **Should a station that couldn't be measured be a kind of its own?** It isn't, so it has to be marked, and then it's treated as a drain. A 60 mm hole three stations long gets no patch if its middle is marked, say because it held water. The alternative is a mark that's bridged and filled.
- **May a patch be partly filled?** No. One that needs more than the whole load is listed, and never chosen. That goes for a merged one too, so a row of close holes that needs 40 bags gets none of a load of 39. Planning again with a smaller `merge_within_mm` uses them. The alternative is to split such a patch back into its dips.
- **Is a dip across both wheel tracks one patch?** No, it's one in each track, and one may be chosen without the other.
- **Should the straightedge rest on a bump that nobody marked?** It does, as a real one would. One 30 mm stone on a flat road makes a patch 5 m long under a 3 m straightedge, and that competes for the bags. The alternative is to ignore or report a lone high station.
- **Should a request that's very slow to plan be refused?** None is, since SPEC.md gives no sizes. README.md says what the time and memory depend on.

## Rules that must always hold
1. A road of constant slope has no dips.
2. A marked drain or speed bump is never filled.
3. The chosen patches never overlap.
4. The chosen patches never need more whole bags than we have.
5. The proposed profile is never lower than the measured one.
6. No other set of patches that fits the load is more useful than the chosen one.
7. A patch never stands above the straightedge, and the road outside the chosen patches is left alone.

## Other rules
- Of sets that are equally useful, the one with the fewest bags is chosen. Of patches with the same bags and usefulness, the earlier in the plan's list is.
- Both tracks have the same stations, and every station has a height. Mark one that couldn't be measured, and its height is ignored. Inside a hole, give it an estimate instead, since a mark can hide the hole.
- A mark that's backward or partly off the road is refused, and not trimmed, since the real drain may be elsewhere.
- A straightedge that's shorter than two spacings is refused, since it could never show a gap.
- A request with several things wrong is refused for just one of them.
- A stretch between marks that's shorter than the straightedge is still measured.
- The caller keeps `patch_width_mm` below the distance between the tracks, which the library doesn't know.
