# Notes

## Open questions
SPEC.md leaves these open. Each says what the library does until the owner decides otherwise.

- **What makes a patch useful?** The sum of the squares of its gaps, so a deep hole counts for more than a shallow sag that takes as much material.
- **May patches share a bag?** No. Each patch is rounded up to whole bags, so a crew that carries leftovers along will have some to spare.
- **May the straightedge bridge a drain?** No, and nor a speed bump. Bridging would fill the slopes that lead water to the drain. The price is that a hole whose rim is inside a mark reads shallower than it is, or isn't found.
- **May a patch be partly filled?** No. One that needs more than the whole load is listed, and never chosen.
- **Is a dip across both wheel tracks one patch?** No, it's one in each track, and one may be chosen without the other.

## Rules that must always hold
1. A road of constant slope has no dips.
2. A marked drain or speed bump is never filled.
3. The chosen patches never overlap.
4. The chosen patches never need more whole bags than we have.
5. The proposed profile is never lower than the measured one.
6. No other set of patches that fits the load is more useful than the chosen one.
7. A patch never stands above the straightedge, and the road outside the chosen patches is left alone.

## Other rules
- Of sets that are equally useful, the one with the fewest bags is chosen. Of patches with the same bags and usefulness, the earlier in the plan's list is.
- Both tracks have the same stations, and every station has a height. Mark one that couldn't be measured, and its height is ignored.
- A mark that's backward or partly off the road is refused, and not trimmed, since the real drain may be elsewhere.
- A straightedge that's shorter than two spacings is refused, since it could never show a gap.
- A request with several things wrong is refused for just one of them.
- A stretch between marks that's shorter than the straightedge is still measured.
- The caller keeps `patch_width_mm` below the distance between the tracks, which the library doesn't know.
