# Notes

## Open questions
None.

## Rules that must always hold
1. A road of constant slope has no dips, whatever marks it has, passable or not.
2. A marked station is never filled and its height changes nothing, passable or not.
3. The chosen patches never overlap.
4. The chosen patches never need more whole bags than we have.
5. The proposed profile is never lower than the measured one.
6. No other set of patches that fits the load, and fills the dangerous dips that the chosen one does, is more useful. If patches may be split, no other such set of pieces is. So allowing splits never makes a plan less useful, unless that fills a dangerous dip that would have been left. If nothing is split, the plan is as useful as with splits off, and fills the same dangerous dips.
7. A patch never stands above the straightedge, and the road outside the chosen patches is left alone.
8. Making a mark passable never makes any gap smaller.
9. A dip is filled whole or not at all, and lies under exactly one listed patch.
10. If the load can fill every patch whole, allowing splits changes nothing.
11. Every dangerous dip is filled, if the load can fill them all. If it can't, one is only left if the load can't fill it along with the filled dips that are at least as deep.
12. On a road with no dangerous dip, setting a danger depth changes nothing in the plan.
13. plan_road reads or refuses every line but comments and blanks.

## Other rules
- A mark isn't passable unless the caller says so. In plan_road, `bump` is passable and `drain` is not.
- The straightedge may pass over passable marks, however many, and over no others. It rests only on stations that aren't marked in its track, and marked stations count toward its length. That goes for the map's gaps and the plan's alike.
- Where marks overlap in a track, a station can be passed only if every mark on it in that track is passable, whatever their order.
- A passable mark's stations have a gap of 0, and no dip or patch lies across it. So holes on its two sides are separate patches, however near.
- A patch's usefulness is the sum of the squares of its gaps, so a deep hole counts for more than a shallow sag that takes as much material.
- Patches don't share a bag. Each is rounded up to whole bags.
- A listed patch is filled whole or not at all. One that needs more than the whole load is listed and never chosen. Unless patches may be split, that goes even for a row of holes that were merged.
- Patches aren't split unless the caller says that they may be. In plan_road, that's the word `split` after the number of bags, and any other word there is a usage error.
- If they may be, the plan chooses among pieces. A piece is one or more consecutive dips of one patch, with the road between them. Its figures come from its gaps as a patch's do, and pieces don't share a bag. The road between two pieces is left alone.
- A patch that's chosen whole, or of which nothing is chosen, is listed whole. Any other is replaced by its chosen pieces, and by one unchosen piece for each longest run of dips that's left. Those say that they're split, and no other listed patch does.
- A dip is never split, so one that needs more than the whole load is never filled.
- Allowing splits doesn't change which requests are refused.
- A dip is dangerous if one of its gaps is at least the danger depth. A danger depth of zero means that there's none, and any other that's below the least depth is refused. plan_road sets none.
- With splits off, a dangerous dip is filled by choosing its whole patch. With splits on, any piece that includes it will do.
- A dip across both tracks is a patch in each, and one may be chosen without the other.
- The straightedge rests on a bump that nobody marked, so the road beside it reads as a dip.
- No request is refused for being slow.
- Of sets that are equally useful, the one with the fewest bags is chosen, and then, if patches may be split, the one with the fewest pieces. Of listed patches with the same bags and usefulness, the earlier in the plan's list is, though the later may be chosen alone if it has a dangerous dip. The same request always gets the same plan.
- Both tracks have the same stations, and every station has a height. One that couldn't be measured has no kind of its own. Mark it, and its height is ignored. Inside a hole, give it an estimate instead, since a mark is never filled, and one that isn't passable can hide the hole.
- A mark that's backward or partly off the road is refused, passable or not. It isn't trimmed, since the real drain may be elsewhere.
- A straightedge that's shorter than two spacings is refused, since it could never show a gap.
- A request with several things wrong is refused for just one of them.
- A stretch between marks that's shorter than the straightedge is still measured.
- The caller keeps `patch_width_mm` below the distance between the tracks, which the library doesn't know.
