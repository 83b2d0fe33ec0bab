# Notes

## Open questions
None.

## Rules that must always hold
1. A road of constant slope has no dips, whatever marks it has.
2. A marked station is never filled and its height changes nothing, passable or not.
3. Making a mark passable never makes any gap smaller.
4. Listed patches never overlap. Each dip lies under exactly one, and is filled whole or not at all.
5. The chosen patches never need more whole bags than we have.
6. The proposed profile is never lower than the measured one. It never stands above the straightedge, and the road outside the chosen patches is left alone.
7. Every dangerous dip is filled, if the load can fill them all. If it can't, one is only left if the load can't fill it along with the filled dips that are at least as deep.
8. No other set of patches that fits the load, and fills the dangerous dips that the chosen one does, is more useful. If patches may be split, no other such set of pieces is.
9. Allowing splits never makes a plan less useful, unless that fills a dangerous dip that would have been left. If nothing is split, the plan is as useful as with splits off, and fills the same dangerous dips. If the load can fill every patch whole, it's the very same plan.
10. On a road with no dangerous dip, setting a danger depth changes nothing in the plan.
11. plan_road reads or refuses every line but comments and blanks.

## Other rules
- The same request always gets the same plan.
- A dip across both tracks is a patch in each, and one may be chosen without the other.
- A stretch between marks that's shorter than the straightedge is still measured.
- Both tracks have the same stations, and every station has a height. One that couldn't be measured has no kind of its own. Mark it, and its height is ignored. Inside a hole, give it an estimate instead, since a mark is never filled, and one that isn't passable can hide the hole.
- The caller keeps `patch_width_mm` below the distance between the tracks, which the library doesn't know.
- A mark that's backward or partly off the road is refused, passable or not. It isn't trimmed, since the real drain may be elsewhere.
- A straightedge that's shorter than two spacings is refused, since it could never show a gap.
- A request with several things wrong is refused for just one of them.
- plan_road sets no danger depth. Any word but `split` after its number of bags is a usage error.
