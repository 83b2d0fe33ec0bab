# Reviews

## 2027-01-08, after the danger depth
Tried from C, against the release library:
- About 300,000 small random roads, compared with a new model that tries every set. They had marks
  of both kinds, slopes, many ties, extreme heights, bags from 1 ml to 70 liters, and splits and a
  danger depth on and off. Gaps, figures, profiles and choices all agreed, apart from the ties of bug 2.
- The edges of the danger depth, the largest rules and loads, an empty road, and four threads at once.
- Times on 1 to 2 km of potholes and washboard, with one truckload as bags, liters and milliliters.
- plan_road with other line endings, a byte order mark, bad numbers, a file cut short, the same
  survey twice, and its own output.

No plan broke a rule of SPEC.md. Unless a case says otherwise, it has plan_road's settings: stations
250 mm apart, a 3,000 mm straightedge, tolerance 3, least depth 15, merging distance 750, width 600
and bags of 11,000 ml.

### Bugs
**1. With splits on, loose material in milliliters takes minutes on 2 km of washboard.**
- Input: 40,001 stations, 50 mm apart. Station `i`'s height is
  `round(-(25 + 8 * sin(i / 700)) * (1 - cos(2 * pi * i / 13)) / 2)` plus Python's
  `r.randint(-1, 1)`, where `r` is `random.Random(1)` on the left and `random.Random(2)` on the right.
  The width is 457, splits are on, and the load is 5,000,000 bags of 1 ml, as NOTES.md allows.
- Right: a plan in seconds. The same load as 5,000 bags of a liter takes 1.5 s, and README.md gives
  10 s for this length, spacing and load on a road of separate holes.
- Seen: 212 s and 400 MB. A width of 450 took 184 s, and 600 took 32 s.

**2. With splits on and too few bags for two equal dangerous holes, the less useful plan can win.**
- Input: left is 0, -90, 0, 0, 0 and right is 0, -90, 0, -50, 0, with 2 bags, a danger depth of 90
  and splits on.
- Right: right 1 to 3, with usefulness 10,600. It fills a 90 mm hole just like the left one, and the
  50 mm hole too, from the same 2 bags. It's chosen with splits off, or with no danger depth. NOTES.md
  says that splits only cost usefulness "when a piece fills a dangerous dip that whole patches had to
  leave", and here nothing is split, and whole patches could fill either hole.
- Seen: only left 1 is chosen, with usefulness 8,100. With the tracks swapped, the plan gets 10,600.

**3. plan_road silently skips stations after a comment that ends in a lone carriage return.** This is
minor, since such files are rare.
- Input: `tr '\n' '\r' < hosts/c/lane.txt | plan_road 6`.
- Right: the lane's five patches, or a refusal, which the same file gets without its first comment.
- Seen: no patches, `0 of 6 bags used` and exit status 0, as if the road were sound. One such ending
  can also hide a drain: `0 0\n-60 -60\n# culvert\r-90 -90 drain\n-60 -60\n0 0\n` gets 4 bags laid
  across it, and with `\n` there gets none.

### For the owner to decide
These follow the written rules, but could hurt.
- **With a short load, a danger depth can leave the deepest hole, which was filled without one.** Left
  is 0, -140, 0, 0, 0, 0, 0, -85, 0 and right is 0, -90, -90, -90, 0, 0, 0, 0, 0, with 4 bags. With no
  danger depth, the 140 and 85 mm holes are filled. With one of 90, only the 90 mm dip is, with splits
  on or off. Should the deepest go first?
- **Nothing warns that a dangerous dip was left.** Left is 0, -200, 0, -30, 0 and right is
  0, -20, 0, 0, 0, with 3 bags, a danger depth of 90 and splits off. The call succeeds, fills the 20 mm
  hole and leaves 2 bags over, though 3 would fill the 200 mm hole alone. The caller has to search the
  list to find out. This is NOTES.md's open question.
- **A deep hole that the straightedge can't span may not count as dangerous.** Left 0, 0, -150, -200,
  0, 0, with station 3 a drain that isn't passable, gets no patch. Nor does a 150 mm drop at the last
  station. README.md warns of those, but not of a dip that's longer than the straightedge: 24 stations
  at -100 between two at 0 read as 91 mm deep, and once "filled" their middle is still at -100.
- **An unmarked stone can count as a dangerous dip.** One station at +100 in the middle of 25 level ones
  makes a patch 91 mm deep. With a danger depth of 90 it takes all of 15 bags, ahead of more useful
  85 mm holes in the other track.
- **plan_road accepts a last line that was cut short.** After 14 lines of `-1200 -1200`, a last one of
  `-1200 -12` with no newline gets a patch of 90 bags on a level road. Should it need the newline?
