# Reviews

## 2027-01-08, after the danger depth
Tried from C, against the release library:
- About 300,000 small random roads, compared with a new model that tries every set. They had marks
  of both kinds, slopes, many ties, extreme heights, bags from 1 ml to 70 liters, and splits and a
  danger depth on and off. Gaps, figures, profiles and choices all agreed, apart from the ties of bug 2.
- The edges of the danger depth, the largest rules and loads, an empty road, and four threads at once.
- Times on 1 to 2 km of potholes and washboard, with one truckload as bags, liters and milliliters.
- plan_road with other line endings, a byte order mark, bad numbers, a file cut short, the same
  survey twice, and its own output.

No plan broke a rule of SPEC.md. Unless a case says otherwise, it has plan_road's settings: stations
250 mm apart, a 3,000 mm straightedge, tolerance 3, least depth 15, merging distance 750, width 600
and bags of 11,000 ml.

### Bugs
**1. With splits on, loose material in milliliters takes minutes on 2 km of washboard.**
- Input: 40,001 stations, 50 mm apart. Station `i`'s height is
  `round(-(25 + 8 * sin(i / 700)) * (1 - cos(2 * pi * i / 13)) / 2)` plus Python's
  `r.randint(-1, 1)`, where `r` is `random.Random(1)` on the left and `random.Random(2)` on the right.
  The width is 457, splits are on, and the load is 5,000,000 bags of 1 ml, as NOTES.md allows.
- Right: a plan in seconds. The same load as 5,000 bags of a liter takes 1.5 s, and README.md gives
  10 s for this length, spacing and load on a road of separate holes.
- Seen: 212 s and 400 MB. A width of 450 took 184 s, and 600 took 32 s.

**2. With splits on and too few bags for two equal dangerous holes, the less useful plan can win.**
- Input: left is 0, -90, 0, 0, 0 and right is 0, -90, 0, -50, 0, with 2 bags, a danger depth of 90
  and splits on.
- Right: right 1 to 3, with usefulness 10,600. It fills a 90 mm hole just like the left one, and the
  50 mm hole too, from the same 2 bags. It's chosen with splits off, or with no danger depth. NOTES.md
  says that splits only cost usefulness "when a piece fills a dangerous dip that whole patches had to
  leave", and here nothing is split, and whole patches could fill either hole.
- Seen: only left 1 is chosen, with usefulness 8,100. With the tracks swapped, the plan gets 10,600.

**3. plan_road silently skips stations after a comment that ends in a lone carriage return.** This is
minor, since such files are rare.
- Input: `tr '\n' '\r' < hosts/c/lane.txt | plan_road 6`.
- Right: the lane's five patches, or a refusal, which the same file gets without its first comment.
- Seen: no patches, `0 of 6 bags used` and exit status 0, as if the road were sound. One such ending
  can also hide a drain: `0 0\n-60 -60\n# culvert\r-90 -90 drain\n-60 -60\n0 0\n` gets 4 bags laid
  across it, and with `\n` there gets none.

### For the owner to decide
These follow the written rules, but could hurt.
- **With a short load, a danger depth can leave the deepest hole, which was filled without one.** Left
  is 0, -140, 0, 0, 0, 0, 0, -85, 0 and right is 0, -90, -90, -90, 0, 0, 0, 0, 0, with 4 bags. With no
  danger depth, the 140 and 85 mm holes are filled. With one of 90, only the 90 mm dip is, with splits
  on or off. Should the deepest go first?
- **Nothing warns that a dangerous dip was left.** Left is 0, -200, 0, -30, 0 and right is
  0, -20, 0, 0, 0, with 3 bags, a danger depth of 90 and splits off. The call succeeds, fills the 20 mm
  hole and leaves 2 bags over, though 3 would fill the 200 mm hole alone. The caller has to search the
  list to find out. This is NOTES.md's open question.
- **A deep hole that the straightedge can't span may not count as dangerous.** Left 0, 0, -150, -200,
  0, 0, with station 3 a drain that isn't passable, gets no patch. Nor does a 150 mm drop at the last
  station. README.md warns of those, but not of a dip that's longer than the straightedge: 24 stations
  at -100 between two at 0 read as 91 mm deep, and once "filled" their middle is still at -100.
- **An unmarked stone can count as a dangerous dip.** One station at +100 in the middle of 25 level ones
  makes a patch 91 mm deep. With a danger depth of 90 it takes all of 15 bags, ahead of more useful
  85 mm holes in the other track.
- **plan_road accepts a last line that was cut short.** After 14 lines of `-1200 -1200`, a last one of
  `-1200 -12` with no newline gets a patch of 90 bags on a level road. Should it need the newline?

## 2027-01-08, a second look
No code has changed since the review above, so its bugs are still open. This one tried what that one
didn't, from C, against the release library. The settings are plan_road's again, unless a case says
otherwise.
- Failing each allocation of a plan in turn under `dips_TRY`, and 400 limits on its heap. Each call
  gave the right plan or ran out of memory, and none with a heap leaked. Valgrind found nothing.
- A gap buffer that overlaps either track at every offset, the marks or the survey itself, marks at
  the ends of 64 bits, and README.md's example under ten sets of compiler flags.
- 50,000 random roads with no danger depth, against the library from before that ticket. The gaps and
  plans were the same, ties included, and four long roads took about as long.
- 30,000 random roads, each also tilted and raised, with its marks repeated, and driven the other way.
- 150,000 proposed profiles, fed back as next year's survey. None had a wider gap than its road had.
- Times at several danger depths, which were within README.md's "about twice as long", and times with
  splits off on holes that are all about as deep.
- Holes in a smooth hollow, and plan_road with rows from a spreadsheet and input that can't be read.

No plan broke a rule of SPEC.md.

### Bugs
**1. With splits off too, loose material in milliliters can take minutes.** This road has only
separate potholes, all about 40 mm deep, as when the top layer breaks away. Bug 1 above needs splits.
- Input: 200,001 stations, 10 mm apart, which is 2 km with 2,000 holes. The width is 457, and the load
  is 10,000,000 bags of 1 ml. This makes each track, with `seed` 1 on the left and 2 on the right:
  ```python
  stations, every, least, most = 200001, 200, 20, 60
  r, heights = random.Random(seed), [0] * stations
  for start in range(10, stations - most, every):
      for i in range(r.randint(least, most)):
          heights[start + i] = -40 + r.randint(-1, 1)
  ```
- Right: a plan in seconds. The same load as 10,000 bags of a liter takes 0.4 s and 6 MB. README.md
  gives 2 to 4 s and up to 450 MB for 2 km, 2,000 patches and 5,000,000 bags of 1 ml, at 50 mm.
- Seen: 116 s and 1 GB. With 5,000,000 bags it took 70 s and 690 MB.
- It also misses that row of README.md on the row's own terms. With stations 50 mm apart,
  `40001, 40, 4, 12` in the first line and 5,000,000 bags, a width of 305 took 27 s and 580 MB, and 450
  took 19 s and 500 MB, though 600 took 1 s. Each was timed alone, on a machine where the loose load
  in hosts/c/tests.c takes 2 s.

### For the owner to decide
These follow the written rules, but could hurt.
- **A dangerous pothole in a gentle hollow can be left, even with splits on and bags to spare.** Take
  121 stations, with left station `i` at `(i - 60) * (i - 60) / 8`, rounded down. That's a smooth
  hollow, 30 m long, with gaps of up to 5 mm and no patch. Now lower station 60 by 100 mm, and let the
  right be all 0 but for -20 at station 10. With 6 bags and a danger depth of 90, the 20 mm hole is
  filled and 5 bags are left over. The pothole isn't, with splits on or off, since it and the hollow
  are one dip, 28 m long, that needs 8 bags. On level road, or with a tolerance of 5, it takes 2 and is
  filled. Should a dangerous hole be filled alone when its whole dip doesn't fit?
- **A sharper hollow takes a load every year, and hardly changes.** With `/ 2` in place of `/ 8` and no
  pothole, it's a patch 18 mm deep that takes 29 bags. Its proposed profile still reads 18 mm deep, and
  takes 27 bags, then 26, then 25. Marking the hollow stops that, but hides any pothole in it. Should
  the road's own curve count as a dip?
- **plan_road silently drops a spreadsheet row whose left height is missing.** A line that begins with
  `#N/A` is skipped as a comment, and one with both cells empty as a blank. Every later patch is then
  placed 250 mm too early. `0 0\n-60 -60\n#N/A -90 drain\n-60 -60\n0 0\n` loses its drain and gets 4
  bags laid across it, though `-90 #N/A drain` is refused. On 25 stations that climb 25 mm each, a lone
  tab in place of station 12 makes a 22 mm dip in each track, which gets 4 bags in all. Should such
  lines be refused?
- **plan_road reports an empty survey as a sound road.** With no stations at all, as when the program
  that feeds it has failed, it prints `0 of 6 bags used` and exits with status 0.
