# dips
This is a library for C programs that finds the dips in a road that are worth patching. It's for
people who maintain a private road, and can afford one truckload of patching material a year. You pass
it heights that were measured along both wheel tracks. It slides a virtual straightedge along them,
merges the dips into patches, and chooses the most useful set that the load can fill.

Read [Limits](#limits) before you trust a plan. To change the code, start with [DESIGN.md](DESIGN.md).

## Try it
plan_road is a small C program that reads a survey and prints a plan. Build it from this folder:

    stet release dips.stet --lib c -o dist/c
    cc -O2 -iquote dist/c hosts/c/plan_road.c dist/c/libdips.a -pthread -o dist/plan_road

Each line of a survey is a *station*, which is a place where the road was measured. The stations are
250 mm apart. A line has the heights of the left and right tracks in millimeters, and then `bump` or
`drain` if one crosses the road there. This plans a short road with a load of 2 bags:

```sh
dist/plan_road 2 <<'END'
# Three holes and a drain.
0 0
-30 0
-40 0
0 -20
0 0
-60 -60 drain
0 0
0 -50
0 0
END
```

It lists every patch that the road needs, and says which to fill. The drain is left alone.

    track   from m     to m  depth mm   liters  bags
    left      0.25     0.50        40     10.5     1  fill
    right     0.75     0.75        20      3.0     1  leave
    right     1.75     1.75        50      7.5     1  fill
    2 of 2 bags used

For a longer road, with a speed bump too, run `dist/plan_road 6 < hosts/c/lane.txt`.

A line is skipped if it's empty, has only spaces, or has `#` alone as its first word, so a comment
must be a whole line. Any other line that isn't a station is refused with its number, such as a
spreadsheet's row of empty cells or one with `#N/A`. So is a line with a carriage return anywhere but
just before its newline or as the input's last byte, even if it's a comment.

plan_road's bags hold 11 liters. It uses a 3 m straightedge, a tolerance of 3 mm, a least depth of
15 mm, a merging distance of 750 mm and patches that are 600 mm wide. Your own program can choose
others, and [How it decides](#how-it-decides) says what they mean.

## Call it
Save this program, and build it the same way as plan_road.c. The generated dist/c/dips.h describes
each field.

```c
#include <stdio.h>
#include "dips.h"

int main(void) {
  int32_t left[] = {0, 0, -30, -40, 0, 0, 0, -60, 0, 0};
  int32_t right[] = {0, -20, 0, 0, 0, 0, 0, -60, 0, 0};
  dips_Mark drain = {.first = 7, .last = 7};  // Set .only_in if it's in just one track.
  dips_Survey survey = {
      .spacing_mm = 250, .left = {left, 10}, .right = {right, 10}, .marks = {&drain, 1}};
  dips_Rules rules = {.straightedge_mm = 3000, .tolerance_mm = 2, .min_depth_mm = 10,
                      .merge_within_mm = 500, .patch_width_mm = 400};
  dips_Load load = {.bags = 2, .bag_ml = 5000};

  dips_PlanOrProblem result = dips_plan(&survey, &rules, &load);
  if (result.kind == dips_PlanOrProblem_failed) {
    dips_Str why = dips_Problem_message(&result.failed);
    fprintf(stderr, "%.*s\n", (int)why.size, why.data);
    return 1;
  }

  for (size_t i = 0; i < result.ok.patches.size; i++) {
    dips_Patch patch = result.ok.patches.data[i];
    if (patch.is_chosen) printf("Fill stations %d to %d\n", (int)patch.first, (int)patch.last);
  }
  dips_drop_Plan(&result.ok);
}
```

It prints `Fill stations 2 to 3`. The plan's `left` and `right` are the proposed profile. To draw the
gaps on a map, `dips_write_gaps` writes one track's into an array of yours.

## How it decides
Heights are whole millimeters, at evenly spaced stations that are counted from 0.

1. **Gaps.** The straightedge rests on any two unmarked stations that it can reach, if every mark
   between them in that track is passable. A station's gap is the most by which it passes above,
   rounded down, and a marked station's is 0.
2. **Dips.** A dip is a run of gaps above `tolerance_mm`, of which one is at least `min_depth_mm`.
3. **Patches.** Dips in one track share a patch if they're at most `merge_within_mm` apart, with no
   mark of either kind between. A patch is filled up to the straightedge. Its volume is the sum of
   its gaps, times the spacing and `patch_width_mm`, and each patch is rounded up to whole bags.
4. **The choice.** A patch's usefulness is the sum of the squares of its gaps. The chosen set has the
   most usefulness that fits the load, and of sets that are equally useful, the fewest bags. If you
   set a danger depth, dangerous dips come first.

## Splitting a row of holes
A row of holes merges into one patch, which is all or nothing. Set `.may_split = true` in the rules,
and step 4 chooses among *pieces* instead. A piece is one or more consecutive dips of one patch, with
the road between them, and has its own figures and whole bags. Of sets that are equally useful, the
one with the fewest bags is chosen, and then the one with the fewest pieces.

A patch that's chosen whole, or of which nothing is chosen, is listed whole. Any other is replaced by
its chosen pieces, and by one unchosen piece for each longest run of dips that's left. Those have
`is_split` set. In plan_road, write `split` after the number of bags. These three holes would take 3
bags together:

    printf '%s 0\n' 0 -30 0 -120 0 -30 0 | dist/plan_road 2 split

With only 2 bags, it fills the worst of them:

    track   from m     to m  depth mm   liters  bags
    left      0.25     0.25        30      4.5     1  leave (split)
    left      0.75     0.75       120     18.0     2  fill (split)
    left      1.25     1.25        30      4.5     1  leave (split)
    2 of 2 bags used

## Filling dangerous holes first
Two mild holes can add up to more usefulness than one that could burst a tire. Set
`.danger_depth_mm = 90` in the rules, and a dip is *dangerous* if one of its gaps is at least 90 mm.
The default of 0 means that none is. Any other depth below `min_depth_mm` is refused.

Step 4 then takes the most useful of the plans that fill every dangerous dip, even if one that left
it would be more useful. With splits off, the dip's whole patch is chosen, and with splits on, any
piece that includes it will do. Ties go as usual, except that of two patches with the same bags and
usefulness, the later may be chosen alone if it has a dangerous dip.

**The load may be too small for them all.** The request isn't refused, and the plan still fits the
load. The dangerous dips take turns, in the same order with splits on or off:

1. The deepest goes first. A dip's depth is its largest gap.
2. Of equally deep dips, the one whose whole patch, before any split, is more useful goes first.
   After that the left track goes first, and then the lower station.

In its turn, a dip is taken if some plan that fits the load fills it and all those already taken.
Otherwise it's passed over, and the turns go on. The plan is the most useful one that fills the dips
that were taken.

## Which marks to make passable
Set `.is_passable = true` on a speed bump, or on a grate that's level with the road, so that a hole
right beside it is found. Leave it unset on an open drain, or the slopes that lead water to it would
be filled. Where marks overlap in a track, the straightedge passes only if all of them are passable.
In plan_road, `bump` is passable and `drain` is not.

## Limits
### The straightedge can miss a hole, or see one that isn't there
- A hole that the straightedge can't span, such as one that's longer than it is, can be deeper than
  it reads. So it may not count as dangerous, or be filled to the top.
- A hole can be hidden, or read shallower than it is, if a mark that isn't passable is inside it or
  beside it. The same goes beside a mark that ends the road, or that's too long to reach across.
  Marked stations count toward the straightedge's length, and it has to span the mark and the hole
  together to see the full depth.
- A mark between two levels of road shouldn't be passable, or the low side reads as a dip.
- Mark every speed bump and stone, or the road beside it reads as a dip. An unmarked stone can even
  make that road count as dangerous, so that it gets the load before real holes do.
- A sharp hollow is a patch again every year, since filling it hardly changes its curve, unless the
  least depth is above its gaps.

### A bad hole can be left
- A patch that needs more than the whole load is listed, but never chosen. With splits off, that goes
  even for a row of small holes that merged into one patch.
- A dip is never split, so one that needs more than the whole load is never filled, however deep it
  is. A pothole in a smooth hollow can be one long dip with it, and be left for that reason. A higher
  tolerance parts them.
- A plan gives no warning that a dangerous dip was left. So always look for a listed patch that isn't
  chosen, and whose `depth_mm` is at least the danger depth. Allowing splits may let it be filled,
  though another may then be left. Otherwise it needs more bags.
- The choice is the best of the whole patches, or with splits on of their pieces. A patch that's cut
  some other way might do more good.

### plan_road can't tell that a survey is incomplete
- It can't tell an empty survey from a sound road. For both, it lists no patch and exits with 0.
- It can't tell a last line that was cut short from a whole one. If `-1200 -1200` is cut to
  `-1200 -12`, it reads a station that's far higher on the right.

### A mistake in C can abort the process
A `dips_Side` that's neither left nor right, or a buffer that overlaps the survey, is caught at run
time and aborts the process, as does running out of memory. To carry on instead, use `dips_TRY`,
from dist/c/dips_rt.h. As with any C library, your pointers and sizes have to be true, and
nothing checks that `is_passable`, `may_split` or `danger_depth_mm` was initialized.

### Loose material is slow in milliliters
**Pass loose material in tenths of a liter,** so that 5 cubic meters is
`{.bags = 50000, .bag_ml = 100}`. Milliliters are accepted too, but they can take minutes:

| 2 km of road | Load | In milliliters | In tenths of a liter |
|-|-|-|-|
| Washboard, a station every 50 mm, 457 mm wide, splits on | 5 m³ | 148 s, 400 MB | 3.6 s |
| 2,000 potholes, all about 40 mm deep, a station every 10 mm, 457 mm wide | 10 m³ | 109 s, 1 GB | 1.4 s |
| 2,000 potholes, all about 40 mm deep, a station every 50 mm, 305 mm wide | 5 m³ | 24 s, 580 MB | 0.3 s |

The choice is exact, so it works out the best plan for each number of bags that buys more than one
fewer would. When many patches or pieces are about equally deep, and their volumes aren't round
numbers, nearly every milliliter does. Small things decide that: the last road takes about 1 s in
milliliters if its patches are 600 mm wide.

Each patch is rounded up to whole bags, so a larger unit wastes a little. On these roads, tenths of a
liter lost under 1% of the usefulness, and whole liters lost up to 6%.

### Long roads and large loads take time and memory
These are measurements of particular roads, and not promises. Another road of the same size can take
far longer, as those above do, and no request is refused for being slow.

| Road, with a 3 m straightedge | Load | Time | Memory |
|-|-|-|-|
| 50 km, a station every 50 mm, 50,000 patches | 2,000 bags | 1 s | 30 MB |
| The same | 60,000 bags | 10 s | 200 MB |
| 1 km, a station every millimeter | 500 bags | 14 s | 20 MB |

Measuring takes time for each station times each one under the straightedge, and for each mark's
length. Unless every patch fits, choosing takes time for each patch times each number of bags that
buys more than one bag fewer would. It takes the most time and memory when many patches are about
equally useful for their size.

| Road, with splits on | Load | Time | Memory |
|-|-|-|-|
| 1 km, a station every 250 mm, all washboard, 4,000 dips | 60 bags | 0.03 s | 2 MB |
| 50 km of uneven washboard, 200,000 dips | 60 bags | 0.5 s | 45 MB |
| The same | 2,000 bags | 12 s | 50 MB |
| 10 km of washboard that deepens steadily, 40,000 dips | 2,000 bags | 25 s | 500 MB |
| 50 km, a station every 50 mm, 50,000 patches of one dip | 2,000 bags | 3 s | 35 MB |
| The same | 60,000 bags | 1 minute | 400 MB |

Splits add no time if every patch fits. Otherwise they add time for each dip times each number of
bags that buys more. They take the most time and memory when many pieces of a row are about equally
useful for their size, as on the road that deepens.

On roads like these, a danger depth took no longer with splits off, and usually not with them on. It
took three times as long where thousands of dangerous dips competed for the room in part-used bags.

## What's proved
Stet's prover has shown that these hold for every input, with splits on or off. Most are claims on
`plan` and `write_gaps` in dips.stet. Those about slopes, marks, real roads, filling every dangerous
dip, and what splits or a danger depth change are in theorems/.

**The gaps**
- The gaps are exactly as step 1 says, for the map and for the plan.
- A track of constant slope has no gaps and no patches, whatever marks it has, passable or
  not. That holds if its heights are rounded by `floor(mm + 0.5)`, `floor` or `ceil`. Other rounding,
  such as a cast or `lrint`, can leave gaps of 1 mm, but no wider.
- A rough track has no patches if its highest and lowest stations, measured from a constant slope,
  differ by less than `min_depth_mm`.
- A marked station's height is ignored, passable or not. Changing it changes no gap, patch or
  choice, and can't get a request refused.
- Making marks passable never makes any gap smaller.
- A mark that isn't passable is never bridged, whatever other marks lie on it. The heights on one
  side of it change no gap on the other.

**The patches**
- Each patch that isn't split begins and ends exactly where steps 2 and 3 say. It covers its dips to
  their shallow edges, and other road only between dips that are near enough.
- Each dip lies wholly under exactly one listed patch, so it's filled whole or not at all.
- Every gap of at least `min_depth_mm` is under a listed patch, and every patch has such a gap.
- Passable marks don't hide a hole that the straightedge can span. If it can rest on two stations,
  any unmarked one between them that's at least `min_depth_mm` below both is under a listed patch.
- No two patches in a track overlap. The left track's are listed first, and each track's in order.
- Every listed patch, chosen or not, has the depth, volume, bags and usefulness of its gaps.

**The choice and the profile**
- The chosen patches' bags add up to no more than the load. What the proposed profile adds under
  each one fits in its bags, and wouldn't in one fewer.
- No other set of the listed patches that fits the load is more useful, or as useful with fewer bags,
  unless it leaves a dangerous dip that the plan fills.
- Of two patches with the same bags and usefulness, the later is never chosen alone unless it has a
  dangerous dip.
- A marked station is never raised, and no patch lies across one, passable or not.
- The proposed profile is never lower than the measured one. It rises by exactly the gap under a
  chosen patch, and nowhere else.

**Splits**
- With splits off, no patch is split.
- Everything that's listed is a whole patch or a piece of one, and `is_split` says which. What's left
  of a patch is only divided where a chosen piece lies between.
- With splits on, no other set of pieces that fits the load is better, unless it leaves a dangerous
  dip that the plan fills. Better means more useful, then fewer bags, then fewer pieces.
- Allowing splits never makes a plan less useful, unless it fills a dangerous dip that would have
  been left. It doesn't change whether a request is refused.
- If the load can fill every patch whole, allowing splits changes nothing.

**Dangerous dips**
- Every dangerous dip is filled, out to its shallow edges, if the listed patches that have one fit
  the load together. With splits on, they're all filled if any set of pieces that fits fills them.
- However small the load, a dangerous dip is only left if it can't be filled along with the filled
  dips that are at least as deep. With splits off, each of those counts as its whole patch.
- The dangerous dips that are filled are exactly those that the turns above would take.
- On a road with no dangerous dip, setting a valid danger depth changes nothing in the plan, nor
  whether the request is refused.

**Refusals**
- A bad survey, rule, load or buffer size is always refused, and the problem that's named is one
  that the request really has. A refusal leaves your buffer as it was.
- A valid request is only refused as `too_large`, and only if the squares of all the road's gaps add
  up to 2^63 or more, or filling all of one track's would take that many cubic millimeters. So it's
  never refused for a road of up to 1,000 km with no gap over 10 m, and patches up to 10 m wide.
- Every call ends, and no index or arithmetic goes out of range.

**Where the proofs stop.** They suppose that there's enough memory, and set no limit on time. They
end at the library's functions, and cover no C. Depth in them is always the gap under the
straightedge.

## What's only tested
- Each refusal's message says what's wrong.
- A large number of bags doesn't by itself take much memory.
- Roads like the three that are slow in milliliters take under 30 s and 128 MB in tenths of a liter.
- A kilometer of washboard is planned within ten seconds, with splits on, with or without a danger
  depth.
- A plan in which nothing is split is as useful as the one with splits off, and fills the same
  dangerous dips.
- plan_road reads, skips and refuses the lines that this page says it does.
- The library works when it's called from C, up to a road of 50 km, and `is_passable`, `may_split`
  and `danger_depth_mm` are off if they're left at zero. hosts/c/tests.c tests that, and
  test/hosts.sh also runs plan_road, the first survey above and the C example.

A claim can be wrong too, so whole plans are also compared with a slow model, on random roads.
To check all of this, run `stet prove --thorough` and then `stet test --thorough --scripts`.
