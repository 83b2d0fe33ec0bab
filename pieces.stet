// Splits patches between their dips, so that a load that can't fill them all does the most good.

must not panic

import ./knapsack { Amount }
import ./patches { Load, Patch, Rules, cubic_mm_per_ml }
import ./problem { Problem }
import ./runs { Item, Run, Tally }
import ./spans { Span }
import ./survey { Side }

// What the patches were found from. Each station stands for a piece of road whose area is
// `station_mm2`.
pub data Job { left_gaps: [u32], right_gaps: [u32], station_mm2: Amount, rules: Rules, load: Load }

// The item's row is the position of the dip's patch in the list.
data Dip { span: Span, item: Item }

pub fn Job.gaps(self, side: Side) -> [u32] {
  match side {
    :left => @left_gaps
    :right => @right_gaps
  }
}

// Chooses the most useful set of pieces of these patches that fits the load. Returns those pieces,
// and what's left of each patch, in order.
pub fn choose(whole: [Patch], job: Job) -> List<Patch> fails Problem {
  var dips = List<Dip>()
  for row, patch in whole { dips.append(dips_under(patch, row, job)) }

  var pieces = List<Patch>()
  for run in runs.choose(dips.map(dip => dip.item), job.load.bags) {
    span = Span { first: dips[run.first].span.first, last: dips[run.last].span.last }
    pieces.push(piece_of(whole[dips[run.first].item.row], span, run.is_chosen, job))
  }

  pieces
}

// Returns a patch's dips, in order.
fn dips_under(patch: Patch, row: Size, job: Job) -> List<Dip> {
  under = job.gaps(patch.side)[patch.first..patch.last + 1]
  var dips = List<Dip>(), sums = Sums {}
  for span in spans.find_dips(under, job.rules.tolerance_mm, job.rules.min_depth_mm) {
    start = sums.tally_up_to(span.first, under, job)
    end = sums.tally_up_to(span.last + 1, under, job)
    on_track = Span { first: patch.first + span.first, last: patch.first + span.last }
    dips.push(Dip { span: on_track, item: Item { row, start, end } })
  }

  dips
}

// The sums of the first `count` gaps under a patch, and of their squares.
data Sums { count: Size = 0, total_mm: Amount = 0, usefulness: Amount = 0 }

// Carries the sums on to the first `count` gaps, and returns what it takes to fill those.
fn Sums.tally_up_to(edit self, count: Size, under: [u32], job: Job) -> Tally {
  for at in @count..count {
    @total_mm += under[at]
    @usefulness += Int(under[at]) * under[at]
  }

  @count = count
  (cubic_mm, bag_mm3) = (@total_mm * job.station_mm2, Int(job.load.bag_ml) * cubic_mm_per_ml)
  Tally { bags: cubic_mm / bag_mm3, rest: cubic_mm % bag_mm3, value: @usefulness }
}

fn piece_of(patch: Patch, span: Span, is_chosen: Bool, job: Job) -> Patch fails Problem {
  piece = patches.estimate(patch.side, span, job.gaps(patch.side), job.station_mm2, job.load.bag_ml)
  Patch { ..piece, is_chosen, is_split: span != patch.span() }
}
