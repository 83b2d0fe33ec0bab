// Finds the dips in one track's gaps, and merges those that are near each other.

must not panic

// The stations from `first` to `last`, including both.
pub data Span { first: Size, last: Size }

pub spec fn Span.has(self, station: Int) -> Bool { @first <= station <= @last }

// Whether the spans are on a track of this size, in order, and don't overlap.
pub spec fn are_laid_out(spans: [Span], track_size: Int) -> Bool {
  (every span in spans { span.first <= span.last < track_size })
    and every i in 0..spans.size, j in i + 1..spans.size { spans[i].last < spans[j].first }
}

pub spec fn is_deep(gaps: [u32], span: Span, min_depth: Int) -> Bool {
  any at in 0..gaps.size { span.has(at) and gaps[at] >= min_depth }
}

pub spec fn is_unmarked(is_marked: [Bool], span: Span) -> Bool {
  every at in 0..is_marked.size {
    if span.has(at) { not is_marked[at] }
  }
}

// Whether a station is in a run of gaps above `tolerance`, of which one is at least `min_depth`.
pub spec fn is_in_dip(gaps: [u32], tolerance: Int, min_depth: Int, at: Int) -> Bool {
  0 <= at < gaps.size and any deep in 0..gaps.size {
    gaps[deep] >= min_depth and every i in min(at, deep)..=max(at, deep) { gaps[i] > tolerance }
  }
}

pub spec fn is_covered(spans: [Span], at: Int) -> Bool {
  any span in spans { span.has(at) }
}

// Whether there's at least one station between each span and the next.
pub spec fn are_apart(spans: [Span]) -> Bool {
  every i in 0..spans.size, j in i + 1..spans.size { spans[i].last + 1 < spans[j].first }
}

// Returns each run of gaps above `tolerance` in which some gap is at least `min_depth`. A dip keeps
// its shallow edges, because filling only its deep middle would leave a lump.
pub fn find_dips(gaps: [u32], tolerance: Int, min_depth: Int) -> List<Span> {
  claim are_laid_out(result, gaps.size)
  claim are_apart(result)
  claim every at in 0..gaps.size {
    is_covered(result, at) == is_in_dip(gaps, tolerance, min_depth, at)
  }

  claim every dip in result { is_deep(gaps, dip, min_depth) }
  claim every dip in result, at in 0..gaps.size {
    if dip.has(at) { gaps[at] > tolerance }
  }

  claim every at in 0..gaps.size {
    if gaps[at] > tolerance and gaps[at] >= min_depth {
      any dip in result { dip.has(at) }
    }
  }

  var dips = List<Span>(), first = 0
  while first < gaps.size {
    invariant every dip in dips, at in 0..gaps.size {
      if dip.has(at) { gaps[at] > tolerance }
    }

    var end = first
    while end < gaps.size and gaps[end] > tolerance { end += 1 }
    if gaps[first..end].any(gap => gap >= min_depth) { dips.push(Span { first, last: end - 1 }) }
    first = end + 1
  }

  dips
}

// Whether a station is in a dip, or between two that are close enough to share a patch.
pub spec fn is_in_or_between(dips: [Span], is_marked: [Bool], within: Int, at: Int) -> Bool {
  any a in 0..=at, b in at..is_marked.size {
    is_covered(dips, a) and is_covered(dips, b) and is_short_and_clear(is_marked, within, a, b)
  }
}

pub spec fn is_short_and_clear(is_marked: [Bool], within: Int, a: Int, b: Int) -> Bool {
  0 <= a <= b < is_marked.size and b - a <= within and every at in a..=b { not is_marked[at] }
}

// Joins each dip to the one before it, if it begins at most `within` steps after that one's last
// station, and there's no mark between them.
pub fn merge(dips: [Span], is_marked: [Bool], within: Int) -> List<Span> {
  proved require are_laid_out(dips, is_marked.size), are_apart(dips), within >= 0
  proved require every dip in dips { is_unmarked(is_marked, dip) }

  claim are_laid_out(result, is_marked.size)
  claim are_apart(result)
  claim every at in 0..is_marked.size {
    is_covered(result, at) == is_in_or_between(dips, is_marked, within, at)
  }

  claim every span in result { is_unmarked(is_marked, span) }
  claim every span in result {
    any dip in dips { span.contains(dip) }
  }

  claim every dip in dips {
    any span in result { span.contains(dip) }
  }

  var merged = List<Span>()
  for done, dip in dips {
    // Every later dip begins after all the spans so far, so only the last span can grow.
    invariant every span in merged, later in done..dips.size { span.last + 1 < dips[later].first }
    invariant if done == 0 {
      merged.size == 0
    } else {
      merged.size > 0 and merged[merged.size - 1].last == dips[done - 1].last
    }

    invariant every span in merged, at in span.first..=span.last {
      is_in_or_between(dips, is_marked, within, at)
    }

    invariant every i in 0..merged.size, j in i + 1..merged.size {
      not is_short_and_clear(is_marked, within, merged[i].last, merged[j].first)
    }

    invariant are_laid_out(merged, is_marked.size)
    invariant every span in merged {
      any inner in dips { span.contains(inner) }
    }

    invariant every i in 0..done {
      any span in merged { span.contains(dips[i]) }
    }

    if merged.last() is some(before) and can_join(before, dip, is_marked, within) {
      merged[merged.size - 1].last = dip.last
    } else {
      merged.push(dip)
    }
  }

  merged
}

pub spec fn Span.contains(self, inner: Span) -> Bool {
  @first <= inner.first and inner.last <= @last
}

fn can_join(before: Span, after: Span, is_marked: [Bool], within: Int) -> Bool {
  proved require before.last < after.first < is_marked.size

  after.first - before.last <= within and not is_marked[before.last..after.first].has(true)
}
