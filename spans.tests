fn ends(spans: [Span]) -> List<(Int, Int)> { spans.map(span => (Int(span.first), Int(span.last))) }

// With a tolerance of 2, and a least depth of 10.
fn dips_in(gaps: [u32]) -> List<(Int, Int)> { ends(find_dips(gaps, 2, 10)) }

test dips_in {
  []                => []
  [0, 9, 9, 0]      => []
  [0, 10, 0]        => [(1, 1)]
  [2, 3, 12, 3, 2]  => [(1, 3)]
  [12, 3, 12]       => [(0, 2)]
  [12, 2, 5, 2, 12] => [(0, 0), (4, 4)]
}

// Merges three dips, which are 2 and 3 steps apart.
fn merged_within(within: Int, mark: Int?) -> List<(Int, Int)> {
  dips = [Span { first: 0, last: 1 }, Span { first: 3, last: 3 }, Span { first: 6, last: 7 }]
  ends(merge(dips, List.filled_by(8, at => mark == at), within))
}

test merged_within {
  1, none => [(0, 1), (3, 3), (6, 7)]
  2, none => [(0, 3), (6, 7)]
  3, none => [(0, 7)]
  9, 2    => [(0, 1), (3, 7)]
  9, 4    => [(0, 3), (6, 7)]
  9, 5    => [(0, 3), (6, 7)]
}
