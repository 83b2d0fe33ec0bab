import ./survey { Mark }

fn gaps_of(survey: Survey, side: Side, straightedge_mm: i32) -> List<u32> {
  var gaps = List.filled(survey.left.size, u32(99))
  write_gaps(survey, side, straightedge_mm, edit gaps)
  gaps
}

const two_holes: [i32] = [0, -20, 0, 0, -30, 0]

fn holed_road(marks: [Mark]) -> Survey {
  Survey { spacing_mm: 100, left: two_holes, right: two_holes, marks }
}

test "each track has its own gaps" {
  road = Survey { spacing_mm: 100, left: [5, 0, 5], right: [0, 3, 20], marks: [] }
  expect gaps_of(road, :left, 200) == [0, 5, 0]
  expect gaps_of(road, :right, 200) == [0, 7, 0]
}

test "a straightedge doesn't reach a station that's just beyond its end" {
  road = Survey { spacing_mm: 100, left: [0, -8, -8, 0], right: [0; 4], marks: [] }
  expect gaps_of(road, :left, 299) == [0, 4, 4, 0]
  expect gaps_of(road, :left, 300) == [0, 8, 8, 0]
}

test "a mark hides the gaps in its own tracks" {
  marks = [Mark { first: 4, last: 4, only_in: :right }, Mark { first: 1, last: 1 }]
  expect gaps_of(holed_road(marks), :left, 500) == [0, 0, 0, 0, 30, 0]
  expect gaps_of(holed_road(marks), :right, 500) == [0, 0, 0, 0, 0, 0]
}

test "a mark that isn't on the road is refused" {
  (first, last) = each((-1, 0), (3, 2), (5, 6), (0, Int.max_value()))
  marks = [Mark { first: 0, last: 5 }, Mark { first, last }]
  expect gaps_of(holed_road(marks), :left, 500) fails :bad_mark(1)
}

test "a survey that can't be measured is refused" {
  road = holed_road([])
  expect gaps_of(Survey { ..road, right: [0] }, :left, 500) fails :uneven_tracks
  expect gaps_of(Survey { ..road, spacing_mm: each(0, -100) }, :left, 500) fails :bad_spacing
  expect gaps_of(road, :left, each(199, 0, -500)) fails :straightedge_too_short

  var short = List.filled(5, u32(0))
  expect write_gaps(road, :left, 500, edit short) fails :wrong_buffer_size
}
