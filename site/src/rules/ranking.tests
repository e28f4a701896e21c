import ./samples { swaying }

// From the basement up, the spans lean by 1/500, 1/100 and 1/400. The rest share 1/7200.
fn readings() -> List<Reading> {
  rank(Network([
    swaying(0, 0.0), swaying(1, 1.0), swaying(2, 7.0), swaying(3, 8.0), swaying(21, 9.0),
  ]))
}

test "spans are ranked by their lean, and not by how many centimeters they shifted" {
  ranked = readings()
  expect ranked[..5].map(reading => Int(reading.span)) == [1, 2, 0, 3, 4]
  expect ranked[..5].map(reading => place_of(reading, ranked)) == [1, 2, 3, 4, 4]
}

test "a tighter limit lists more spans, with no cap on their number" {
  (limit, count) = each((50, 0), (200, 1), (450, 2), (600, 3), (8000, 21))
  expect spans_that_are(:over, readings(), limit).size == count
}

test "a span whose sensors didn't saturate is never in doubt" {
  reading = Reading { ..readings()[0], is_estimate: each(false, true) }
  expect standing(reading, 200) == :over and standing(reading, 50) == :not_seen_over
}

test "a lower bound is either over the limit or not ruled out" {
  reading = Reading { ..readings()[0], is_lower_bound: true }
  expect standing(reading, 200) == :over and standing(reading, 50) == :not_ruled_out
}
