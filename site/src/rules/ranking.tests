import ./lean { Lean }
import ./samples { swaying }

// From the basement up, the spans lean by 1/500, 1/100 and 1/400. The rest share 1/7200.
fn readings() -> List<Reading> {
  rank(Network([
    swaying(0, 0.0), swaying(1, 1.0), swaying(2, 7.0), swaying(3, 8.0), swaying(21, 9.0),
  ]))
}

test "spans are ranked by their lean, and not by how many centimeters they shifted" {
  ranked = readings()
  expect ranked[..5].map(reading => Int(reading.span)) == [1, 2, 0, 3, 4]
  expect ranked[..5].map(reading => place_of(reading, ranked)) == [1, 2, 3, 4, 4]
}

test "a tighter limit lists more spans, with no cap on their number" {
  (limit, count) = each((50, 0), (200, 1), (450, 2), (600, 3), (8000, 21))
  expect spans_that_are(:over, readings(), limit).size == count
}

test "a span whose sensors didn't saturate isn't in doubt when it's far from the limit" {
  reading = Reading { ..readings()[0], is_estimate: each(false, true) }
  expect standing(reading, 200) == :over and standing(reading, 50) == :not_seen_over
}

// The limit allows a 4 m story 20 mm, and 92% of that less 0.33 mm is 18.07 mm.
test "a span is in doubt once the shift between its sensors could put one story over" {
  stories = each(1, 4)
  standings = [18_070, -18_071, 20_000 * stories, 20_000 * stories + 1].map(shift => {
    lean = Lean { shift, height: stories * 4_000_000 }
    standing(Reading { span: 3, lean, at: 0, is_estimate: stories > 1, is_lower_bound: false }, 200)
  })

  expect standings == [:not_seen_over, :not_ruled_out, :not_ruled_out, :over]
}

test "a lower bound is either over the limit or not ruled out" {
  reading = Reading { ..readings()[0], is_lower_bound: true }
  expect standing(reading, 200) == :over and standing(reading, 50) == :not_ruled_out
}
