// The order in which to inspect the spans, and how each stands against the limit.
import ./lean { Limit, Reading, read_span }
import ./network { Network }
import ./sampling { Instant }
import ./tower { Span, elevation_mm, roof }

// No case means "safe", since a record can't show that.
pub table Standing | label: Str {
  over             | "Over the limit"
  not_ruled_out    | "Can't be ruled out"
  not_seen_over    | "Not seen over"
}

pub fn standing(reading: Reading, limit: Limit) -> Standing {
  claim (result == :over) == reading.lean.is_over(limit)

  // A saturated sensor never makes a span look as if it stayed under the limit.
  claim if reading.is_lower_bound { result != :not_seen_over }

  // Where the sensors saw the whole quake, doubt is cast just when their shift, with the most that
  // it can read low by, would put this one story over.
  claim if result != :over and not reading.is_lower_bound {
    (result == :not_ruled_out)
      == ((100 * reading.lean.shift.abs() + 33_000) * limit
        > 92 * (elevation_mm(reading.span + 1) - elevation_mm(reading.span)) * 1000)
  }

  if reading.lean.is_over(limit) { return :over }
  if reading.may_be_over(limit) { :not_ruled_out } else { :not_seen_over }
}

// Every span's reading, with the furthest lean first. In a tie, the lower span comes first.
pub fn rank(network: Network) -> List<Reading> {
  claim result.size == roof
  claim every span: Span { result.has(read_span(network, span)) }
  claim every reading in result { reading == read_span(network, reading.span) }
  claim every i in 1..result.size { result[i - 1].lean.one_in() <= result[i].lean.one_in() }

  var readings = List.filled_by(roof, span => read_span(network, span))
  readings.sort_by(reading => reading.lean.one_in())
  readings
}

// Spans that show the same lean share a place, since nothing was seen that tells them apart.
pub fn place_of(reading: Reading, readings: [Reading]) -> Int {
  1 + readings.count(other => other.lean.one_in() < reading.lean.one_in())
}

// A span that shows a further lean is never placed level with one that shows less, or behind it.
pub proof fn places_follow_figures(readings: [Reading], first: Reading, second: Reading) {
  require readings.has(first) and readings.has(second)
  claim (place_of(first, readings) < place_of(second, readings))
    == (first.lean.one_in() < second.lean.one_in())
}

pub fn spans_that_are(wanted: Standing, readings: [Reading], limit: Limit) -> List<Reading> {
  claim every reading in readings { result.has(reading) == (standing(reading, limit) == wanted) }
  claim every listed in result { readings.has(listed) }

  // The headline counts the list, so no span may be on it twice.
  claim result.size == readings.count(reading => standing(reading, limit) == wanted)

  readings.filter(reading => standing(reading, limit) == wanted)
}

// The harm to avoid is a team that isn't sent. If the sensors around a span were ever too far out
// of line, that span is on the list.
pub proof fn no_span_is_missed(network: Network, limit: Limit, span: Span, instant: Size) {
  spec below = network.below(span)
  spec above = network.above(span)

  require instant < below.movement.size and instant < above.movement.size
  require (above.movement[instant] - below.movement[instant]).abs() * limit
    > (elevation_mm(above.floor) - elevation_mm(below.floor)) * 1000

  claim any listed in spans_that_are(:over, rank(network), limit) { listed.span == span }

  // The peak is no less than that instant's lean, so it's over too.
  reading = read_span(network, span)
  prove reading.lean.shift.abs() >= (above.movement[instant] - below.movement[instant]).abs()
  prove reading.lean.is_over(limit)
  prove rank(network).has(reading)
}

// Another is a span that's passed over because its sensors stopped seeing. If either saturated, the
// span is on one of the two lists.
pub proof fn no_blind_span_is_dropped(
  network: Network,
  limit: Limit,
  span: Span,
  instant: Instant,
) {
  spec below = network.below(span)
  spec above = network.above(span)
  spec readings = rank(network)

  require below.shaking[instant].abs() >= below.range or above.shaking[instant].abs() >= above.range

  claim (any listed in spans_that_are(:over, readings, limit) { listed.span == span })
    or (any listed in spans_that_are(:not_ruled_out, readings, limit) { listed.span == span })
}

// A third is a span that's passed over because its sensors read low, or averaged it with others. If
// it really shifted by more than the limit allows, and they saw 92% of that less 0.33 mm, it's on
// one of the two lists.
pub proof fn no_understated_span_is_dropped(
  network: Network,
  limit: Limit,
  span: Span,
  true_shift: Int,
) {
  spec reading = read_span(network, span)
  spec readings = rank(network)

  require true_shift * limit > (elevation_mm(span + 1) - elevation_mm(span)) * 1000
  require 100 * reading.lean.shift.abs() >= 92 * true_shift - 33_000

  claim spans_that_are(:over, readings, limit).has(reading)
    or spans_that_are(:not_ruled_out, readings, limit).has(reading)
}

// The last is a team that's wasted. A span is listed as over only if its sensors really were too
// far out of line, at the instant that's given for it.
pub proof fn no_span_is_listed_for_nothing(network: Network, limit: Limit, listed: Reading) {
  spec below = network.below(listed.span)
  spec above = network.above(listed.span)

  require spans_that_are(:over, rank(network), limit).has(listed)

  claim listed.at < below.movement.size and listed.at < above.movement.size
  claim (above.movement[listed.at] - below.movement[listed.at]).abs() * limit
    > (elevation_mm(above.floor) - elevation_mm(below.floor)) * 1000
}
