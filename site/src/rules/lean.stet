// How far a span leaned, which engineers call its story drift ratio.
import ./network { Network }
import ./recording { Recording }
import ./sampling { Instant }
import ./tower { Span, elevation_mm }

// The N of a limit of 1/N, which is how leans are written in Japan.
pub type Limit = Int where 1 <= it <= 100_000

// Reads "200" or "1/200", also in the full-width characters that a Japanese keyboard may type.
pub fn parse_limit(typed: Str) -> Limit? {
  var plain = typed.replace("\u{ff0f}", "/")
  for digit in 0..10 { plain = plain.replace("{Char(0xFF10 + digit)}", "{digit}") }
  entry = plain.trim()
  Limit.of(try (entry.strip_prefix("1/") else entry).to_int())
}

// How far one floor was to the side of another, and how far above it, in micrometers.
pub data Lean { shift: Int, height: Int } where height >= 1_000_000

// The N of 1/N. Rounding it down makes it agree with `is_over`: 1/199 is over 1/200, and 1/200
// isn't.
pub fn Lean.one_in(self) -> Int {
  spec distance = if @shift == 0 { 1 } else { @shift.abs() }
  claim result * distance <= @height < (result + 1) * distance

  @height / max(@shift.abs(), 1)
}

pub fn Lean.is_over(self, limit: Limit) -> Bool {
  claim result == (@shift.abs() * limit > @height)

  @one_in() < limit
}

pub fn Lean.ratio(self) -> F64 { F64(@shift) / F64(@height) }

// The number of instants, from the start, at which both floors' places are known.
fn shared_count(lower: Recording, upper: Recording) -> Size {
  min(lower.movement.size, upper.movement.size)
}

// Every lean is worked out here, from a single instant. Two floors reach their own peaks at
// different times, so the difference of those peaks means nothing.
fn lean_between(lower: Recording, upper: Recording, instant: Instant) -> Lean {
  require lower.floor < upper.floor and instant < shared_count(lower, upper)

  Lean {
    shift: upper.movement[instant] - lower.movement[instant],
    height: height_between(lower, upper),
  }
}

fn height_between(lower: Recording, upper: Recording) -> Int {
  (elevation_mm(upper.floor) - elevation_mm(lower.floor)) * 1000
}

// A span's lean at each instant, until one of the two sensors around it saturates.
pub fn history(network: Network, span: Span) -> List<Lean> {
  spec below = network.below(span)
  spec above = network.above(span)
  claim result.size == min(below.movement.size, above.movement.size)
  claim every instant, lean in result {
    lean.shift == above.movement[instant] - below.movement[instant]
      and lean.height == (elevation_mm(above.floor) - elevation_mm(below.floor)) * 1000
  }

  lower = network.below(span)
  upper = network.above(span)
  List.filled_by(shared_count(lower, upper), instant => lean_between(lower, upper, instant))
}

pub fn lean_at(network: Network, span: Span, instant: Instant) -> Lean? {
  claim result == history(network, span).get(instant)

  lower = network.below(span)
  upper = network.above(span)
  if instant < shared_count(lower, upper) { lean_between(lower, upper, instant) } else { none }
}

// The most that a span was seen to lean.
pub data Reading {
  key span: Span,
  lean: Lean,
  at: Instant,
  is_estimate: Bool,
  is_lower_bound: Bool,
}

// A lean with its labels, which is of no one span or instant.
pub data Figure { lean: Lean, is_estimate: Bool, is_lower_bound: Bool }

// A shift can read low by this much of the true one, and these micrometers more.
const error_percent = 8
const error_shift = 330

// Whether the span could be over the limit, going by a reading that may be low. An estimate doesn't
// say how the stories between its sensors shared the shift, so any one of them may have taken it
// all.
pub fn Reading.may_be_over(self, limit: Limit) -> Bool {
  story_height = (elevation_mm(@span + 1) - elevation_mm(@span)) * 1000
  @is_lower_bound
    or 100 * (@lean.shift.abs() + error_shift) * limit > (100 - error_percent) * story_height
}

pub fn read_span(network: Network, span: Span) -> Reading {
  spec below = network.below(span)
  spec above = network.above(span)
  spec known_count = min(below.movement.size, above.movement.size)
  claim result.span == span
  claim result.lean.height == (elevation_mm(above.floor) - elevation_mm(below.floor)) * 1000
  claim if known_count == 0 {
    result.lean.shift == 0
  } else {
    result.at < known_count
      and result.lean.shift == above.movement[result.at] - below.movement[result.at]
  }

  claim every instant in 0..known_count {
    (above.movement[instant] - below.movement[instant]).abs() <= result.lean.shift.abs()
  }

  claim result.is_estimate == not (network.has_sensor(span) and network.has_sensor(span + 1))
  claim result.is_lower_bound == (below.is_saturated() or above.is_saturated())

  lower = network.below(span)
  upper = network.above(span)
  var peak = Lean { shift: 0, height: height_between(lower, upper) }
  var at: Instant = 0
  for instant in 0..shared_count(lower, upper) {
    lean = lean_between(lower, upper, instant)
    if lean.shift.abs() > peak.shift.abs() { (peak, at) = (lean, instant) }
  }

  Reading {
    span,
    lean: peak,
    at,
    is_estimate: upper.floor - lower.floor > 1,
    is_lower_bound: lower.is_saturated() or upper.is_saturated(),
  }
}
