// Turns samples into an SVG path, in a box whose middle line is at y = 0.
import ./viewport { Viewport }

pub const width = 10_000
pub const height = 2000
pub const top = -height / 2
pub const view_box = "0 {top} {width} {height}"

const most_buckets = 600

pub fn x(viewport: Viewport, instant: Int) -> Int {
  (viewport.fraction(instant) * F64(width)).round().to_int_clamped()
}

pub fn y(value: F64, full_scale: F64) -> Int {
  (F64(top) * value / full_scale).round().to_int_clamped()
}

// How far down the box a y is, for placing something that's outside the SVG.
pub fn percent_down(at: Int) -> F64 { 50.0 + F64(at) / (F64(height) / 100.0) }

// The two periods that are marked on the rhythm's lane, in tenths of a second.
pub data PeriodScale { low: Int, high: Int }

// It takes in every period, and has a least size so that noise doesn't look like a change.
pub fn PeriodScale.new(shortest: F64, longest: F64) -> PeriodScale {
  margin = max(0.3 - (longest - shortest), 0.0) / 2.0
  PeriodScale {
    low: (10.0 * (shortest - margin)).floor().to_int_clamped(),
    high: (10.0 * (longest + margin)).ceil().to_int_clamped(),
  }
}

// The marks are at ±750, which leaves room for their labels.
pub fn PeriodScale.y(self, period: F64) -> Int {
  y(10.0 * period - F64(@low + @high) / 2.0, F64(@high - @low) / 1.5)
}

// When there are more samples than pixels, each bucket keeps its lowest and its highest, so that
// zooming out never hides a peak.
pub fn path(samples: [F64], full_scale: F64, viewport: Viewport) -> Text {
  first = max(viewport.instant_at(0.0) - 1, 0)
  end = min(viewport.instant_at(1.0) + 2, samples.size)
  bucket = max((end - first) / most_buckets, 1)

  var points = List<Text>()
  for from in first..end by bucket {
    for i in extremes(samples, from, min(from + bucket, end)) {
      points.push("{x(viewport, i)},{y(samples[i], full_scale)}")
    }
  }

  if points.is_empty() { "" } else { "M{points.join(" ")}" }
}

fn extremes(samples: [F64], from: Int, end: Int) -> List<Int> {
  var lowest = from, highest = from
  for i in from..end {
    if samples[i] < samples[lowest] { lowest = i }
    if samples[i] > samples[highest] { highest = i }
  }

  if lowest == highest { [lowest] } else { [min(lowest, highest), max(lowest, highest)] }
}

expect path([0.0, 1.0, -2.0], 2.0, Viewport(0, 2000)) == "M0,0 100,-500 200,1000"
expect path([0.0, 1.0, -2.0], 2.0, Viewport(9000, 2000)) == ""

test "a spike of one sample still shows when the whole record does" {
  var samples = List.filled(6000, 0.0)
  samples[3003] = 1.0
  expect path(samples, 1.0, Viewport.whole()).contains(" 5005,-1000 ")
}

expect PeriodScale(2.13, 2.35) == PeriodScale { low: 20, high: 24 }
expect PeriodScale(2.12, 2.12) == PeriodScale { low: 19, high: 23 }
expect [2.0, 2.3, 2.6].map(period => PeriodScale(2.01, 2.59).y(period)) == [750, 0, -750]
