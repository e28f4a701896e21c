// The part of the record that the traces show. It counts in milliseconds, so that it pans smoothly.
import ./sampling { Instant, nearest_instant, per_second, sample_count }

const sample_ms = 1000 / per_second
pub const record_ms = sample_count * sample_ms
pub const narrowest_ms = 2000

pub type Viewport { pub readonly from_ms: Int, pub readonly width_ms: Int }
  // No gesture can lose the record, or zoom in to nothing.
  claim @from_ms >= 0 and @width_ms >= narrowest_ms and @from_ms + @width_ms <= record_ms

// The nearest viewport that's inside the record.
pub fn Viewport.new(from_ms: Int, width_ms: Int) -> Viewport {
  width = width_ms.clamp(narrowest_ms, record_ms)
  Viewport { from_ms: from_ms.clamp(0, record_ms - width), width_ms: width }
}

pub fn Viewport.whole() -> Viewport { Viewport(0, record_ms) }

// Shows two instants, with twice their distance to spare on each side.
pub fn Viewport.around(first: Int, second: Int) -> Viewport {
  distance = second - first
  Viewport((first - 2 * distance) * sample_ms, 5 * distance * sample_ms)
}

// Where an instant is drawn, from 0 at the left edge to 1 at the right.
pub fn Viewport.fraction(self, instant: Int) -> F64 {
  F64(instant * sample_ms - @from_ms) / F64(@width_ms)
}

pub fn Viewport.percent(self, instant: Int) -> F64 { 100.0 * @fraction(instant) }

pub fn Viewport.shows(self, instant: Int) -> Bool { 0.0 <= @fraction(instant) <= 1.0 }

pub fn Viewport.instant_at(self, fraction: F64) -> Instant {
  // Pointing never picks an instant that's out of sight.
  claim @from_ms <= result * sample_ms <= @from_ms + @width_ms

  nearest = nearest_instant(F64(@from_ms + part(@width_ms, fraction)) / F64(sample_ms))
  nearest.clamp(@from_ms.ceil_div(sample_ms), (@from_ms + @width_ms) / sample_ms)
}

// Zooms in by `scale`, and keeps what's at `fraction` in place.
pub fn Viewport.zoomed(self, scale: F64, fraction: F64) -> Viewport {
  width = part(@width_ms, 1.0 / scale).clamp(narrowest_ms, record_ms)
  Viewport(@from_ms + part(@width_ms - width, fraction), width)
}

pub fn Viewport.panned(self, fraction: F64) -> Viewport {
  Viewport(@from_ms + part(@width_ms, fraction), @width_ms)
}

// Moves to put the instant at `fraction`, unless it's in sight already.
pub fn Viewport.revealing(self, instant: Instant, fraction: F64 = 0.5) -> Viewport {
  if @shows(instant) { return self }
  Viewport(instant * sample_ms - part(@width_ms, fraction), @width_ms)
}

fn part(ms: Int, fraction: F64) -> Int {
  (F64(ms) * fraction).round().to_int_clamped(-record_ms, record_ms)
}

// The round seconds to mark on the time axis.
pub fn Viewport.ticks(self) -> List<Int> {
  step = [1, 2, 5, 10].first_where(seconds => seconds * 8000 >= @width_ms) else 20
  List
    .filled_by(record_ms / 1000 / step + 1, i => i * step)
    .filter(second => @shows(second * per_second))
}
