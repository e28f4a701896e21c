// All the sensors share one clock, so a position in one record is the same instant in every other.

pub const per_second = 50
pub const sample_count = 120 * per_second
pub const last_instant = sample_count - 1
pub const step_seconds = 1.0 / F64(per_second)

// Each record begins with this many samples from before the quake.
pub const quiet_count = 20 * per_second

pub type Instant = Int where 0 <= it < sample_count

pub fn seconds(samples: Int) -> F64 { F64(samples) / F64(per_second) }

pub fn nearest_instant(position: F64) -> Instant {
  position.round().to_int_clamped(0, last_instant)
}

expect seconds(125) == 2.5
expect [nearest_instant(-3.0), nearest_instant(7.6), nearest_instant(1e9)] == [0, 8, 5999]
