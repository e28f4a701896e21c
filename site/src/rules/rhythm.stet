// The tower's natural period, which grows longer as it loses stiffness.
//
// Timing the roof alone would give the ground's rhythm during a quake. So each stretch of the
// record is fitted to a mass on a spring that's driven by the basement:
//   sway'' = -(2π / period)² × sway - damping × sway' - share × ground''
import math { dot, tau }
import ./recording { Recording, in_gal }
import ./sampling { Instant, per_second, quiet_count, sample_count, step_seconds }
import ./signal { high_pass, low_pass }

const stretch_count = 10 * per_second

// The filters ring for about this long after they start, and after a saturated sample.
const settling_count = 5 * per_second

// A sudden jolt doesn't move the tower as one mass, and a fit that explains less than this is
// dropped.
const least_explained = 0.98

// A stretch that ends as a jolt begins has under one sway to go by, which a wrong period can fit
// nearly as well as the right one.
const least_explained_at_onset = 0.998

// Measurements of an undamaged tower differ by less than this.
pub const noticeable_percent = 3

// The period in seconds, over the stretch that has `at` in its middle.
pub data Beat { at: Instant, period: F64? }

// One beat for each second. A beat has no period if it fits badly, or if a saturated sample could
// have touched it.
pub fn track(ground: Recording, top: Recording) -> List<Beat> {
  sway = first_mode(List.filled_by(sample_count, i => top.shaking[i] - ground.shaking[i]))
  (speed, drive) = (slope(sway), slope(slope(first_mode(ground.shaking))))
  pull = slope(speed)

  var beats = List<Beat>()
  for from in settling_count..sample_count - stretch_count by per_second {
    to = from + stretch_count
    period = if is_spoiled(ground, from, to) or is_spoiled(top, from, to) {
      none
    } else {
      fit_period(pull[from..to], sway[from..to], speed[from..to], drive[from..to])
    }

    beats.push(Beat { at: (from + to) / 2, period })
  }

  beats
}

pub fn period_at(beats: [Beat], instant: Instant) -> F64? {
  nearest = try beats.first_where(beat => (beat.at - instant).abs() <= per_second / 2)
  nearest.period
}

fn is_spoiled(recording: Recording, from: Instant, to: Instant) -> Bool {
  recording.peak_shaking(from - settling_count, to + 1).is_lower_bound
}

// Keeps the tower's slowest way of swaying, and drops the quicker ones.
fn first_mode(milligal: [Int]) -> List<F64> {
  var samples = high_pass(in_gal(milligal), 0.2)
  for _ in 0..4 { samples = low_pass(samples, 0.5) }
  samples
}

fn slope(samples: [F64]) -> List<F64> {
  last = samples.size - 1
  List.filled_by(samples.size, i => {
    (before, after) = (max(i - 1, 0), min(i + 1, last))
    (samples[after] - samples[before]) / (F64(after - before) * step_seconds)
  })
}

// A least-squares fit, of the parts of the pull and the sway that the speed and the drive don't
// explain.
fn fit_period(pull: [F64], sway: [F64], speed: [F64], drive: [F64]) -> F64? {
  own_drive = without(drive, speed)
  own_sway = without(without(sway, speed), own_drive)
  own_pull = without(without(pull, speed), own_drive)
  stiffness = -dot(own_pull, own_sway) / dot(own_sway, own_sway)
  explained = stiffness.powi(2) * dot(own_sway, own_sway) / dot(own_pull, own_pull)
  least = if is_onset(sway) { least_explained_at_onset } else { least_explained }
  if stiffness > 0.0 and explained >= least { tau / stiffness.sqrt() } else { none }
}

// Whether most of the swaying is in the last quarter of the stretch.
fn is_onset(sway: [F64]) -> Bool {
  ending = sway[sway.size * 3 / 4..]
  dot(ending, ending) > 0.7 * dot(sway, sway)
}

fn without(samples: [F64], other: [F64]) -> List<F64> {
  power = dot(other, other)
  share = if power > 0.0 { dot(samples, other) / power } else { 0.0 }
  List.filled_by(samples.size, i => samples[i] - share * other[i])
}

pub data Comparison { before: F64, after: F64 }
pub type Change = slower | quicker | none_seen

// Compares the quiet start with as long a stretch at the end. It's none if either can't be read.
pub fn compare(beats: [Beat]) -> Comparison? {
  reach = stretch_count / 2
  before = try median_period(beats.filter(beat => beat.at + reach <= quiet_count))
  after = try median_period(beats.filter(beat => beat.at - reach >= sample_count - quiet_count))
  Comparison { before, after }
}

fn median_period(beats: [Beat]) -> F64? {
  periods = beats.filter_map(beat => beat.period).sorted()
  periods.get(periods.size / 2)
}

pub fn Comparison.percent_longer(self) -> Int {
  (100.0 * (@after / @before - 1.0)).round().to_int_clamped()
}

// The mass stays the same, so the stiffness goes by the inverse square of the period.
pub fn Comparison.percent_softer(self) -> Int {
  (100.0 * (1.0 - (@before / @after).powi(2))).round().to_int_clamped()
}

pub fn Comparison.change(self) -> Change {
  percent = @percent_longer()
  if percent >= noticeable_percent { return :slower }
  if percent <= -noticeable_percent { :quicker } else { :none_seen }
}

pub type ShownSeconds = Decimal(2)

pub fn as_shown(period: F64) -> ShownSeconds {
  ShownSeconds.read(period.to_fixed(2)) else panic("a fitted period is finite")
}

// Whether a sway of this many samples contradicts the rhythm. It goes by the figures as they're
// shown, so that a planner who checks it gets the same answer.
pub fn is_far_from_rhythm(sway_count: Int, comparison: Comparison?) -> Bool {
  claim if comparison is none { not result }
  claim if comparison is some(found) {
    // These are all in hundredths of a second.
    sway = 2 * sway_count
    (before, after) = (as_shown(found.before).units, as_shown(found.after).units)
    result
      == ((100 * sway < 90 * before and 100 * sway < 90 * after)
        or (100 * sway > 110 * before and 100 * sway > 110 * after))
  }

  found = comparison else return false
  (before, after) = (as_shown(found.before), as_shown(found.after))
  sway = ShownSeconds.units(sway_count * 100 / per_second)
  sway * 10 < min(before, after) * 9 or sway * 10 > max(before, after) * 11
}
