// Filters and integration. Each only looks back in time, so a bad sample can't spoil earlier ones.
import math { tau }
import ./sampling { quiet_count, step_seconds }

// Anything slower than this is taken for a sensor's drift. The tower sways 30 times as fast.
const drift_hertz = 0.015

type Pass = low | high

// A second-order Butterworth filter.
fn filter(samples: [F64], pass: Pass, hertz: F64) -> List<F64> {
  warped = (tau * hertz * step_seconds / 2.0).tan()
  damping = F64(2).sqrt()
  var band_state = 0.0, low_state = 0.0, filtered = List<F64>()
  for sample in samples {
    high =
      (sample - (damping + warped) * band_state - low_state) / (1.0 + warped * (damping + warped))
    band = band_state + warped * high
    low = low_state + warped * band
    band_state = band + warped * high
    low_state = low + warped * band
    filtered.push(if pass == :low { low } else { high })
  }

  filtered
}

pub fn low_pass(samples: [F64], hertz: F64) -> List<F64> { filter(samples, :low, hertz) }

pub fn high_pass(samples: [F64], hertz: F64) -> List<F64> { filter(samples, :high, hertz) }

// The running integral, by the trapezoid rule.
fn integrate(rates: [F64]) -> List<F64> {
  var total = 0.0, totals = List<F64>()
  for i, rate in rates {
    if i > 0 { total += (rates[i - 1] + rate) / 2.0 * step_seconds }
    totals.push(total)
  }

  totals
}

// Turns gal into centimeters with the drift left in, so that a tiny offset grows into meters.
pub fn drifting_movement(gal: [F64]) -> List<F64> { integrate(integrate(gal)) }

// Turns gal into centimeters. The quiet start gives the sensor's offset, and the filters take out
// the slow wandering of its zero.
pub fn steady_movement(gal: [F64]) -> List<F64> {
  claim result.size == gal.size

  quiet = gal[..min(quiet_count, gal.size)]
  offset = math.sum(quiet) / F64(quiet.size)
  velocity = integrate(high_pass(gal.map(sample => sample - offset), drift_hertz))
  integrate(high_pass(velocity, drift_hertz))
}

pub fn largest_size(samples: [F64]) -> F64 {
  var largest = 0.0
  for sample in samples { largest = max(largest, sample.abs()) }
  largest
}
