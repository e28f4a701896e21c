import ./samples { swaying }

fn with_spikes() -> Recording {
  var shaking = List.filled(sample_count, 0)
  shaking[2000] = 400
  shaking[2010] = -499
  shaking[3000] = -500
  Recording(3, 500, shaking)
}

test "peak shaking counts both directions and both ends" {
  recording = with_spikes()
  expect recording.peak_shaking(2000, 2009)
    == PeakShaking { milligal: 400, at: 2000, is_lower_bound: false }
  expect recording.peak_shaking(0, 2010)
    == PeakShaking { milligal: 499, at: 2010, is_lower_bound: false }
}

test "a peak at the sensor's range is a lower bound, and the movement ends there" {
  recording = with_spikes()
  expect recording.peak_shaking(0, 5999)
    == PeakShaking { milligal: 500, at: 3000, is_lower_bound: true }
  expect recording.is_saturated() and recording.movement.size == 3000
}

test "until it saturates, a sensor gives the same movement as a better one" {
  clipped = swaying(3, 10.0, range_gal: 200)
  expect clipped.is_saturated()
  expect clipped.movement == swaying(3, 10.0).movement[..clipped.movement.size]
}

test "a sensor that's saturated from the start has no movement" {
  expect Recording(3, 500, List.filled(sample_count, 500)).movement.is_empty()
}
