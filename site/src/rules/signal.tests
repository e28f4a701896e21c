import ./sampling { sample_count, seconds }

fn wave(hertz: F64) -> List<F64> {
  List.filled_by(sample_count, i => (tau * hertz * seconds(i)).sin())
}

fn settled_size(samples: [F64]) -> F64 { largest_size(samples[4000..]) }

test "a filter halves the power at its corner, and passes only its own side" {
  expect settled_size(low_pass(wave(1.0), 1.0)).is_near(0.707, 0.005)
  expect settled_size(high_pass(wave(1.0), 1.0)).is_near(0.707, 0.005)
  expect settled_size(low_pass(wave(0.1), 1.0)).is_near(1.0, 0.005)
  expect settled_size(high_pass(wave(0.1), 1.0)).is_near(0.01, 0.001)
}

test "an offset of a tenth of a gal drifts 5 m in 100 s, unless it's removed" {
  still = List.filled(sample_count, 0.1)
  expect drifting_movement(still)[5000].is_near(500.0, 0.001)
  expect largest_size(steady_movement(still)) < 0.001
}

// This zero creeps three times as fast as any in a drill.
test "100 gal every 2 s is a sway of 10.13 cm, even while the sensor's zero creeps" {
  shaking = wave(0.5)
  creeping = List.filled_by(sample_count, i => {
    swell = 1.0 / (1.0 + (40.0 - seconds(i)).exp())
    100.0 * swell * shaking[i] + 0.3 + 0.0001 * seconds(i)
  })

  expect settled_size(steady_movement(creeping)).is_near(10.13, 0.02)
}
