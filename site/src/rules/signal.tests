import ../drill/sensors { fastest_creep }
import ./sampling { sample_count, seconds }

fn wave(hertz: F64) -> List<F64> {
  List.filled_by(sample_count, i => (tau * hertz * seconds(i)).sin())
}

fn settled_size(samples: [F64]) -> F64 { largest_size(samples[4000..]) }

test "a filter halves the power at its corner, and passes only its own side" {
  expect settled_size(low_pass(wave(1.0), 1.0)).is_near(0.707, 0.005)
  expect settled_size(high_pass(wave(1.0), 1.0)).is_near(0.707, 0.005)
  expect settled_size(low_pass(wave(0.1), 1.0)).is_near(1.0, 0.005)
  expect settled_size(high_pass(wave(0.1), 1.0)).is_near(0.01, 0.001)
}

test "an offset of a tenth of a gal drifts 5 m in 100 s, unless it's removed" {
  still = List.filled(sample_count, 0.1)
  expect drifting_movement(still)[5000].is_near(500.0, 0.001)
  expect largest_size(steady_movement(still)) < 0.001
}

test "100 gal every 2 s is a sway of 10.13 cm, even while the sensor's zero creeps" {
  shaking = wave(0.5)
  creep = each(3.0, -3.0) * fastest_creep
  creeping = List.filled_by(sample_count, i => {
    swell = 1.0 / (1.0 + (40.0 - seconds(i)).exp())
    100.0 * swell * shaking[i] + 0.3 + creep * seconds(i)
  })

  expect settled_size(steady_movement(creeping)).is_near(10.13, 0.02)
}

// No drill is like this one, as sensors.tests checks. The filters get there, but take longer than a
// record lasts. It's the abrupt start that they're slow to forget, far more than the creep.
test "a sway that's there from the first sample, on a fast creep, needs 200 s to read true" {
  (creep, too_soon) = each((0.01, 16.78), (0.0, 17.11))
  movement = steady_movement(List.filled_by(2 * sample_count, i => {
    100.0 * (tau * 0.5 * seconds(i)).sin() + 0.3 + creep * seconds(i)
  }))

  expect largest_size(movement[10_000..]).is_near(10.13, 0.02)
  expect settled_size(movement[..sample_count]).is_near(too_soon, 0.02)
}
