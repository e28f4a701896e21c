// Records whose answers can be worked out by hand.
import math { tau }
import ./recording { Recording }
import ./sampling { sample_count, seconds, step_seconds }
import ./tower { Floor }

// A sway that swells smoothly until 60 s, when it has a crest, and then dies away.
fn place(time: F64, period: F64) -> F64 {
  (-((time - 60.0) / 10.0).powi(2)).exp() * (tau * (time - 60.0) / period).cos()
}

pub fn swaying(
  floor: Floor,
  centimeters: F64,
  period: F64 = 1.0,
  range_gal: Int = 2000,
) -> Recording {
  range = range_gal * 1000
  shaking = List.filled_by(sample_count, i => {
    bend = place(seconds(i - 1), period)
      - 2.0 * place(seconds(i), period)
      + place(seconds(i + 1), period)
    (1000.0 * centimeters * bend / step_seconds.powi(2)).round().to_int_clamped(-range, range)
  })

  Recording(floor, range, shaking)
}
