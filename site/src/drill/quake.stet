// Makes up the ground's shaking.
import ../rules/sampling { quiet_count, sample_count, seconds }
import ../rules/signal { high_pass, largest_size, low_pass }
import ./noise

pub table Quake | title: Str      | summary: Str {
  offshore      | "Off Ibaraki"   | "A moderate quake at sea, which rattles the tower."
  beneath       | "Under Tokyo"   | "A short, violent jolt from right below the city."
  trough        | "Nankai Trough" | "A distant giant, whose slow waves match the tower's own sway."
}

// One kind of wave. It arrives `delay` seconds into the quake, and is strongest `rise` seconds
// later.
data Wave { delay: F64, rise: F64, hertz: F64, peak_gal: F64 }

// Each quake has a quick first tremor, then its main shaking, and then slow surface waves.
fn waves(quake: Quake) -> List<Wave> {
  match quake {
    :offshore => [
      Wave { delay: 0.0, rise: 3.0, hertz: 5.0, peak_gal: 14.0 },
      Wave { delay: 10.0, rise: 5.0, hertz: 1.8, peak_gal: 75.0 },
      Wave { delay: 14.0, rise: 9.0, hertz: 0.5, peak_gal: 8.0 },
    ]
    :beneath => [
      Wave { delay: 0.0, rise: 2.0, hertz: 6.0, peak_gal: 70.0 },
      Wave { delay: 4.0, rise: 4.0, hertz: 1.5, peak_gal: 300.0 },
      Wave { delay: 5.0, rise: 6.0, hertz: 0.5, peak_gal: 60.0 },
    ]
    :trough => [
      Wave { delay: 0.0, rise: 7.0, hertz: 3.0, peak_gal: 10.0 },
      Wave { delay: 10.0, rise: 10.0, hertz: 1.2, peak_gal: 60.0 },
      Wave { delay: 14.0, rise: 16.0, hertz: 0.42, peak_gal: 64.0 },
    ]
  }
}

// The traffic's faint trembling, which lets the tower's rhythm be read while it stands still.
const city_hum_gal = 0.15

// The ground's acceleration in gal. A drill's number always gives the same one.
pub fn ground_shaking(quake: Quake, number: Int) -> List<F64> {
  var ground = rumble(0.8, number, 0).map(sample => sample * city_hum_gal)
  for index, wave in waves(quake) {
    var samples = rumble(wave.hertz, number, index + 1)
    for i in 0..sample_count { samples[i] *= wave.strength(seconds(i - quiet_count)) }
    scale = wave.peak_gal / largest_size(samples)
    for i, sample in samples { ground[i] += sample * scale }
  }

  ground
}

fn Wave.strength(self, time: F64) -> F64 {
  progress = max(time - @delay, 0.0) / @rise
  (progress * (1.0 - progress).exp()).powi(2)
}

// Noise around one frequency, with a peak of 1.
fn rumble(hertz: F64, number: Int, stream: Int) -> List<F64> {
  var samples = noise.white(sample_count, number, stream)
  for _ in 0..2 {
    samples = low_pass(high_pass(samples, hertz / 1.6), hertz * 1.6)
  }

  peak = largest_size(samples)
  samples.map(sample => sample / peak)
}
