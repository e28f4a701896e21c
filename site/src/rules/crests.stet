// Finds one sway in a trace, for the cursors to measure.
import ./sampling { Instant, per_second, sample_count }

// A crest is the highest sample for this far on each side. That's over half of the tower's period,
// so a ripple in a trough isn't one, and under a whole period, so each sway has one.
const reach = per_second * 3 / 2

// A steady sway has a crest within this of any instant, even at the ends of its record.
const furthest = 5 * per_second

// The two neighboring crests whose middle is nearest to a position, if any are close to it.
pub fn one_sway(samples: [F64], near: Int) -> (Int, Int)? {
  // A sway from another part of the record is never passed off as the one that was asked for.
  claim if result is some((first, second)) {
    first - 5 * per_second <= near <= second + 5 * per_second
  }

  var crests = List<Int>()
  for i in reach..samples.size - reach {
    if is_crest(samples, i) { crests.push(i) }
  }

  var sways = List<(Int, Int)>()
  for i in 1..crests.size { sways.push((crests[i - 1], crests[i])) }

  // A longer gap has skipped a crest, and would be timed as one slow sway.
  sways.retain(sway => sway.1 - sway.0 <= 2 * reach)
  sways.retain(sway => sway.0 - furthest <= near <= sway.1 + furthest)
  sways.min_by(sway => (sway.0 + sway.1 - 2 * near).abs())
}

fn is_crest(samples: [F64], at: Int) -> Bool {
  samples[at - reach..at].all(sample => sample < samples[at])
    and samples[at..at + reach].all(sample => sample <= samples[at])
}

test "a sway runs from crest to crest, and ripples don't count" {
  rippled = List.filled_by(1000, i => {
    phase = (3.6 * F64(i)).to_radians()
    phase.cos() + 0.3 * (4.0 * phase).cos()
  })

  expect one_sway(rippled, 410) == some((400, 500))
  expect one_sway(rippled, 1150) == some((800, 900))
  expect one_sway(rippled, 1151) is none
}

test "crests that are two sways apart aren't one sway" {
  var samples = List.filled(1000, 0.0)
  for crest in [200, 420, 530] { samples[crest] = 1.0 }
  expect one_sway(samples, 300) == some((420, 530))
}

expect one_sway([], 0) is none
expect one_sway(List.filled(1000, 0.0), 500) is none

test "a steady sway can be timed from any instant of its record" (near: Instant, start: u8) {
  period = each(106, 125, 144)
  samples =
    List.filled_by(sample_count, i => (360.0 * F64(i + start) / F64(period)).to_radians().cos())
  (first, second) = one_sway(samples, near) else panic("there's no sway")
  expect second - first == period
}
