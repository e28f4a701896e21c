import ../drill/answer_key { AnswerKey, DrawnNumber }
import ../drill/quake { Quake, ground_shaking }
import ../drill/sensors
import ../drill/structure { respond }
import ./samples { swaying }

fn ringing(before: F64, after: F64) -> List<Int> {
  List.filled_by(sample_count, i => {
    period = if i < 3000 { before } else { after }
    (9000.0 * (tau * sampling.seconds(i) / period).sin()).to_int_clamped()
  })
}

fn beats_of(shaking: [Int]) -> List<Beat> { track(swaying(0, 0.0), Recording(21, 10_000, shaking)) }

test "a roof that slows from 2 s to 2.5 s is 25% slower and 36% softer" {
  found = compare(beats_of(ringing(2.0, 2.5))) else panic("there's no rhythm")
  expect found.before.is_near(2.0, 0.01) and found.after.is_near(2.5, 0.01)
  expect (found.percent_longer(), found.percent_softer()) == (25, 36)
}

test "a change of under 3% isn't reported" {
  changes = [1.94, 1.96, 2.04, 2.06].map(after => Comparison { before: 2.0, after }.change())
  expect changes == [:quicker, :none_seen, :none_seen, :slower]
}

// Each pair is shown as 2.00 s and 2.20 s, so the edges are at 1.80 s and 2.42 s.
test "a sway is far from the rhythm only beyond 90% and 110% of the figures that are shown" {
  (before, after) = each((2.0, 2.2), (2.2, 2.0), (2.004, 2.196), (1.996, 2.204))
  expect [89, 90, 105, 121, 122].map(count => is_far_from_rhythm(count, Comparison {
    before,
    after,
  })) == [true, false, false, false, true]
}

expect not is_far_from_rhythm(1, none)

test "the beats around a saturated sample have no period" {
  var shaking = ringing(2.0, 2.0)
  shaking[2025] = 10_000
  missing = beats_of(shaking).filter(beat => beat.period is none)
  expect missing.map(beat => beat.at / per_second) == List.filled_by(15, i => 36 + i)
}

test "a still or wholly saturated record has no rhythm" {
  expect compare(beats_of(List.filled(sample_count, each(0, 10_000)))) is none
}

fn simulated_beats(quake: Quake, number: Int) -> List<Beat> {
  network = sensors.record(respond(ground_shaking(quake, number), number), [], 500, number)
  track(network.recordings[0], network.recordings[1])
}

// The sound tower's springs and masses have a period of 2.13 to 2.14 s, by where its weak span is.
test "a quake that cracks nothing leaves the rhythm as it was, even during the shaking" {
  beats = simulated_beats(:offshore, each(1..7))
  expect compare(beats)?.change() == :none_seen
  expect beats.filter_map(beat => beat.period).all(period => period.is_near(2.135, 0.06))
}

test "a quake that cracks the tower slows it" {
  expect compare(simulated_beats(each(Quake.beneath, Quake.trough), 4))?.change() == :slower
}

test "a quiet start that's mostly quick vibrations still has a rhythm" {
  expect compare(simulated_beats(:offshore, 11))?.change() == :none_seen
}

// A story begins to crack at a lean of 1/300.
test "any drill has a rhythm to compare, which changes only if the tower cracked" (
  quake: Quake,
  number: DrawnNumber,
) {
  response = respond(ground_shaking(quake, number), number)
  has_cracked = response.peak_leans.any(lean => lean > 1.0 / 300.0)
  for range_gal in sensors.ranges_gal {
    [ground, top] =
      sensors.record(response, [], range_gal, number).recordings else panic("there are two sensors")
    found = compare(track(ground, top)) else panic("there's no rhythm")
    expect found.before.is_near(2.135, 0.06)
    expect found.change() == :none_seen or (has_cracked and found.change() == :slower)
  }
}

test "the first jolt of the main shaking isn't taken for a quicker tower" {
  (quake, number) = each((Quake.offshore, 607), (Quake.beneath, 237))
  periods = simulated_beats(quake, number).filter_map(beat => beat.period)
  expect periods.filter(period => period < 2.135 - 0.06) == []
}

test "in any drill, the running rhythm and its comparison are close to the tower's true period" (
  quake: Quake,
  number: DrawnNumber,
) {
  expect AnswerKey(quake, number).rhythm_faults() == []
}

// A search of all the drills found these, whose periods are the hardest to get right.
test "so are those of the hardest drills" {
  (quake, number) = each(
    (Quake.beneath, 2738),
    (Quake.beneath, 4080),
    (Quake.beneath, 2124),
    (Quake.beneath, 3275),
    (Quake.offshore, 2694),
    (Quake.offshore, 5444),
    (Quake.offshore, 8542),
    (Quake.trough, 9694),
    (Quake.trough, 4860),
  )

  expect AnswerKey(quake, number).rhythm_faults() == []
}
