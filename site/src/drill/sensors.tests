// These hold the analysis to the simulation's own answer, which it never sees.
import ../rules/lean { read_span }
import ../rules/ranking { rank }
import ../rules/sampling { per_second, quiet_count }
import ../rules/signal
import ./answer_key { AnswerKey, DrawnNumber }
import ./quake { Quake, ground_shaking }
import ./structure { respond }

test "a number repeats its quake, and another gives a different one" {
  expect ground_shaking(:beneath, 7) == ground_shaking(:beneath, 7)
  expect ground_shaking(:beneath, 7) != ground_shaking(:beneath, 8)
}

test "with a sensor on every floor, each lean is close to the true one" {
  key = AnswerKey(each(Quake.all), each(1..4))
  expect rank(record(key.response, every_floor, 2000, key.number))
    .all(reading => not reading.is_estimate and not reading.is_lower_bound)
  expect key.faults(every_floor, 2000) == []
}

test "however badly the sensors saturate, a lower bound doesn't overstate the true lean" {
  (quake, range_gal) = each((Quake.beneath, 500), (Quake.beneath, 100), (Quake.trough, 250))
  key = AnswerKey(quake, 1)
  expect read_span(record(key.response, every_floor, range_gal, 1), 20).is_lower_bound
  expect key.faults(every_floor, range_gal) == []
}

test "in any drill, every reading is close to the true lean, and no span that's over goes unlisted" (
  quake: Quake,
  number: DrawnNumber,
) {
  expect AnswerKey(quake, number).faults_with_any_sensors() == []
}

// A search of all the drills found these, which have the largest errors or the smallest lean. A
// small loss of accuracy shows here first.
test "the same goes for the hardest drills" {
  (quake, number) = each(
    (Quake.offshore, 6674),
    (Quake.offshore, 7562),
    (Quake.offshore, 4548),
    (Quake.offshore, 2164),
    (Quake.beneath, 4914),
    (Quake.beneath, 5964),
    (Quake.beneath, 7725),
    (Quake.beneath, 4632),
    (Quake.beneath, 6707),
    (Quake.beneath, 2816),
    (Quake.trough, 6290),
    (Quake.trough, 3449),
  )

  expect AnswerKey(quake, number).faults_with_any_sensors() == []
}

// The allowance is for the worst lean of all, so this catches a small error that they all share.
test "in a strong quake, the leans as a whole read neither high nor low" {
  var shares = List<F64>()
  quake = each(Quake.beneath, Quake.trough)
  for number in 1..=20 {
    response = respond(ground_shaking(quake, number), number)
    for reading in rank(record(response, every_floor, 2000, number)) {
      shares.push(reading.lean.ratio().abs() / response.peak_leans[reading.span])
    }
  }

  expect shares.sorted()[shares.size / 2].is_near(1.0, 0.01)
}

test "a lean of under a millimeter can read 42% high, because of the sensors and not the filter" {
  response = respond(ground_shaking(:offshore, 11), 11)
  true_lean = response.peak_leans[0]
  recorded = read_span(record(response, every_floor, 2000, 11), 0)
  expect (recorded.lean.ratio().abs() / true_lean).is_near(1.42, 0.01)

  flawless = every_floor.map(floor => {
    Recording(floor, 2_000_000, response.shaking[floor].map(gal => in_milligal(gal)))
  })

  expect (read_span(Network(flawless), 0).lean.ratio().abs() / true_lean).is_near(1.0, 0.03)
}

fn in_milligal(gal: F64) -> Int { (gal * 1000.0).round().to_int_clamped() }

test "the basement and the roof are always recorded, and each floor just once, in order" {
  response = respond(ground_shaking(:offshore, 1), 1)
  network = record(response, [9, 3, 9], 500, 1)
  expect network.recordings.map(recording => Int(recording.floor)) == [0, 3, 9, 21]
}

// The drift filter relies on the next two.
test "no made-up sensor's zero creeps faster than the filter is tested for" (number: DrawnNumber) {
  still = Response {
    shaking: List.filled(roof + 1, List.filled(sample_count, 0.0)),
    peak_leans: List.filled(roof, 0.0),
  }

  // Means over 20 s leave little of the hiss.
  var fastest = 0.0
  for recording in record(still, every_floor, 500, number).recordings {
    zeros = recording.shaking.chunks(20 * per_second).map(part => F64(part.sum()) / F64(part.size))
    for i in 2..zeros.size {
      fastest = max(fastest, (zeros[i] - zeros[i - 2]).abs() / 40_000.0)
    }
  }

  expect 0.5 * fastest_creep < fastest < 1.5 * fastest_creep
}

test "every drill begins with the tower all but still" (quake: Quake, number: DrawnNumber) {
  for gal in respond(ground_shaking(quake, number), number).shaking {
    expect signal.largest_size(gal[..quiet_count]) < 1.0
  }
}
