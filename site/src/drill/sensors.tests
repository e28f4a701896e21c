// These hold the analysis to the simulation's own answer, which it never sees.
import ../rules/lean { read_span }
import ./quake { Quake, ground_shaking }
import ./structure { respond }

test "a number repeats its quake, and another gives a different one" {
  expect ground_shaking(:beneath, 7) == ground_shaking(:beneath, 7)
  expect ground_shaking(:beneath, 7) != ground_shaking(:beneath, 8)
}

// Removing the drift bends a peak by a few percent, and leaves up to a millimeter in a 4 m span.
fn allowed_error(true_lean: F64) -> F64 { 0.08 * true_lean + 1.0 / 4000.0 }

test "with a sensor on every floor, each lean is close to the true one" {
  (quake, number) = (each(Quake.offshore, Quake.beneath, Quake.trough), each(1..4))
  response = respond(ground_shaking(quake, number), number)
  network = record(response, every_floor, 2000, number)
  for span, true_lean in response.peak_leans {
    reading = read_span(network, span)
    expect not reading.is_estimate and not reading.is_lower_bound
    expect reading.lean.ratio().abs().is_near(true_lean, allowed_error(true_lean))
  }
}

test "however badly the sensors saturate, a lower bound doesn't overstate the true lean" {
  (quake, range_gal) = each((Quake.beneath, 500), (Quake.beneath, 100), (Quake.trough, 250))
  response = respond(ground_shaking(quake, 1), 1)
  network = record(response, every_floor, range_gal, 1)
  expect read_span(network, 20).is_lower_bound
  for span, true_lean in response.peak_leans {
    expect read_span(network, span).lean.ratio().abs() <= true_lean + allowed_error(true_lean)
  }
}

test "the basement and the roof are always recorded, and each floor just once, in order" {
  response = respond(ground_shaking(:offshore, 1), 1)
  network = record(response, [9, 3, 9], 500, 1)
  expect network.recordings.map(recording => Int(recording.floor)) == [0, 3, 9, 21]
}
