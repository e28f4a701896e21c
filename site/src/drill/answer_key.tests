// The simulation's own answer to a drill, and how far a reading may be from it.
import ../rules/lean { Reading, read_span }
import ../rules/network { Network }
import ../rules/ranking { standing }
import ../rules/rhythm
import ../rules/sampling { per_second }
import ../rules/tower { Floor, Span, basement, elevation_mm, roof }
import ./quake { Quake, ground_shaking }
import ./sensors
import ./structure { Response, respond, true_period, true_places }

pub type DrawnNumber = Int where 1 <= it <= 9999

pub data AnswerKey { number: Int, response: Response, places: List<List<F64>> }

pub fn AnswerKey.new(quake: Quake, number: Int) -> AnswerKey {
  ground = ground_shaking(quake, number)
  AnswerKey { number, response: respond(ground, number), places: true_places(ground, number) }
}

// Removing the drift bends a peak by a share of itself, and the sensors' wandering zeros add up to
// a third of a millimeter. README.md gives these figures, and slow/every_drill.sh tries them on
// every drill.
fn allowed_error_mm(true_mm: F64, is_estimate: Bool) -> F64 {
  (if is_estimate { 0.1 } else { 0.08 }) * true_mm + 0.33
}

// The furthest that one floor was to the side of another, in the first `count` instants.
fn AnswerKey.furthest_mm(self, lower: Int, upper: Int, count: Int) -> F64 {
  (from, to) = (@places[lower], @places[upper])
  var furthest = 0.0
  for instant in 0..count {
    furthest = max(furthest, (to[instant] - from[instant]).abs())
  }

  10.0 * furthest
}

// Whether a span is on neither list, at the loosest limit that it really went over.
fn AnswerKey.goes_unlisted(self, reading: Reading) -> Bool {
  limit = (1.0 / @response.peak_leans[reading.span]).floor().to_int_clamped() + 1
  standing(reading, limit) == :not_seen_over
}

// What's wrong with a span's reading, if anything. An estimate answers for the average between its
// two sensors.
fn AnswerKey.fault(self, network: Network, span: Span) -> Text? {
  reading = read_span(network, span)
  (lower, upper) = (network.below(span), network.above(span))
  for sharing in lower.floor..upper.floor {
    if @goes_unlisted(Reading { ..reading, span: sharing }) {
      return "floors {lower.floor} and {upper.floor} leave span {sharing} unlisted"
    }
  }

  height_mm = F64(elevation_mm(upper.floor) - elevation_mm(lower.floor))
  read_mm = reading.lean.ratio().abs() * height_mm
  true_mm = if reading.is_estimate {
    @furthest_mm(lower.floor, upper.floor, @places[0].size)
  } else {
    @response.peak_leans[span] * height_mm
  }

  // A lower bound of nothing would always be true, so it has to reach what happened until just
  // before a sensor saturated.
  least_mm = if reading.is_lower_bound {
    seen_count = min(lower.movement.size, upper.movement.size)
    @furthest_mm(lower.floor, upper.floor, seen_count - per_second / 10)
  } else {
    true_mm
  }

  allowed = allowed_error_mm(true_mm, reading.is_estimate)
  if allowed >= true_mm {
    return "span {span} may read as nothing, and leaned {true_mm} mm"
  }

  if least_mm - allowed <= read_mm <= true_mm + allowed { return none }
  "floors {lower.floor} and {upper.floor} read {read_mm} mm, for {least_mm} to {true_mm} mm"
}

pub fn AnswerKey.faults(self, floors: [Floor], range_gal: Int) -> List<Text> {
  network = sensors.record(@response, floors, range_gal, @number)
  List.filled_by(roof, span => span).filter_map(span => @fault(network, span))
}

// A reading rests on two sensors, so trying each pair at each range covers every choice of sensors.
pub fn AnswerKey.faults_with_any_sensors(self) -> List<Text> {
  var faults = List<Text>()
  for range_gal in sensors.ranges_gal {
    all = sensors.record(@response, sensors.every_floor, range_gal, @number).recordings
    for lower in basement..roof {
      for upper in lower + 1..=roof {
        // Sensors that don't saturate record the same at any range.
        is_saturated = all[lower].is_saturated() or all[upper].is_saturated()
        if not is_saturated and range_gal != sensors.ranges_gal.max() { continue }

        kept = all.filter(recording => [basement, lower, upper, roof].has(recording.floor))
        if @fault(Network(kept), lower) is some(fault) { faults.push("±{range_gal} gal: {fault}") }
      }
    }
  }

  faults
}

// What's wrong with the rhythm, at any range. Cracks only slow the tower, so its period is always
// between the true ones from before the quake and after.
pub fn AnswerKey.rhythm_faults(self) -> List<Text> {
  before = true_period(List.filled(roof, 0.0), @number)
  after = true_period(@response.peak_leans, @number)
  var faults = List<Text>()
  for range_gal in sensors.ranges_gal {
    network = sensors.record(@response, [], range_gal, @number)
    beats = rhythm.track(network.below(basement), network.above(basement))
    for beat in beats {
      if beat.period is some(period) and not (0.95 * before <= period <= 1.05 * after) {
        faults.push("±{range_gal} gal: {period} s at {beat.at}, for {before} to {after} s")
      }
    }

    // A trace with no dots would never be wrong.
    is_saturated = network.recordings.any(recording => recording.is_saturated())
    if not is_saturated and beats.count(beat => beat.period is none) > beats.size / 2 {
      faults.push("±{range_gal} gal: most of the rhythm is unclear")
    }

    found = rhythm.compare(beats) else return ["±{range_gal} gal: there's no rhythm to compare"]
    if not (found.before / before).is_near(1.0, 0.02)
        or not (found.after / after).is_near(1.0, 0.02) {
      faults.push(
        "±{range_gal} gal: {found.before} and {found.after} s, for {before} and {after} s"
      )
    }
  }

  faults
}
