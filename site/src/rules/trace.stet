// The three stages at which a record can be looked at.
import ./recording { Recording, in_centimeters, in_gal }
import ./signal { drifting_movement, largest_size }
import ./viewport { Viewport }

pub table Stage | title: Str   | unit: Str | summary: Str {
  shaking       | "Shaking"    | "gal"     | "Acceleration, as it was recorded."
  drifting      | "With drift" | "cm"      | "Integrated as it is, a sensor's tiny error walks the floor away."
  movement      | "Movement"   | "cm"      | "Where each floor was, with the drift removed."
}

pub fn samples(recording: Recording, stage: Stage) -> List<F64> {
  match stage {
    :shaking => in_gal(recording.shaking)
    :drifting => drifting_movement(in_gal(recording.shaking[..recording.movement.size]))
    :movement => recording.movement.map(in_centimeters)
  }
}

// The traces share one scale, which fits the part that's in sight.
pub fn full_scale(traces: [List<F64>], viewport: Viewport) -> F64 {
  (first, end) = (viewport.instant_at(0.0), viewport.instant_at(1.0) + 1)
  var largest = 0.01
  for trace in traces {
    largest = max(largest, largest_size(trace[min(first, trace.size)..min(end, trace.size)]))
  }

  largest
}
