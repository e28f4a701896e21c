// The tower's shape at one instant. It's only for the sketch, and no lean is worked out from it.
import ./network { Network }
import ./recording { in_centimeters }
import ./sampling { Instant }
import ./tower { Floor, elevation_mm, roof }

data Fix { floor: Floor, place: F64 }

// Where each floor was, in centimeters. A floor with no working sensor is put on the straight line
// between those around it, or else in line with the nearest.
pub fn places(network: Network, instant: Instant) -> List<F64> {
  fixes = network.recordings.filter_map(recording => {
    Fix { floor: recording.floor, place: in_centimeters(try recording.movement.get(instant)) }
  })

  List.filled_by(roof + 1, floor => place_among(fixes, floor))
}

fn place_among(fixes: [Fix], floor: Floor) -> F64 {
  below = fixes.last_where(fix => fix.floor <= floor) else return fixes.first()?.place else 0.0
  above = fixes.first_where(fix => fix.floor > floor) else return below.place
  base = elevation_mm(below.floor)
  share = F64(elevation_mm(floor) - base) / F64(elevation_mm(above.floor) - base)
  below.place + share * (above.place - below.place)
}

// The furthest that any floor moved, in centimeters.
pub fn reach(network: Network) -> F64 {
  var furthest = 0
  for recording in network.recordings {
    for place in recording.movement { furthest = max(furthest, place.abs()) }
  }

  in_centimeters(furthest)
}
