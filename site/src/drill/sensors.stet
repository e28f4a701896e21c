// Makes imperfect records of the simulated tower.
import ../rules/network { Network }
import ../rules/recording { Recording }
import ../rules/sampling { sample_count, seconds }
import ../rules/tower { Floor, basement, roof }
import ./noise
import ./structure { Response }

pub const every_floor: List<Floor> = List.filled_by(roof + 1, floor => floor)
pub const ranges_gal = [250, 500, 1000, 2000]
pub const usual_floors: List<Floor> = [1, 2, 6, 11, 12, 15, 19]
pub const usual_range_gal = 500

// A sensor's zero wanders this far each way, and takes this long for each radian of its swing.
const wander_gal = 0.002
const wander_seconds = 60.0

// In gal a second. The drift filter is tested against this.
pub const fastest_creep = wander_gal / wander_seconds

// The streams of noise below this one are the quake's.
const first_stream = 100

// The records from the basement, the roof and these floors.
pub fn record(response: Response, floors: [Floor], range_gal: Int, number: Int) -> Network {
  var recordings = List<Recording>()
  for floor in basement..=roof {
    if floor == basement or floor == roof or floors.has(floor) {
      recordings.push(record_floor(response.shaking[floor], floor, range_gal * 1000, number))
    }
  }

  Network(recordings)
}

// A sensor hisses, its zero is off and wanders, and it reads nothing beyond its range.
fn record_floor(gal: [F64], floor: Floor, range: Int, number: Int) -> Recording {
  hiss = noise.white(sample_count, number, first_stream + floor)
  (offset, phase) = (0.02 * hiss[0], 2.0 * hiss[1])
  shaking = List.filled_by(sample_count, i => {
    error = offset + wander_gal * (phase + seconds(i) / wander_seconds).sin() + 0.002 * hiss[i]
    ((gal[i] + error) * 1000.0).round().to_int_clamped(-range, range)
  })

  Recording(floor, range, shaking)
}
