// The drill that's being rehearsed, and all that follows from it.
import ../drill/quake { Quake, ground_shaking }
import ../drill/sensors
import ../drill/structure { respond }
import ../rules/lean { Limit }
import ../rules/ranking { rank }
import ../rules/rhythm
import ../rules/tower { Floor }

const last_number = 9999

pub type DrillNumber = Int where 1 <= it <= last_number, "Enter a drill number from 1 to 9999."

pub var kind = Quake.beneath
pub var number: DrillNumber = 4
pub var limit: Limit = 200
pub var sensor_floors: List<Floor> = sensors.usual_floors
pub var range_gal = sensors.usual_range_gal

pub live truth = respond(ground_shaking(@kind, @number), @number)
pub live network = sensors.record(@truth, @sensor_floors, @range_gal, @number)
pub live readings = rank(@network)
pub live beats = rhythm.track(@network.at_basement(), @network.at_roof())
pub live rhythm_change = rhythm.compare(@beats)

// The rounds belong to one drill, so this is called through teams.stet.
pub fn choose(quake: Quake, chosen: DrillNumber) { (@kind, @number) = (quake, chosen) }

pub fn next_number() -> DrillNumber { @number % last_number + 1 }

pub fn set_limit(entered: Limit) { @limit = entered }

pub fn set_range(gal: Int) { @range_gal = gal }

pub fn toggle_sensor(floor: Floor) {
  if @sensor_floors.has(floor) {
    @sensor_floors.retain(other => other != floor)
  } else {
    @sensor_floors.push(floor)
  }
}

pub fn fit_every_floor() { @sensor_floors = sensors.every_floor }

pub fn restore_sensors() {
  @sensor_floors = sensors.usual_floors
  @range_gal = sensors.usual_range_gal
}
