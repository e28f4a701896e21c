// Lets planners see what they'd have learned from the same quake with other sensors.
import widgets/dialog
import ../drill/sensors
import ../rules/tower { basement, floor_name, roof }
import ../state/drill

pub view SensorDialog(on.close) {
  live estimates = drill.readings.count(reading => reading.is_estimate)
  live saturated = drill.network.recordings.count(recording => recording.is_saturated())

  <dialog.Dialog aria-label="Sensors" on.close={on.close()}>
    <div class="stack">
      <h2>"Record the same quake with other sensors"</h2>
      <p class="note">
        "A span is measured only if it has a sensor on both of its floors. The basement and the roof always have one."
      </p>
      <div class="floors" role="group" aria-label="Floors with a sensor">
        for floor in basement..=roof {
          <button
            aria-pressed={drill.network.has_sensor(floor)}
            disabled={floor == basement or floor == roof}
            on.click={drill.toggle_sensor(floor)}
          >
            {floor_name(floor)}
          </button>
        }
      </div>
      <label class="inline">
        "They saturate at"
        <select value={drill.range_gal} on.change={drill.set_range(value)}>
          for gal in sensors.ranges_gal { <option value={gal}>"±{gal} gal"</option> }
        </select>
      </label>
      <p role="status">
        "{(roof - @estimates).with_noun("span", "spans")} measured, {@estimates} estimated. {@saturated.with_noun("sensor", "sensors")} saturated."
      </p>
      <div class="row">
        <button on.click={drill.fit_every_floor()}>"Every floor"</button>
        <button on.click={drill.restore_sensors()}>"As installed"</button>
        <button class="primary end" on.click={on.close()}>"Done"</button>
      </div>
    </div>
  </dialog.Dialog>
}
