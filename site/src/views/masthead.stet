import icons { Icon }
import ../drill/quake { Quake }
import ../state/drill { DrillNumber }
import ../state/layout
import ../state/teams
import ./help { Help }
import ./sensor_dialog { SensorDialog }

action enter_number(number: DrillNumber) {
  restart if running

  // A question moves nothing, and has to come before a click that would end the drill.
  if not teams.plan.is_under_way() and layout.is_list_pressed() { await layout.wait_for_click() }
  layout.hold_during_press()
  teams.choose_drill(drill.kind, number)
}

pub view Masthead() {
  var shows_sensors = false
  var shows_help = false

  <header class="masthead dark" id="top">
    <hgroup>
      <h1>"How the Building Swayed"</h1>
      <p>"A drill with made-up records. {drill.kind.summary}"</p>
    </hgroup>
    <div class="row">
      <div class="segmented" role="group" aria-label="Quake">
        for kind in Quake.all {
          <button
            aria-pressed={kind == drill.kind}
            on.click={teams.choose_drill(kind, drill.number)}
          >
            {kind.title}
          </button>
        }
      </div>
      <label class="inline">
        "Drill no."
        <input
          type="number"
          min="1"
          max="9999"
          value={drill.number}
          on.change={enter_number(value)}
        />
      </label>
      <button on.click={@shows_sensors = true}><Icon name={icons.activity}/>"Sensors"</button>
      <button on.click={@shows_help = true}><Icon name={icons.info}/>"Help"</button>
    </div>
  </header>
  if @shows_help { <Help on.close={@shows_help = false}/> }
  if @shows_sensors { <SensorDialog on.close={@shows_sensors = false}/> }
}
