// The tower as it stood at the chosen instant, with each span's peak lean beside it.
import ../drill/plan { Visit }
import ../rules/lean { Lean, lean_at }
import ../rules/pose
import ../rules/sampling { last_instant }
import ../rules/tower { Span, basement, floor_name, roof }
import ../rules/wording { time_text }
import ../state/drill
import ../state/replay
import ../state/teams
import ./drawing { floor_y, pixels_per_cm, tower_center, tower_half_width, widest_swing }
import ./profile { Profile }

live exaggeration = (widest_swing / pixels_per_cm / pose.reach(drill.network)).to_int_clamped(1, 50)

live floor_xs = pose.places(drill.network, replay.now)
  .map(cm => tower_center + cm * pixels_per_cm * F64(@exaggeration))

pub view Sketch() {
  <section class="panel sketch" id="sketch">
    <header>
      <h2>"The tower at {time_text(replay.now)}"</h2>
      <p class="note">"Sway drawn ×{@exaggeration}"</p>
    </header>
    <svg
      viewBox="0 0 {drawing.width} {drawing.height}"
      role="img"
      aria-label="The swaying tower, and the peak leans that the table lists"
    >
      <rect
        class="earth"
        x="0"
        y={floor_y(1)}
        width={drawing.width}
        height={drawing.height - floor_y(1)}
      />
      <rect
        class="at-rest"
        x={tower_center - tower_half_width}
        y={floor_y(roof)}
        width={2.0 * tower_half_width}
        height={floor_y(basement) - floor_y(roof)}
      />
      <Profile/>
      for span in basement..roof { <Story span={span}/> }
      for visit in teams.plan.visits { <Mark visit={visit}/> }
      <path
        class="penthouse"
        d="M{@floor_xs[roof] - 22.0} {floor_y(roof)} v-9 h20 v-18 v18 h12 v9"
      />
      for floor in basement..=roof {
        <text
          class="floor"
          class.sensed={drill.network.has_sensor(floor)}
          x={drawing.names_right}
          y={floor_y(floor) + 3.5}
        >
          {floor_name(floor)}
        </text>
      }
      for recording in drill.network.recordings key recording.floor {
        <circle
          class="sensor"
          class.saturated={replay.now >= recording.movement.size}
          cx={@floor_xs[recording.floor]}
          cy={floor_y(recording.floor)}
          r="4"
        />
      }
    </svg>
    <input
      type="range"
      aria-label="Instant in the sketch"
      min="0"
      max={last_instant}
      value={replay.now}
      on.input={replay.seek(value)}
    />
    <Legend/>
  </section>
}

// A story reddens as it nears the limit, and is solid red only when it's over.
fn redness(lean: Lean) -> F64 {
  if lean.is_over(drill.limit) { return 1.0 }
  0.3 * (lean.ratio() * F64(drill.limit)).powi(2)
}

// A story is drawn upright from its floor, and then sheared to meet the floor above.
view Story(span: Span) {
  live height = floor_y(span) - floor_y(span + 1)
  live shear = (@floor_xs[span + 1] - @floor_xs[span]) / @height
  live lean = lean_at(drill.network, span, replay.now)

  <g
    class="story"
    class.unknown={@lean is none}
    class.over={@lean?.is_over(drill.limit) == true}
    data-span={span}
    transform="matrix(1 0 {@shear} -1 {@floor_xs[span] - tower_half_width} {floor_y(span)})"
    role="presentation"
    on.click={replay.show_peak(span)}
  >
    <rect class="wall" width={2.0 * tower_half_width} height={@height}/>
    if @lean is some(known) {
      <rect
        class="strain"
        width={2.0 * tower_half_width}
        height={@height}
        fill-opacity={redness(known)}
      />
    }
    if span != basement {
      <path
        class="windows"
        d="M6 {@height / 2.0} h{2.0 * tower_half_width - 12.0}"
        stroke-width={@height - 12.0}
      />
    }
  </g>
}

view Mark(visit: Visit) {
  live x = (@floor_xs[visit.span] + @floor_xs[visit.span + 1]) / 2.0
  live y = (floor_y(visit.span) + floor_y(visit.span + 1)) / 2.0

  <g
    class="mark damage-{visit.damage.name}"
    data-span={visit.span}
    transform="translate({@x} {@y})"
  >
    <rect x="-31" y="-7.5" width="62" height="15" rx="3"/>
    <text y="3.7">{visit.damage.mark}</text>
  </g>
}

view Legend() {
  <ul class="legend note">
    <li><i class="dot"></i>"Sensor"</li>
    <li><i class="dot saturated"></i>"Saturated"</li>
    <li><i class="bar"></i>"Measured"</li>
    <li><i class="bar hollow"></i>"Estimate (est.)"</li>
    <li><b>"≥"</b>"Lower bound"</li>
    if not teams.plan.visits.is_empty() {
      <li class="marks">
        "A word on a story is its team's report. Finishes can hide damage where none is seen."
      </li>
    }
  </ul>
}
