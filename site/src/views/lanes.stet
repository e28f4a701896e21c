// The traces, each of which has its name on the left and its peak on the right.
import ../rules/lean { history, read_span }
import ../rules/plot
import ../rules/recording { Recording }
import ../rules/rhythm { period_at }
import ../rules/sampling { sample_count }
import ../rules/tower { floor_name, span_name }
import ../rules/trace
import ../rules/wording { lean_text, shaking_text, time_text }
import ../state/cursors
import ../state/drill
import ../state/replay

live traces = drill.network.recordings.map(recording => trace.samples(recording, replay.stage))
pub live full_scale = trace.full_scale(@traces, replay.viewport)

pub view SensorLanes() {
  for position in reverse 0..@traces.size {
    <SensorLane recording={drill.network.recordings[position]} samples={@traces[position]}/>
  }
}

view SensorLane(recording: Recording, samples: [F64]) {
  live peak = recording.peak_shaking(cursors.from, cursors.to)
  live clipped = recording.saturated_instants()

  <div class="lane sensor-lane" data-floor={recording.floor}>
    <b class="name">{floor_name(recording.floor)}</b>
    <div class="paper">
      <svg viewBox={plot.view_box} preserveAspectRatio="none" aria-hidden="true">
        <path class="ink" d={plot.path(samples, @full_scale, replay.viewport)}/>
        if replay.stage == :shaking and recording.is_saturated() {
          <path
            class="clipped"
            d={@clipped
              .map(i => "M{plot.x(replay.viewport, i)},{plot.top} v{plot.height}")
              .join("")}
          />
        }
      </svg>
      <Unknown from={samples.size}/>
    </div>
    <span class="figure" class.bound={@peak.is_lower_bound}>{shaking_text(@peak)}</span>
  </div>
}

pub view LeanLane() {
  live reading = read_span(drill.network, replay.span)
  live ratios = history(drill.network, replay.span).map(lean => lean.ratio())
  live limit = 1.0 / F64(drill.limit)
  live scale = 1.15 * max(@limit, @reading.lean.ratio().abs())

  <div class="lane tall lean-lane">
    <span class="name"><b>"Lean"</b><small>{span_name(replay.span)}</small></span>
    <div class="paper">
      <svg viewBox={plot.view_box} preserveAspectRatio="none" aria-hidden="true">
        <path
          class="limit"
          d="M0,{plot.y(@limit, @scale)} H{plot.width} M0,{plot.y(-@limit, @scale)} H{plot.width}"
        />
        <path class="ink" d={plot.path(@ratios, @scale, replay.viewport)}/>
      </svg>
      <Unknown from={@ratios.size}/>
    </div>
    <span class="figure" class.bound={@reading.is_lower_bound}>
      <b>{lean_text(@reading)}</b>
      <small>"overall peak"</small>
      <small class="limit-label">"Limit 1/{drill.limit}"</small>
    </span>
  </div>
}

pub view RhythmLane() {
  live periods = drill.beats.filter_map(beat => beat.period)
  live scale = plot.PeriodScale(@periods.min() else 0.0, @periods.max() else 0.0)
  live marks = if @periods.is_empty() {
    []
  } else {
    [@scale.high, @scale.low].map(tenths => F64(tenths) / 10.0)
  }

  live current = period_at(drill.beats, replay.now)
  live dots = drill.beats.filter_map(
    beat => "M{plot.x(replay.viewport, beat.at)},{@scale.y(try beat.period)} v1"
  )

  <div class="lane tall rhythm-lane">
    <span class="name"><b>"Rhythm"</b><small>"Period"</small></span>
    <div class="paper">
      for i, period in @marks key i {
        <div class="period-mark" style.top="{plot.percent_down(@scale.y(period))}%">
          <small>"{period.to_fixed(1)} s"</small>
        </div>
      }
      <svg viewBox={plot.view_box} preserveAspectRatio="none" aria-hidden="true">
        if drill.rhythm_change is some(found) {
          <path class="before" d="M0,{@scale.y(found.before)} H{plot.width}"/>
        }
        <path class="beats" d={@dots.join("")}/>
      </svg>
    </div>
    <span class="figure">
      <b>
        if @current is some(period) { "{period.to_fixed(2)} s" } else { "Unclear" }
      </b>
      <small>"at {time_text(replay.now)}"</small>
    </span>
  </div>
}

// Shades the part of a trace that can't be derived.
view Unknown(from: Size) {
  live start = max(replay.viewport.fraction(from), 0.0)

  if from < sample_count and @start < 1.0 {
    <div class="unknown" style.left="{100.0 * @start}%">
      <span>"Unknown"<span class="reason">" after the sensor saturated"</span></span>
    </div>
  }
}

// Paper's lanes can be too narrow for a label that the screen had room for.
pub view ShadingKey() {
  <p class="note shading-key"><i></i>"Unknown after the sensor saturated"</p>
}
