// The controls that play the record and zoom in on it.
import icons { Icon }
import widgets/range_slider { Range }
import ../rules/viewport { Viewport, narrowest_ms, record_ms }
import ../state/replay

pub view PlayButtons() {
  <div class="controls">
    <button class="primary small play" on.click={replay.toggle_playing()}>
      if replay.is_playing {
        <Icon name={icons.pause}/>"Pause"
      } else {
        <Icon name={icons.play}/>"Play"
      }
    </button>
    <button class="ghost small" on.click={replay.play_from_first_tremor()}>
      <Icon name={icons.rotate_ccw}/>"From the first tremor"
    </button>
  </div>
}

fn in_seconds(viewport: Viewport) -> Range {
  Range {
    low: viewport.from_ms / 1000,
    high: (viewport.from_ms + viewport.width_ms).ceil_div(1000),
  }
}

pub view ZoomControls() {
  var shown = in_seconds(replay.viewport)

  task follow_viewport {
    restart on replay.viewport

    @shown = in_seconds(replay.viewport)
  }

  fn follow_slider() {
    replay.set_viewport(Viewport(@shown.low * 1000, (@shown.high - @shown.low) * 1000))
    @shown = in_seconds(replay.viewport)
  }

  <div class="controls">
    <button
      class="ghost icon small"
      aria-label="Zoom out"
      disabled={replay.viewport.width_ms == record_ms}
      on.click={replay.zoom(0.5)}
    >
      <Icon name={icons.zoom_out}/>
    </button>
    <range_slider.Slider
      class="range"
      aria-label="Seconds in sight"
      low_label="First second"
      high_label="Last second"
      max={record_ms / 1000}
      value={edit @shown}
      on.input={follow_slider()}
    />
    <button
      class="ghost icon small"
      aria-label="Zoom in"
      disabled={replay.viewport.width_ms == narrowest_ms}
      on.click={replay.zoom(2.0)}
    >
      <Icon name={icons.zoom_in}/>
    </button>
  </div>
}
