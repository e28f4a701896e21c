// What's being looked at: an instant, a span, and a part of the record.
import ../rules/lean { read_span }
import ../rules/sampling { Instant, last_instant, per_second, quiet_count }
import ../rules/tower { Span }
import ../rules/trace { Stage }
import ../rules/viewport { Viewport }
import ./drill

pub var span: Span = drill.readings[0].span
pub var now: Instant = drill.readings[0].at
pub var stage = Stage.shaking
pub var viewport = Viewport.whole()
pub var is_playing = false

// A drill opens at its furthest lean.
task start_over {
  restart on drill.kind, drill.number

  @viewport = Viewport.whole()
  show_peak(drill.readings[0].span)
}

// Puts the playhead at a span's recorded peak, and its lean in the traces. It doesn't scroll.
pub fn show_peak(chosen: Span) {
  @span = chosen
  seek(read_span(drill.network, chosen).at)
}

pub fn seek(instant: Int) {
  @is_playing = false
  @now = instant.clamp(0, last_instant)
  @viewport = @viewport.revealing(@now)
}

pub fn set_stage(chosen: Stage) { @stage = chosen }

pub fn set_viewport(chosen: Viewport) { @viewport = chosen }

// Zooms about the playhead, or about the middle if that's out of sight.
pub fn zoom(scale: F64) {
  @viewport =
    @viewport.zoomed(scale, if @viewport.shows(@now) { @viewport.fraction(@now) } else { 0.5 })
}

pub fn play_from_first_tremor() {
  seek(quiet_count)
  @is_playing = true
}

pub fn toggle_playing() {
  if @is_playing {
    @is_playing = false
  } else {
    seek(if @now == last_instant { quiet_count } else { @now })
    @is_playing = true
  }
}

task play {
  run while @is_playing

  var last_frame = await Window.next_frame()
  var samples_due = 0.0
  while @now < last_instant {
    frame = await Window.next_frame()

    // A hidden tab gets no frames, so a long gap counts as a short one.
    samples_due += min(frame - last_frame, 250.0) / 1000.0 * F64(per_second)
    last_frame = frame
    advance(samples_due.floor().to_int_clamped(0, per_second))
    samples_due -= samples_due.floor()
  }

  @is_playing = false
}

// The traces follow the playhead, unless someone has panned away from it.
fn advance(samples: Int) {
  was_in_sight = @viewport.shows(@now)
  @now = min(@now + samples, last_instant)
  if was_in_sight { @viewport = @viewport.revealing(@now, fraction: 0.05) }
}
