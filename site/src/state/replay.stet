// What's being looked at: an instant, a span, and a part of the record.
import ../rules/lean { read_span }
import ../rules/sampling { Instant, last_instant }
import ../rules/tower { Span }
import ../rules/trace { Stage }
import ../rules/viewport { Viewport }
import ./drill

pub var span: Span = drill.readings[0].span
pub var now: Instant = drill.readings[0].at
pub var stage = Stage.shaking
pub var viewport = Viewport.whole()

// A drill opens at its furthest lean.
task start_over {
  restart on drill.kind, drill.number

  show_peak(drill.readings[0].span)
}

pub fn show_peak(chosen: Span) {
  @span = chosen
  seek(read_span(drill.network, chosen).at)
}

pub fn seek(instant: Int) {
  @now = instant.clamp(0, last_instant)
  @viewport = @viewport.revealing(@now)
}

pub fn set_stage(chosen: Stage) { @stage = chosen }
