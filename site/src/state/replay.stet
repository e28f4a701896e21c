// What's being looked at: an instant, and a span.
import ../rules/lean { read_span }
import ../rules/sampling { Instant }
import ../rules/tower { Span }
import ./drill

pub var span: Span = drill.readings[0].span
pub var now: Instant = drill.readings[0].at

// A drill opens at its furthest lean.
task start_over {
  restart on drill.kind, drill.number

  show_peak(drill.readings[0].span)
}

pub fn show_peak(chosen: Span) {
  @span = chosen
  @now = read_span(drill.network, chosen).at
}
