// Where the inspection teams go first, and how that compares with what really happened.
import ../rules/lean { Limit, Reading }
import ../rules/tower { Span }
import ./structure { Response }

pub const team_count = 3

pub type Plan { pub readonly spans: Set<Span> }
  claim @spans.size <= team_count

pub fn Plan.new() -> Plan { Plan { spans: Set<Span>() } }

pub fn Plan.is_full(self) -> Bool { @spans.size == team_count }

// Calls a team back from the span, or else sends one if any is free.
pub fn Plan.toggle(edit self, span: Span) {
  claim @spans.has(span) == (not (old @spans).has(span) and old @spans.size < team_count)
  claim every other: Span {
    other == span or @spans.has(other) == (old @spans).has(other)
  }

  if @spans.has(span) { @spans.swap_remove(span) } else if not @is_full() { @spans.add(span) }
}

// The readings of the spans that really leaned furthest, one for each team.
pub fn truly_worst(truth: Response, readings: [Reading]) -> List<Reading> {
  readings.sorted_by(reading => -truth.peak_leans[reading.span])[..team_count]
}

// The spans that really went over the limit, though they didn't read as over it.
pub fn overlooked(truth: Response, readings: [Reading], limit: Limit) -> List<Reading> {
  // A span that really went over is either listed as over or owned up to here.
  claim every reading in readings {
    result.has(reading)
      == (truth.peak_leans[reading.span] * F64(limit) > 1.0 and not reading.lean.is_over(limit))
  }

  under = readings.filter(reading => not reading.lean.is_over(limit))
  under.filter(reading => truth.peak_leans[reading.span] * F64(limit) > 1.0)
}
