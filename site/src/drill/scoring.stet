// The debrief's rules: how the readings and the rounds compare with what really happened.
import ../rules/lean { Limit, Reading }
import ../rules/tower { Span, roof }
import ./plan { Plan }
import ./structure { Response }

// A drill is scored on this many of the spans that really leaned furthest.
pub const worst_count = 3

// The claims below spell this out for themselves, so that a slip here can't change them too.
fn is_really_over(truth: Response, span: Span, limit: Limit) -> Bool {
  truth.peak_leans[span] * F64(limit) > 1.0
}

// The readings of the spans that really leaned furthest, with the worst first.
pub fn truly_worst(truth: Response, readings: [Reading]) -> List<Reading> {
  readings.sorted_by(reading => -truth.peak_leans[reading.span])[..worst_count]
}

// How many of these spans a team went to, in any round.
pub fn reached_count(worst: [Reading], plan: Plan) -> Int {
  worst.count(reading => plan.has_visited(reading.span))
}

// The spans that really went over the limit, though they didn't read as over it. They keep the
// readings' order.
pub fn overlooked(truth: Response, readings: [Reading], limit: Limit) -> List<Reading> {
  // A span that really went over is either listed as over or owned up to here.
  claim every reading in readings {
    result.has(reading)
      == (truth.peak_leans[reading.span] * F64(limit) > 1.0 and not reading.lean.is_over(limit))
  }

  under = readings.filter(reading => not reading.lean.is_over(limit))
  under.filter(reading => is_really_over(truth, reading.span, limit))
}

// The spans that really went over the limit and had no team, with the worst first.
pub fn never_visited(truth: Response, plan: Plan, limit: Limit) -> List<Span> {
  claim every span: Span {
    result.has(span) == (truth.peak_leans[span] * F64(limit) > 1.0 and plan.visit_to(span) is none)
  }

  spans = List<Span>.filled_by(roof, span => span)
  over = spans.filter(span => is_really_over(truth, span, limit))
  over.filter(span => not plan.has_visited(span)).sorted_by(span => -truth.peak_leans[span])
}
