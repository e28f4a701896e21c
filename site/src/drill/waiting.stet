// The spans that are still waiting for a team.
import ../rules/lean { Limit, Reading }
import ../rules/ranking { spans_that_are, standing }
import ./departments { is_critical }
import ./plan { Plan }

// The readings are in the ranking's order.
pub fn still_to_visit(readings: [Reading], limit: Limit, plan: Plan) -> List<Reading> {
  spec wanted = readings.filter(
    reading => standing(reading, limit) != :not_seen_over and plan.visit_to(reading.span) is none
  )

  // Critical spans come first, and otherwise the order is the ranking's.
  claim result
    == wanted.filter(reading => is_critical(reading.span))
      + wanted.filter(reading => not is_critical(reading.span))

  waiting = readings.filter(
    reading => standing(reading, limit) != :not_seen_over and plan.visit_to(reading.span) is none
  )
  waiting.filter(reading => is_critical(reading.span))
    + waiting.filter(reading => not is_critical(reading.span))
}

// The harm to avoid is a span that everyone forgets, or one that takes up a second team. A span on
// either list of findings has a report or is waiting, and never both. No other span is waiting.
pub proof fn no_listed_span_is_forgotten(
  readings: [Reading],
  limit: Limit,
  plan: Plan,
  reading: Reading,
) {
  spec is_listed = spans_that_are(:over, readings, limit).has(reading)
    or spans_that_are(:not_ruled_out, readings, limit).has(reading)
  spec has_report = any visit in plan.visits { visit.span == reading.span }
  claim still_to_visit(readings, limit, plan).has(reading) == (is_listed and not has_report)
}
