// Which departments are critical, and how each stands, going by its two spans.
import ../rules/lean { Figure, Limit, Reading, read_span }
import ../rules/network { Network }
import ../rules/ranking { Standing, rank, spans_that_are, standing }
import ../rules/tower { Floor, Span, basement, floor_name, occupant }
import ./damage { Damage }
import ./plan { Plan }

// The bank can't work without these. They're in the panel's order, and `occupant` alone says which
// spans each has.
pub table Department | title: Str {
  data_center        | "Data center"
  settlements        | "Settlements"
  dealing_room       | "Dealing room"
}

fn Department.has(self, span: Span) -> Bool { occupant(span) == @title }

fn Department.lower(self) -> Span {
  var span = basement
  while not @has(span) { span += 1 }
  span
}

fn Department.upper(self) -> Span { @lower() + 1 }

// Each department is on the floor plan, and has just two spans there, one on top of the other.
claim every department: Department {
  any span: Span { occupant(span) == department.title }
}

claim every span: Span {
  every department: Department {
    (span == department.lower() or span == department.upper())
      == (occupant(span) == department.title)
  }
}

pub fn Department.floors(self) -> Text { "{floor_name(@lower())}–{floor_name(@upper() + 1)}" }

pub fn is_critical(span: Span) -> Bool {
  claim result == (occupant(span) is "Data center" | "Settlements" | "Dealing room")

  Department.all.any(department => department.has(span))
}

// The further of the two leans, with the labels of both. A span that's estimated or saturated may
// really have leaned further than the other, even if it reads less.
pub fn Department.furthest(self, network: Network) -> Figure {
  spec first = read_span(network, @lower())
  spec second = read_span(network, @upper())
  claim result.lean.one_in() == min(first.lean.one_in(), second.lean.one_in())
  claim result.is_estimate == (first.is_estimate or second.is_estimate)
  claim result.is_lower_bound == (first.is_lower_bound or second.is_lower_bound)

  (lower, upper) = (read_span(network, @lower()), read_span(network, @upper()))
  Figure {
    lean: if upper.lean.one_in() < lower.lean.one_in() { upper.lean } else { lower.lean },
    is_estimate: lower.is_estimate or upper.is_estimate,
    is_lower_bound: lower.is_lower_bound or upper.is_lower_bound,
  }
}

// The graver of the two standings, which needn't be that of the span that reads further.
pub fn Department.standing(self, network: Network, limit: Limit) -> Standing {
  spec first = standing(read_span(network, @lower()), limit)
  spec second = standing(read_span(network, @upper()), limit)
  claim (result == :over) == (first == :over or second == :over)
  claim (result == :not_seen_over) == (first == :not_seen_over and second == :not_seen_over)

  // The figure beside it never says otherwise.
  claim (result == :over) == (@furthest(network).lean.one_in() < limit)

  (lower, upper) = (read_span(network, @lower()), read_span(network, @upper()))
  standings = [standing(lower, limit), standing(upper, limit)]
  if standings.has(:over) { return :over }
  if standings.has(:not_ruled_out) { :not_ruled_out } else { :not_seen_over }
}

// The harm to avoid is a line that looks better than the findings do. A department with a span on
// either list stands at least as badly as that span.
pub proof fn no_listed_span_is_played_down(
  department: Department,
  network: Network,
  limit: Limit,
  listed: Reading,
) {
  spec is_over = spans_that_are(:over, rank(network), limit).has(listed)
  spec is_in_doubt = spans_that_are(:not_ruled_out, rank(network), limit).has(listed)

  require occupant(listed.span) == department.title

  claim if is_over { department.standing(network, limit) == :over }
  claim if is_in_doubt { department.standing(network, limit) != :not_seen_over }
}

// Another is a figure that passes for measured when part of the department wasn't. One with no
// label has a sensor on all three floors, and none of them saturated.
pub proof fn a_bare_figure_saw_everything(department: Department, network: Network, floor: Floor) {
  spec figure = department.furthest(network)

  require department.lower() <= floor <= department.upper() + 1
  require not figure.is_estimate and not figure.is_lower_bound

  claim any recording in network.recordings {
    recording.floor == floor and not recording.is_saturated()
  }
}

pub fn Department.gravest_report(self, plan: Plan) -> Damage? {
  claim (result is none) == every visit in plan.visits { not @has(visit.span) }
  claim if result is some(gravest) {
    (any visit in plan.visits { @has(visit.span) and visit.damage == gravest })
      and every visit in plan.visits { not @has(visit.span) or Int(visit.damage) <= Int(gravest) }
  }

  plan.visits.filter(visit => @has(visit.span)).max_by(visit => Int(visit.damage))?.damage
}

pub fn Department.visits_text(self, plan: Plan) -> Text {
  spec has_both = plan.visit_to(@lower()) is not none and plan.visit_to(@upper()) is not none
  claim result == match @gravest_report(plan) {
    none => "Not visited"
    some(damage) => "{if has_both { 2 } else { 1 }} of 2 visited. {damage.report}"
  }

  gravest = @gravest_report(plan) else return "Not visited"
  count = Int(plan.has_visited(@lower())) + Int(plan.has_visited(@upper()))
  "{count} of 2 visited. {gravest.report}"
}

// The last is bad news that gets lost. A round only adds to the visits, as `Plan.send` claims, and
// that never makes a department's report milder or takes it away.
pub proof fn no_report_gets_milder(department: Department, earlier: Plan, later: Plan) {
  require earlier.visits.size <= later.visits.size
  require later.visits[..earlier.visits.size] == earlier.visits

  claim if department.gravest_report(earlier) is some(before) {
    department.gravest_report(later) is some(after) and Int(after) >= Int(before)
  }
}

// A tick and the answer leave the visits alone, and so what's said of them.
pub proof fn only_visits_count(department: Department, first: Plan, second: Plan) {
  require first.visits == second.visits

  claim department.visits_text(first) == department.visits_text(second)
}
