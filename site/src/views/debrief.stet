// What really happened, and how the teams did.
import ../drill/scoring
import ../drill/structure { weak_span }
import ../rules/tower { Span, occupant }
import ../rules/wording { lean_text, true_lean_text }
import ../state/drill
import ../state/teams
import ./span_buttons { SpanLine, SpanLink }

fn true_lean(span: Span) -> Text { true_lean_text(drill.truth.peak_leans[span]) }

pub view Debrief() {
  live worst = scoring.truly_worst(drill.truth, drill.readings)
  live reached = scoring.reached_count(@worst, teams.plan)
  live unvisited = scoring.never_visited(drill.truth, teams.plan, drill.limit)
  live overlooked = scoring.overlooked(drill.truth, drill.readings, drill.limit)

  <h3>"You reached {@reached} of the {scoring.worst_count} that leaned furthest"</h3>
  <ul class="worst">
    for reading in @worst {
      visit = teams.plan.visit_to(reading.span)
      <li>
        <span class="badge" class.danger={visit is none}>
          if visit is some(found) { "Reached at {found.minutes} min" } else { "Missed" }
        </span>
        <SpanLink span={reading.span}/>" {occupant(reading.span)}"
        <small>"Really {true_lean(reading.span)}, and read as {lean_text(reading)}"</small>
      </li>
    }
  </ul>
  <p class="weak">"The weak story is " <SpanLink span={weak_span(drill.number)}/>"."</p>
  if not @overlooked.is_empty() {
    <p class="note overlooked">
      "Really over 1/{drill.limit}, though the records didn't show it:"
      for i, reading in @overlooked {
        " "
        <span class="listed">
          <SpanLink span={reading.span}/>
          if i < @overlooked.size - 1 { "," } else { "." }
        </span>
      }
    </p>
  }
  if not @unvisited.is_empty() {
    <h3>"Really over the limit, and never visited"</h3>
    <div class="never-visited"><TrueLeans spans={@unvisited}/></div>
  }
  <h3>"How far the visited spans really leaned"</h3>
  <div class="visited"><TrueLeans spans={teams.plan.visits.map(visit => visit.span)}/></div>
}

view TrueLeans(spans: [Span]) {
  <ul class="leans">
    for span in spans {
      <li><SpanLine span={span}>{true_lean(span)}</SpanLine></li>
    }
  </ul>
}
