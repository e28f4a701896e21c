// What really happened, and how the teams did.
import ../drill/plan { never_visited, overlooked, team_count, truly_worst }
import ../drill/structure { weak_span }
import ../rules/tower { Span, occupant }
import ../rules/wording { lean_text }
import ../state/drill
import ../state/teams
import ./span_line { SpanLine, SpanLink }

fn true_lean(span: Span) -> Text {
  "1/{(1.0 / drill.truth.peak_leans[span]).floor().to_fixed(0)}"
}

pub view Debrief() {
  live worst = truly_worst(drill.truth, drill.readings)
  live reached = @worst.count(reading => teams.plan.has_visited(reading.span))
  live unvisited = never_visited(drill.truth, teams.plan, drill.limit)
  live missed = overlooked(drill.truth, drill.readings, drill.limit)

  <h3>"You reached {@reached} of the {team_count} that leaned furthest"</h3>
  <ul class="worst">
    for reading in @worst {
      visit = teams.plan.visit_to(reading.span)
      <li>
        <span class="badge" class.danger={visit is none}>
          if visit is some(found) { "Reached at {found.minutes} min" } else { "Missed" }
        </span>
        <SpanLink span={reading.span}/>" {occupant(reading.span)}"
        <small>"Really {true_lean(reading.span)}, and read as {lean_text(reading)}"</small>
      </li>
    }
  </ul>
  <p class="weak">"The weak story is " <SpanLink span={weak_span(drill.number)}/>"."</p>
  if not @missed.is_empty() {
    <p class="note overlooked">
      "Really over 1/{drill.limit}, though the records didn't show it:"
      for i, reading in @missed {
        " "
        <span class="listed">
          <SpanLink span={reading.span}/>
          if i < @missed.size - 1 { "," } else { "." }
        </span>
      }
    </p>
  }
  if not @unvisited.is_empty() {
    <h3>"Really over the limit, and never visited"</h3>
    <div class="never-visited"><TrueLeans spans={@unvisited}/></div>
  }
  <h3>"How far the visited spans really leaned"</h3>
  <div class="visited"><TrueLeans spans={teams.plan.visits.map(visit => visit.span)}/></div>
}

view TrueLeans(spans: [Span]) {
  <ul class="leans">
    for span in spans {
      <li><SpanLine span={span}>{true_lean(span)}</SpanLine></li>
    }
  </ul>
}
