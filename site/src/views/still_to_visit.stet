// The listed spans that no team has been to.
import ../drill/waiting { still_to_visit }
import ../rules/wording { lean_text }
import ../state/drill
import ../state/teams
import ./span_buttons { SpanLine }

pub view StillToVisit() {
  live waiting = still_to_visit(drill.readings, drill.limit, teams.plan)

  <section class="panel still-to-visit">
    <header><h2>"Still to visit ({@waiting.size})"</h2></header>
    if @waiting.is_empty() {
      <p>"No listed span is waiting for a team. That doesn't show that the building is safe."</p>
    } else {
      <ol>
        for reading in @waiting {
          <li><SpanLine span={reading.span}>{lean_text(reading)}</SpanLine></li>
        }
      </ol>
    }
  </section>
}
