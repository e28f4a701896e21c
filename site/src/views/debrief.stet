// The rehearsal itself: choose where the teams go, and then see what really happened.
import ../drill/plan { overlooked, team_count, truly_worst }
import ../rules/tower { Span, occupant, span_name }
import ../rules/wording { lean_text }
import ../state/drill
import ../state/teams

fn true_lean(span: Span) -> Text {
  "1/{(1.0 / drill.truth.peak_leans[span]).floor().to_fixed(0)}"
}

fn go_on() {
  if teams.is_revealed {
    drill.next()
    Window.scroll_into_view("top")
  } else {
    teams.show_answer()
  }
}

pub view Decision() {
  <section class="panel decision">
    <h2>"Your first three teams"</h2>
    <p class="note">
      "Tick spans in the table to send them. An estimate is an average over several stories, so it can hide one that did much worse."
    </p>
    <ul class="teams">
      for span in teams.sent.spans {
        <li>
          <b>{span_name(span)}</b>" {occupant(span)}"
          if teams.is_revealed { <small>"It really leaned {true_lean(span)}."</small> }
        </li>
      }
      for _ in teams.sent.spans.size..team_count { <li class="waiting">"Waiting for orders"</li> }
    </ul>
    <div aria-live="polite">
      if teams.is_revealed { <Debrief/> }
    </div>
    // The second click of a double click would skip the answer.
    <button
      class="primary"
      disabled={teams.sent.spans.is_empty()}
      on.click={if event.click_count < 2 { go_on() }}
    >
      if teams.is_revealed { "Next drill" } else { "Show what really happened" }
    </button>
  </section>
}

view Debrief() {
  live worst = truly_worst(drill.truth, drill.readings)
  live reached = @worst.count(reading => teams.sent.spans.has(reading.span))
  live missed =
    overlooked(drill.truth, drill.readings, drill.limit).map(reading => span_name(reading.span))

  <h3>"You reached {@reached} of the {team_count} that leaned furthest"</h3>
  <ul class="worst">
    for reading in @worst {
      was_reached = teams.sent.spans.has(reading.span)
      <li>
        <span class="badge" class.danger={not was_reached}>
          if was_reached { "Reached" } else { "Missed" }
        </span>
        <b>{span_name(reading.span)}</b>" {occupant(reading.span)}"
        <small>"Really {true_lean(reading.span)}, and read as {lean_text(reading)}"</small>
      </li>
    }
  </ul>
  if not @missed.is_empty() {
    <p class="note overlooked">
      "Really over 1/{drill.limit}, though the records didn't show it: {@missed.join(", ")}."
    </p>
  }
}
