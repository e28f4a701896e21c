// The rehearsal itself: send the teams in rounds, hear their reports, and see what really happened.
import ../drill/plan { Visit, round_count, team_count }
import ../rules/tower { occupant, span_name }
import ../state/drill
import ../state/teams
import ./debrief { Debrief }
import ./span_buttons { SpanLine }

// Sending disables the button, which would leave a keyboard with no focus.
fn send() {
  teams.send()
  Window.focus("orders")
}

fn go_on() {
  if teams.plan.is_revealed {
    teams.next_drill()
    Window.scroll_into_view("top")
  } else {
    teams.show_answer()
  }
}

pub view Decision() {
  <section class="panel decision">
    <h2>"Your teams"</h2>
    // A screen reader announces what's added to a log, so this is there while it's still empty.
    <div role="log" aria-live="polite" aria-label="Reports">
      <ol class="log">
        for visit in teams.plan.visits { <Report visit={visit}/> }
      </ol>
    </div>
    if not teams.plan.is_revealed { <Orders/> }
    <div aria-live="polite">
      if teams.plan.is_revealed { <Debrief/> }
    </div>
    // The second click of a double click would skip the answer, or show it after sending a round.
    <button
      class.primary={not teams.plan.has_rounds_left()}
      disabled={teams.plan.rounds_sent == 0}
      on.click={if event.click_count < 2 { go_on() }}
    >
      if teams.plan.is_revealed { "Next drill" } else { "Show what really happened" }
    </button>
  </section>
}

view Report(visit: Visit) {
  live is_worse = drill.readings.any(
    reading => reading.span == visit.span and visit.damage.is_worse_than(reading)
  )

  <li>
    <SpanLine span={visit.span}>"{visit.minutes} min"</SpanLine>
    <p>
      {visit.damage.report}
      if @is_worse { " " <strong class="worse">"Worse than it read"</strong> }
    </p>
  </li>
}

view Orders() {
  <h3 id="orders" tabindex="-1">
    if teams.plan.has_rounds_left() {
      "Round {teams.plan.rounds_sent + 1} of {round_count} reports at {teams.plan.next_minutes()} min"
    } else {
      "All {round_count} rounds have been sent"
    }
  </h3>
  if not teams.plan.has_rounds_left() { return }

  <p class="note">
    "Tick one to three spans in the table. A round can't be undone. "
    "An estimate is an average over several stories, so it can hide one that did much worse."
  </p>
  <ul class="teams">
    for span in teams.plan.ticked { <li><b>{span_name(span)}</b>" {occupant(span)}"</li> }
    for _ in teams.plan.ticked.size..team_count { <li class="waiting">"Waiting for orders"</li> }
  </ul>
  <button class="primary" disabled={teams.plan.ticked.is_empty()} on.click={send()}>
    "Send teams"
  </button>
}
