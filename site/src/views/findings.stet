// Every span that's over the limit, and every one that the records leave in doubt.
import ../rules/lean { Reading, parse_limit }
import ../rules/ranking { Standing, spans_that_are }
import ../rules/tower { span_name }
import ../rules/wording { headline_text, lean_text }
import ../state/drill
import ./span_buttons { SpanChip }

pub view Findings() {
  live over = spans_that_are(:over, drill.readings, drill.limit)
  live in_doubt = spans_that_are(:not_ruled_out, drill.readings, drill.limit)

  <section class="panel findings">
    <header>
      <h2 aria-live="polite" class.alarming={not @over.is_empty()}>
        {headline_text(drill.readings, drill.limit)}
      </h2>
      <LimitField/>
    </header>
    <Spans standing={:over} readings={@over}/>
    <Spans standing={:not_ruled_out} readings={@in_doubt}/>
    if @over.is_empty() and @in_doubt.is_empty() { <Furthest/> }
    <p class="note">
      "These records say where to look first. They can't show that the building is safe. "
      <a href="#planning">"Choose where to send your teams"</a>
    </p>
  </section>
}

view LimitField() {
  var typed = "{drill.limit}"
  var is_refused = false

  // An entry that's refused falls back on this, and not on whatever part of it was typed first.
  var last_finished = drill.limit

  // This runs at each key. If it waited for the field to lose the focus, the list would change its
  // height in the middle of a click on something below it.
  fn apply() {
    entered = parse_limit(@typed)
    @is_refused = entered is none
    drill.set_limit(entered else @last_finished)
  }

  <label class="inline">
    "Lean limit: 1 in"
    <input
      inputmode="numeric"
      aria-invalid={@is_refused}
      value={edit @typed}
      on.input={apply()}
      on.change={@last_finished = drill.limit}
    />
  </label>
  if @is_refused {
    <p class="refusal" role="alert">
      "Enter a whole number from 1 to 100000. The limit is still 1/{drill.limit}."
    </p>
  }
}

view Spans(standing: Standing, readings: [Reading]) {
  if readings.is_empty() { return }

  <div class="spans standing-{standing.name}" role="group" aria-label={standing.label}>
    <strong>{standing.label}</strong>
    for reading in readings { <SpanChip reading={reading}/> }
  </div>
}

view Furthest() {
  live first = drill.readings[0]

  <p class="furthest">
    "The furthest lean on record is {lean_text(@first)}, at {span_name(@first.span)}."
    if drill.readings.any(reading => reading.is_estimate) {
      " An estimate is an average, so a single story may have leaned more."
    }
  </p>
}
