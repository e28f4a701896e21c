// The planner's rounds. They can't be changed once the answer has been shown.
import widgets/dialog
import ../drill/plan { Plan }
import ../drill/quake { Quake }
import ../rules/tower { Span }
import ./drill { DrillNumber }

pub var plan = Plan()

// Both change at once, or the new drill's answer could be drawn before the old plan had gone.
fn start_over(kind: Quake, number: DrillNumber) {
  @plan = Plan()
  drill.choose(kind, number)
}

pub action choose_drill(kind: Quake, number: DrillNumber) {
  skip if running

  if kind == drill.kind and number == drill.number { return }
  if @plan.is_under_way() {
    is_sure = await dialog.confirm(
      "Change to {kind.title} {number}?",
      detail: "That clears this drill's rounds and reports.",
      accept: "Start over",
      decline: "Keep this drill",
      is_destructive: true,
    )

    if not is_sure { return }
  }

  start_over(kind, number)
}

pub fn next_drill() { start_over(drill.kind, drill.next_number()) }

pub fn toggle(span: Span) { @plan.toggle(span) }

pub fn send() { @plan.send(drill.truth) }

pub fn show_answer() { @plan.reveal_answer() }
