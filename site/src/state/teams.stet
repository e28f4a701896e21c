// The planner's rounds. They can't be changed once the answer has been shown.
import ../drill/plan { Plan }
import ../rules/tower { Span }
import ./drill

pub var plan = Plan()

task start_over {
  restart on drill.kind, drill.number

  @plan = Plan()
}

pub fn toggle(span: Span) { @plan.toggle(span) }

pub fn send() { @plan.send(drill.truth) }

pub fn show_answer() { @plan.reveal_answer() }
