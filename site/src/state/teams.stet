// The planner's decision. It can't be changed once the answer has been shown.
import ../drill/plan { Plan }
import ../rules/tower { Span }
import ./drill

pub var sent = Plan()
pub var is_revealed = false

task start_over {
  restart on drill.kind, drill.number

  @sent = Plan()
  @is_revealed = false
}

pub fn can_toggle(span: Span) -> Bool {
  not @is_revealed and (@sent.spans.has(span) or not @sent.is_full())
}

pub fn toggle(span: Span) {
  if can_toggle(span) { @sent.toggle(span) }
}

pub fn show_answer() { @is_revealed = true }
