// Each span leans further than the one below it, from 1/2100 to just 1/100.
const truth = Response {
  shaking: [],
  peak_leans: List.filled_by(21, span => F64(span + 1) / 2100.0),
}

type Step = toggle(Span) | send | show_answer

test "whatever is pressed, a plan has at most four rounds of one to three different spans" (
  steps: List<Step>,
) {
  var plan = Plan()
  for step in steps {
    before = copy plan
    match step {
      :toggle(span) => plan.toggle(span)
      :send => plan.send(truth)
      :show_answer => plan.reveal_answer()
    }

    expect plan.visits[..before.visits.size] == before.visits
    if before.is_revealed { expect plan == before }
  }

  sizes = [30, 60, 90, 120].map(minutes => plan.visits.count(visit => visit.minutes == minutes))
  expect sizes[..plan.rounds_sent].all(size => 1 <= size <= 3)
  expect Set.of(plan.visits.map(visit => visit.span)).size == sizes.sum()
  expect plan.visits.size == sizes.sum()
}

test "the fullest plan visits twelve spans" {
  var plan = Plan()
  for _ in 0..5 {
    for span in reverse 0..21 { plan.toggle(span) }
    plan.send(truth)
  }

  expect plan.visits.map(visit => Int(visit.span))
    == [18, 19, 20, 15, 16, 17, 12, 13, 14, 9, 10, 11]
  expect plan.visits[11] == Visit { span: 11, minutes: 120, damage: :moderate }
}
