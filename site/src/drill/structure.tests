import math

// Where each floor really was at each instant, in centimeters from the basement.
pub fn true_places(ground: [F64], number: Int) -> List<List<F64>> {
  weak = weak_span(number)
  var stories = List.filled_by(roof, span => Story(span, span == weak))
  var places = List.filled(roof + 1, List<F64>())
  var previous = 0.0
  for sample in ground {
    _ = advance_sample(edit stories, previous, sample)
    places[0].push(0.0)
    for span, story in stories { places[span + 1].push(story.place) }
    previous = sample
  }

  places
}

// The tower's slowest period, from its springs alone, once each span has leaned this far. Loading
// each floor by how far it last moved, over and over, settles on the shape of that sway.
pub fn true_period(peak_leans: [F64], number: Int) -> F64 {
  weak = weak_span(number)
  springs = List.filled_by(roof, span => {
    var story = Story { ..Story(span, span == weak), peak_lean: peak_leans[span] }
    story.resist(0.001, 0.0) / 0.001
  })

  var shape = List.filled(roof, 1.0), top = 0.0
  for _ in 0..30 {
    var places = List<F64>()
    top = 0.0
    for span, spring in springs {
      top += math.sum(shape[span..]) / spring
      places.push(top)
    }

    shape = places.map(place => place / top)
  }

  math.tau * top.sqrt()
}

test "the weak story that the debrief names is the one that was built soft" (number: u16) {
  // A slow push from below shifts each story by the load above it, over its stiffness.
  push = List.filled_by(1500, i => F64(i) / 1500.0)
  leans = respond(push, number).peak_leans
  softest = List
    .filled_by(roof, span => span)
    .max_by(
      span => leans[span] * Story(span, false).height * Story(span, false).stiffness
        / F64(roof - span)
    )
  expect softest == some(Int(weak_span(number)))
}

test "the weak story can be any from 2F–3F to 16F–17F, and no other" {
  weak = Set.of(List.filled_by(9999, i => Int(weak_span(i + 1))))
  expect weak.keys().sorted() == [2, 3, 4, 5, 6, 7, 8, 9, 10, 11, 12, 13, 14, 15, 16]
}
