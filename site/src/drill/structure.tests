// Where each floor really was at each instant, in centimeters from the basement.
pub fn true_places(ground: [F64], number: Int) -> List<List<F64>> {
  weak = weak_span(number)
  var stories = List.filled_by(roof, span => Story(span, span == weak))
  var places = List.filled(roof + 1, List<F64>())
  var previous = 0.0
  for sample in ground {
    _ = advance_sample(edit stories, previous, sample)
    places[0].push(0.0)
    for span, story in stories { places[span + 1].push(story.place) }
    previous = sample
  }

  places
}
