import ../rules/recording { Recording }
import ../rules/samples { swaying }
import ../rules/wording { figure_text, lean_text }
import ./structure { Response }

const data_center = Department.data_center

expect Department.all.map(department => "{department.title} {department.floors()}")
  == ["Data center 4F–6F", "Settlements 6F–8F", "Dealing room 11F–13F"]

// The floors sway together, so a 4 m story leans 1/200 for each 2 cm between its floors.
fn tower(middle: List<Recording>) -> Network {
  Network([swaying(0, 0.0)] + middle + [swaying(21, 0.0)])
}

fn figure_of(network: Network, span: Span) -> Text { lean_text(read_span(network, span)) }

test "the figure is that of whichever span leaned further, in either direction" {
  (fifth, sixth, further) = each((3.0, 4.0, 4), (1.0, 4.0, 5), (1.0, -2.0, 5))
  network = tower([swaying(4, 0.0), swaying(5, fifth), swaying(6, sixth)])
  expect figure_text(data_center.furthest(network)) == figure_of(network, further)
  expect [100, 130, 200].map(limit => data_center.standing(network, limit))
    == [:not_seen_over, :not_ruled_out, :over]
}

// 5F–6F reads a quarter as far as 4F–5F, but may have taken all 4 cm between 5F and the roof.
test "an estimate labels the figure and casts doubt, though the measured span reads further" {
  network = tower([swaying(4, 3.0), swaying(5, 4.0)])
  expect standing(read_span(network, 4), 200) == :not_seen_over
  expect figure_text(data_center.furthest(network)) == "{figure_of(network, 4)} est."
  expect data_center.standing(network, 200) == :not_ruled_out
}

test "so does a saturated span" {
  network = tower([swaying(4, 0.0), swaying(5, 1.0), swaying(6, 1.0, range_gal: 20)])
  expect standing(read_span(network, 4), 200) == :not_seen_over
  expect figure_text(data_center.furthest(network)) == "≥ {figure_of(network, 4)}"
  expect data_center.standing(network, 200) == :not_ruled_out
}

test "the gravest report is given, whichever span it's from and whenever it came" {
  (heavy, light) = each((4, 5), (5, 4))
  var truth = Response { shaking: [], peak_leans: List.filled(21, 1.0 / 50.0) }
  (truth.peak_leans[heavy], truth.peak_leans[light]) = (1.0 / 120.0, 1.0 / 250.0)
  (first, second, report) =
    each((heavy, light, "Heavy: doors jammed"), (light, heavy, "Light: hairline cracks"))

  // The spans on either side are severe, and aren't the Data center's.
  var plan = Plan()
  for span in [3, 6, first] { plan.toggle(span) }
  expect data_center.visits_text(plan) == "Not visited"
  plan.send(truth)
  plan.toggle(second)
  expect data_center.visits_text(plan) == "1 of 2 visited. {report}"
  plan.send(truth)
  expect data_center.visits_text(plan) == "2 of 2 visited. Heavy: doors jammed"
}
