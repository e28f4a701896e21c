// How figures are written. A figure carries its own label, so that no view can leave that off.
import ./lean { Figure, Limit, Reading }
import ./ranking { spans_that_are }
import ./recording { PeakShaking }
import ./sampling { seconds }

pub fn figure_text(figure: Figure) -> Text {
  spec bare = "1/{figure.lean.one_in()}"
  claim result.starts_with("≥ ") == figure.is_lower_bound
  claim result.ends_with(" est.") == figure.is_estimate
  claim result == match (figure.is_lower_bound, figure.is_estimate) {
    (false, false) => bare
    (false, true) => "{bare} est."
    (true, false) => "≥ {bare}"
    (true, true) => "≥ {bare} est."
  }

  bound = if figure.is_lower_bound { "≥ " } else { "" }
  estimate = if figure.is_estimate { " est." } else { "" }
  "{bound}1/{figure.lean.one_in()}{estimate}"
}

pub fn lean_text(reading: Reading) -> Text {
  // So all that's proved of a figure's labels holds for a reading's too.
  claim result == figure_text(Figure {
    lean: reading.lean,
    is_estimate: reading.is_estimate,
    is_lower_bound: reading.is_lower_bound,
  })

  Reading { lean, is_estimate, is_lower_bound, .. } = reading
  figure_text(Figure { lean, is_estimate, is_lower_bound })
}

// A lean from the simulation has no label. Its N is rounded down, as a reading's is.
pub fn true_lean_text(ratio: F64) -> Text { "1/{(1.0 / ratio).floor().to_fixed(0)}" }

pub table basis_text(is_estimate: Bool, is_lower_bound: Bool) -> Str {
  false | false => "Measured"
  true  | false => "Estimate"
  false | true  => "Lower bound"
  true  | true  => "Estimate, lower bound on the average"
}

// Only a span with its own sensors is given a bound of its own. Any other may have leaned less than
// the average that's bounded.
claim every is_estimate: Bool {
  every is_lower_bound: Bool {
    basis = basis_text(is_estimate, is_lower_bound)
    (basis == "Measured") == not (is_estimate or is_lower_bound)
      and basis.starts_with("Estimate") == is_estimate
      and basis.contains("ower bound") == is_lower_bound
      and basis.ends_with("ower bound") == (is_lower_bound and not is_estimate)
      and basis.ends_with("bound on the average") == (is_lower_bound and is_estimate)
  }
}

// The one line that a planner passes on, so it has to be true without the lists under it.
pub fn headline_text(readings: [Reading], limit: Limit) -> Text {
  spec listed = spans_that_are(:over, readings, limit)
  spec estimates = listed.count(reading => reading.is_estimate)
  spec doubts = spans_that_are(:not_ruled_out, readings, limit).size

  // It begins with the length of the first list that has anything on it.
  claim result.starts_with(match (listed.size, doubts) {
    (0, 0) => "No span was seen to lean"
    (0, _) => "{doubts.with_noun("span", "spans")} may have leaned"
    else => "{listed.size.with_noun("span", "spans")} read over 1/{limit}"
  })

  // No estimate is counted as over without a word, and no span in doubt is left out.
  claim if estimates > 0 { result.contains("({estimates} estimated)") }
  claim if listed.size > 0 and doubts > 0 {
    result.ends_with("and {doubts} more can't be ruled out")
  }

  over = spans_that_are(:over, readings, limit)
  in_doubt = spans_that_are(:not_ruled_out, readings, limit)
  if not over.is_empty() {
    estimated = over.count(reading => reading.is_estimate)
    aside = if estimated > 0 { " ({estimated} estimated)" } else { "" }
    more = if in_doubt.is_empty() { "" } else { ", and {in_doubt.size} more can't be ruled out" }
    "{over.size.with_noun("span", "spans")} read over 1/{limit}{aside}{more}"
  } else if not in_doubt.is_empty() {
    "{in_doubt.size.with_noun("span", "spans")} may have leaned past 1/{limit}"
  } else {
    "No span was seen to lean past 1/{limit}"
  }
}

pub fn time_text(samples: Int) -> Text { "{seconds(samples).to_fixed(2)} s" }

// Small amounts get decimals, and large ones don't.
pub fn amount_text(amount: F64) -> Text {
  amount.to_fixed(if amount < 1.0 { 2 } else if amount < 10.0 { 1 } else { 0 })
}

pub fn shaking_text(peak: PeakShaking) -> Text {
  spec gal = F64(peak.milligal) / 1000.0
  spec figure = "{gal.to_fixed(if gal >= 10.0 { 0 } else if gal >= 1.0 { 1 } else { 2 })} gal"
  claim result.starts_with("≥ ") == peak.is_lower_bound
  claim result == if peak.is_lower_bound { "≥ {figure}" } else { figure }

  bound = if peak.is_lower_bound { "≥ " } else { "" }
  "{bound}{amount_text(F64(peak.milligal) / 1000.0)} gal"
}

expect [0.123, 4.56, 78.9].map(amount_text) == ["0.12", "4.6", "79"]
