// How figures are written. A figure carries its own label, so that no view can leave that off.
import ./lean { Reading }
import ./sampling { seconds }

pub fn lean_text(reading: Reading) -> Text {
  claim if reading.is_lower_bound { result.starts_with("≥ ") } else { result.starts_with("1/") }
  claim if reading.is_estimate { result.ends_with(" est.") }

  bound = if reading.is_lower_bound { "≥ " } else { "" }
  estimate = if reading.is_estimate { " est." } else { "" }
  "{bound}1/{reading.lean.one_in()}{estimate}"
}

pub table basis_text(is_estimate: Bool, is_lower_bound: Bool) -> Str {
  false | false => "Measured"
  true  | false => "Estimate"
  false | true  => "Lower bound"
  true  | true  => "Estimate, lower bound"
}

pub fn time_text(samples: Int) -> Text { "{seconds(samples).to_fixed(2)} s" }
