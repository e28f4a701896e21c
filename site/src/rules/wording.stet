// How figures are written. A figure carries its own label, so that no view can leave that off.
import ./lean { Reading }
import ./recording { PeakShaking }
import ./sampling { seconds }

pub fn lean_text(reading: Reading) -> Text {
  claim if reading.is_lower_bound { result.starts_with("≥ ") } else { result.starts_with("1/") }
  claim if reading.is_estimate { result.ends_with(" est.") }

  bound = if reading.is_lower_bound { "≥ " } else { "" }
  estimate = if reading.is_estimate { " est." } else { "" }
  "{bound}1/{reading.lean.one_in()}{estimate}"
}

pub table basis_text(is_estimate: Bool, is_lower_bound: Bool) -> Str {
  false | false => "Measured"
  true  | false => "Estimate"
  false | true  => "Lower bound"
  true  | true  => "Estimate, lower bound"
}

pub fn time_text(samples: Int) -> Text { "{seconds(samples).to_fixed(2)} s" }

// Small amounts get decimals, and large ones don't.
pub fn amount_text(amount: F64) -> Text {
  amount.to_fixed(if amount < 1.0 { 2 } else if amount < 10.0 { 1 } else { 0 })
}

pub fn shaking_text(peak: PeakShaking) -> Text {
  claim if peak.is_lower_bound { result.starts_with("≥ ") }

  bound = if peak.is_lower_bound { "≥ " } else { "" }
  "{bound}{amount_text(F64(peak.milligal) / 1000.0)} gal"
}

expect [0.123, 4.56, 78.9].map(amount_text) == ["0.12", "4.6", "79"]
