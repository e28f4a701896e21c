// What a team sees in a span, which is damage and never a figure.
import ../rules/lean { Lean, Reading }

// From the mildest to the gravest. No case means "safe", since a team can't see that.
pub table Damage | mark: Str   | report: Str {
  none_seen      | "None seen" | "No damage seen, but finishes can hide it"
  light          | "Light"     | "Light: hairline cracks"
  moderate       | "Moderate"  | "Moderate: walls cracked"
  heavy          | "Heavy"     | "Heavy: doors jammed"
  severe         | "Severe"    | "Severe: frame damaged"
}

// The first row that a lean is over. A true lean and a figure are compared in different ways.
fn first_row(is_over: fn(Int) -> Bool) -> Damage {
  if is_over(100) { return :severe }
  if is_over(150) { return :heavy }
  if is_over(200) { return :moderate }
  if is_over(300) { :light } else { :none_seen }
}

pub fn damage_from(true_lean: F64) -> Damage {
  claim (result == :severe) == (true_lean > 1.0 / 100.0)
  claim (result is :severe | :heavy) == (true_lean > 1.0 / 150.0)
  claim (result is :severe | :heavy | :moderate) == (true_lean > 1.0 / 200.0)
  claim (result != :none_seen) == (true_lean > 1.0 / 300.0)

  first_row(one_in => true_lean > 1.0 / F64(one_in))
}

// It goes by the figure as it's shown, whether that's measured, estimated or a lower bound.
pub fn Damage.is_worse_than(self, reading: Reading) -> Bool {
  spec one_in = reading.lean.one_in()
  claim result == match self {
    :severe => one_in >= 100
    :heavy => one_in >= 150
    :moderate => one_in >= 200
    :light => one_in >= 300
    :none_seen => false
  }

  Int(self) > Int(first_row(limit => reading.lean.is_over(limit)))
}
