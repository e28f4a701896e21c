import ../rules/lean { Lean }

test "a report is the first row that the true lean is over, and equal isn't over" {
  (one_in, at_it, over_it) = each(
    (100.0, Damage.heavy, Damage.severe),
    (150.0, Damage.moderate, Damage.heavy),
    (200.0, Damage.light, Damage.moderate),
    (300.0, Damage.none_seen, Damage.light),
  )

  expect damage_from(1.0 / one_in) == at_it
  expect damage_from(1.0 / (one_in - 0.001)) == over_it
}

expect damage_from(0.0) == :none_seen and damage_from(1.0) == :severe

// 2 cm in 4 m is exactly 1/200, for which the table gives Light.
test "a report is worse than it read only if it's graver than the figure's row, whatever its basis" {
  (is_estimate, is_lower_bound) = (each(false, true), each(false, true))
  (shift, worse) = each(
    (0, "light moderate heavy severe"),
    (20_000, "moderate heavy severe"),
    (-20_001, "heavy severe"),
    (40_001, ""),
  )

  lean = Lean { shift, height: 4_000_000 }
  reading = Reading { span: 3, lean, at: 0, is_estimate, is_lower_bound }
  graver = Damage.all.filter(damage => damage.is_worse_than(reading))
  expect graver.map(damage => damage.name).join(" ") == worse
}
