import ./lean { Lean }

// This is 2.01 cm in 4 m, or 1/199.005.
fn figure(is_estimate: Bool, is_lower_bound: Bool) -> Text {
  lean = Lean { shift: -20_100, height: 4_000_000 }
  lean_text(Reading { span: 3, lean, at: 0, is_estimate, is_lower_bound })
}

test figure {
  false, false => "1/199"
  true, false  => "1/199 est."
  false, true  => "≥ 1/199"
  true, true   => "≥ 1/199 est."
}

expect [1.0 / 139.6, 1.0 / 140.01, 1.0 / 128.0].map(true_lean_text) == ["1/139", "1/140", "1/128"]

test "a peak of shaking is rounded to the nearest, and marked only if it's a lower bound" {
  (milligal, shown) = each((0, "0.00"), (126, "0.13"), (1240, "1.2"), (10_600, "11"))
  expect shaking_text(PeakShaking { milligal, at: 0, is_lower_bound: false }) == "{shown} gal"
  expect shaking_text(PeakShaking { milligal, at: 0, is_lower_bound: true }) == "≥ {shown} gal"
}
