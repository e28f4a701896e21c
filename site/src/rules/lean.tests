import ./samples { swaying }

test "floors that swing equally far in opposite directions lean by twice that" {
  network = Network([swaying(0, 0.0), swaying(2, 1.0), swaying(3, -1.0), swaying(21, 0.0)])
  reading = read_span(network, 2)

  // That's 2 cm in 4 m, at the crest just before 60 s.
  expect reading.lean.one_in() is 199..=200 and reading.at is 2998..=3000
  expect not reading.is_estimate and not reading.is_lower_bound
  expect history(network, 2)[reading.at] == reading.lean
}

test "floors that swing together don't lean" {
  network = Network([swaying(0, 30.0), swaying(1, 30.0), swaying(21, 0.0)])
  expect read_span(network, 0).lean.shift == 0
}

test "the spans between two distant sensors share one estimate" {
  network = Network([swaying(0, 0.0), swaying(2, 0.0), swaying(5, 6.0), swaying(21, 6.0)])
  reading = read_span(network, each(2, 3, 4))
  expect reading.is_estimate and reading.lean.height == 12_000_000
  expect reading.lean.one_in() is 199..=200
}

test "a saturated sensor makes lower bounds of the spans on both sides of it" {
  clipped = swaying(1, 10.0, range_gal: 200)
  network = Network([swaying(0, 0.0), clipped, swaying(2, 0.0), swaying(21, 0.0)])
  expect [0, 1, 2].map(span => read_span(network, span).is_lower_bound) == [true, true, false]

  // At one sway a second, 200 gal is 5.07 cm.
  expect read_span(network, 0).lean.shift.abs() is 48_000..=52_000
}

test "a lean that equals the limit isn't over it, and a micrometer more is" {
  expect not Lean { shift: 20_000, height: 4_000_000 }.is_over(200)
  expect Lean { shift: -20_001, height: 4_000_000 }.is_over(200)
  expect not Lean { shift: 0, height: 4_000_000 }.is_over(100_000)
}

test "every limit is read as it's typed, with or without its 1/" {
  for limit in 1..=100_000 {
    expect parse_limit("{limit}") == limit and parse_limit("1/{limit}") == limit
  }
}

test parse_limit {
  "１２３４５"           => 12_345
  "１\u{ff0f}６７８９０" => 67_890
  " 200 "                => 200
  "1/0"                  => none
  "100001"               => none
  "1/-200"               => none
  "2/200"                => none
  "1/1/200"              => none
  "0.005"                => none
  "1,000"                => none
}
