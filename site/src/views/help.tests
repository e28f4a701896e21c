import test_tabs { css, open_tab }

with test_tabs

test "Help says that an estimate or a lower bound can be too high" {
  tab = open_tab("/")
  tab.click("Help")
  for warning in [
    "It may have leaned more or less than its figure.",
    "On an estimate, ≥ bounds only the average between its sensors",
    "A figure with ≥ has the same error as any other reading",
  ] {
    expect tab.has_text(css("dialog"), warning)
  }
}

test "Help explains the reports" {
  tab = open_tab("/")
  tab.click("Help")
  for sentence in [
    "It's Severe over 1/100, Heavy over 1/150, Moderate over 1/200 and Light over 1/300.",
    "finishes can hide damage",
    "Worse than it read: The report is graver than the span's present figure would give",
  ] {
    expect tab.has_text(css("dialog"), sentence)
  }
}

test "Help says why a department's figure can have a label that its furthest span lacks" {
  tab = open_tab("/")
  tab.click("Help")
  expect tab.has_text(css("dialog"), "Its figure has est. or ≥ if either span's does")
}
