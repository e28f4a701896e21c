import test_tabs { css, open_tab, wait }
import ./steps { enter, enter_limit, fit_best_sensors, send_teams, texts }

with test_tabs

test "the headline says how many of the spans over the limit are estimates, and how many more may be" {
  tab = open_tab("/")
  expect texts(tab, ".findings h2")
    == ["12 spans read over 1/200 (11 estimated), and 7 more can't be ruled out"]
  enter_limit(tab, "150")
  expect texts(tab, ".findings h2")
    == ["3 spans read over 1/150 (3 estimated), and 16 more can't be ruled out"]
  enter_limit(tab, "100000")
  expect texts(tab, ".findings h2") == ["21 spans read over 1/100000 (18 estimated)"]
}

test "the headline counts no estimates when every span is measured" {
  tab = open_tab("/")
  fit_best_sensors(tab)
  expect texts(tab, ".findings h2") == ["10 spans read over 1/200, and 4 more can't be ruled out"]
  enter_limit(tab, "143")
  expect texts(tab, ".findings h2") == ["1 span read over 1/143, and 5 more can't be ruled out"]
  enter_limit(tab, "100000")
  expect texts(tab, ".findings h2") == ["21 spans read over 1/100000"]
}

test "the headline counts a saturated estimate as estimated" {
  tab = open_tab("/")
  enter(tab, "Drill no.", "685")
  expect texts(tab, ".findings h2")
    == ["7 spans read over 1/200 (7 estimated), and 12 more can't be ruled out"]
}

// In the simulation, these four spans truly lean by 1/143, 1/141, 1/143 and 1/150.
test "the spans over the limit are listed, and those that an estimate or saturation hides" {
  tab = open_tab("/")
  enter_limit(tab, "160")
  expect texts(tab, ".findings h2")
    == ["4 spans read over 1/160 (3 estimated), and 15 more can't be ruled out"]
  expect texts(tab, ".findings .standing-over .span")
    == ["12F–13F 1/144 est.", "13F–14F 1/144 est.", "14F–15F 1/144 est.", "11F–12F 1/152"]
  expect texts(tab, ".findings .standing-not_ruled_out .span") == [
    "15F–16F 1/177 est.", "16F–17F 1/177 est.", "17F–18F 1/177 est.", "18F–19F 1/177 est.",
    "2F–3F 1/187 est.", "3F–4F 1/187 est.", "4F–5F 1/187 est.", "5F–6F 1/187 est.",
    "6F–7F 1/223 est.", "7F–8F 1/223 est.", "8F–9F 1/223 est.", "9F–10F 1/223 est.",
    "10F–11F 1/223 est.", "19F–20F ≥ 1/497 est.", "20F–Roof ≥ 1/497 est.",
  ]
}

test "a tight limit lists all 21 spans, and a loose one still lists those in doubt" {
  tab = open_tab("/")
  enter_limit(tab, "1000")
  expect texts(tab, ".findings .standing-over .span").size == 21
  enter_limit(tab, "144")
  expect texts(tab, ".findings h2") == ["19 spans may have leaned past 1/144"]
  enter_limit(tab, "30")
  expect texts(tab, ".findings h2") == ["2 spans may have leaned past 1/30"]
  expect texts(tab, ".findings .span b") == ["19F–20F", "20F–Roof"]
}

test "a limit that makes no sense leaves the last one in force" {
  tab = open_tab("/")
  for text in ["", "0", "-5", "half", "100001"] {
    enter_limit(tab, text)
    expect texts(tab, ".findings h2")
      == ["12 spans read over 1/200 (11 estimated), and 7 more can't be ruled out"]
    expect texts(tab, ".refusal")[0].ends_with("The limit is still 1/200.")
  }

  enter_limit(tab, each(" 1/150", "１\u{ff0f}１５０"))
  expect texts(tab, ".findings h2")
    == ["3 spans read over 1/150 (3 estimated), and 16 more can't be ruled out"]
  expect texts(tab, ".refusal").is_empty()
}

test "the limit's field stays where it is as the headline grows and shrinks" {
  tab = open_tab("/")
  place = tab.bounding_box(css(".findings input"))
  for limit in ["1", "100000", "150"] {
    enter_limit(tab, limit)
    expect tab.bounding_box(css(".findings input")) == place
  }
}

test "a drill's number brings back the same findings" {
  tab = open_tab("/")
  first = texts(tab, ".findings .span")
  enter(tab, "Drill no.", "5")
  expect texts(tab, ".findings .span") != first
  enter(tab, "Drill no.", "4")
  expect texts(tab, ".findings .span") == first
}

test "after a mild quake, the findings still say where to begin" {
  tab = open_tab("/")
  tab.click("Off Ibaraki")

  // 1/799 over four stories is 2 cm, which would be 1/200 in one.
  expect texts(tab, ".findings h2") == ["4 spans may have leaned past 1/200"]
  enter_limit(tab, "150")
  expect texts(tab, ".findings h2") == ["No span was seen to lean past 1/150"]
  expect texts(tab, ".furthest")[0].contains("1/799 est., at 15F–16F. An estimate is an average")
}

// In the simulation, 3F–4F truly leans by 1/191.
test "a measured span that reads just under the limit is still listed" {
  tab = open_tab("/")
  enter(tab, "Drill no.", "92")
  fit_best_sensors(tab)
  expect texts(tab, ".findings .standing-not_ruled_out .span").has("3F–4F 1/202")
}

test "a weak story that an estimate averages away is still listed" {
  tab = open_tab("/")
  tab.click("Nankai Trough")
  enter(tab, "Drill no.", "2")
  send_teams(tab, ["3F–4F"])
  tab.click("Show what really happened")
  expect texts(tab, ".visited li") == ["3F–4F Client rooms 1/160"]
  expect texts(tab, ".findings .standing-not_ruled_out .span").has("3F–4F 1/209 est.")
}

test "a span under the headline leaves the page where it is, and one in the ranking scrolls it" {
  tab = open_tab("/")
  tab.click("5F–6F 1/187 est.")
  wait(1s)
  expect texts(tab, ".sketch h2") == ["The tower at 34.64 s"]
  expect tab.bounding_box(css("html")).y == 0.0

  tab.scroll_by(css(".findings"), 0.0, 2000.0)
  wait(1s)
  expect tab.bounding_box(css(".sketch")).y < 0.0
  tab.click("9F–10F")
  wait(1s)
  expect texts(tab, ".sketch h2") == ["The tower at 40.36 s"]
  sketch = tab.bounding_box(css(".sketch svg"))
  expect sketch.y >= 0.0 and sketch.y + sketch.height <= 800.0
}
