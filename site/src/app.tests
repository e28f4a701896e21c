import test_tabs { BrowserTab, css, open_tab, wait }
import ./views/steps { enter, enter_limit, open_at, send_teams, texts }

with test_tabs

test "the example in README.md runs as shown" {
  tab = open_tab("/")
  expect texts(tab, ".findings h2")
    == ["12 spans read over 1/200 (11 estimated), and 7 more can't be ruled out"]
  rows = texts(tab, ".ranking tbody tr")
  first_three: List<Text> = ["12F–13F", "13F–14F", "14F–15F"]
  for i, span in first_three {
    expect rows[i].starts_with("1 {span}") and rows[i].contains("1/144 est.")
    expect rows[i].contains("12F and 15F")
  }

  expect rows[19].contains("20F–Roof Machine room ≥ 1/497 est.")
  expect texts(tab, ".still-to-visit h2") == ["Still to visit (19)"]

  send_teams(tab, first_three)
  expect texts(tab, ".log .ending") == List<Text>.filled(3, "30 min")
  expect texts(tab, ".log p") == List<Text>.filled(3, "Heavy: doors jammed")
  expect texts(tab, ".still-to-visit h2") == ["Still to visit (16)"]

  tab.click("Show what really happened")
  expect texts(tab, ".decision h3")[0] == "You reached 2 of the 3 that leaned furthest"
  expect texts(tab, ".worst li")[0].starts_with("Missed 5F–6F Data center")
  expect texts(tab, ".worst small")[0] == "Really 1/139, and read as 1/187 est."
  expect texts(tab, ".weak") == ["The weak story is 5F–6F."]
}

test "the shortcuts do what the help says" {
  tab = open_tab("/")
  tab.click("Help")
  expect tab.is_visible("Put cursor A at the playhead")
  tab.click("Close")
  tab.press("a")
  expect tab.texts(css(".measurements dd"))[0] == "47.50 s"
  tab.press("b")
  expect tab.texts(css(".measurements dd"))[0] == "0.00 s"
  for key in ["o", "w"] {
    tab.press("i")
    expect not tab.is_disabled("Zoom out")
    tab.press(key)
    expect tab.is_disabled("Zoom out")
  }

  tab.press("p")
  expect tab.is_visible("Pause")
}

test "clicking and typing at random breaks nothing" {
  set_time_limit(120s)
  open_tab("/").run_random_steps(60)
}

test "the page fits a phone, where a slider under the sketch bends it" {
  tab = open_tab("/")
  tab.resize(390, 800)
  expect not tab.overflows_horizontally(css("html"))
  tab.type("Instant in the sketch", "2000")
  expect tab.is_visible("The tower at 40.00 s")
}

test "a whole drill can be rehearsed on a phone" {
  tab = open_tab("/")
  tab.resize(360, 700)
  send_teams(tab, ["5F–6F", "10F–11F", "20F–Roof"])
  expect texts(tab, ".ranking .critical").size == 6 and texts(tab, ".ranking .report").size == 3
  expect texts(tab, ".log li").size == 3 and texts(tab, ".still-to-visit li").size == 16
  expect not tab.overflows_horizontally(css("html"))

  tab.click("Off Ibaraki")
  question = tab.bounding_box(css("dialog"))
  expect question.x >= 0.0 and question.x + question.width <= 360.0
  tab.click("Keep this drill")
  tab.click("Show what really happened")
  expect tab.is_visible("Really over the limit, and never visited")
  expect not tab.overflows_horizontally(css("html"))
  tab.click("Next drill")
  expect texts(tab, ".log li") == []
}

test "a phone doesn't scroll sideways, and has all three quakes whole, with touch or without" {
  width = each(320, 360, 375)
  tab = open_at(width, is_touch: each(true, false))
  for label in [
    "Under Tokyo",
    "Help",
    "Close",
    "Sensors",
    "Done",
    "Send a team to 5F–6F",
    "Send teams",
    "Show what really happened",
  ] {
    tab.click(label)
    expect not tab.overflows_horizontally(css("html, .segmented, .segmented button"))
    quakes = tab.bounding_boxes(css(".segmented button"))
    expect quakes.size == 3 and quakes.all(box => box.x >= 0.0 and box.x + box.width <= F64(width))
  }
}

// The page is at its tightest at 320 px, and just above each width where its layout changes.
fn expect_every_width_to_fit(tab: BrowserTab) {
  for width in [320, 335, 351, 360, 375, 390, 480, 601, 641, 701, 761, 981, 1121, 1241, 1920] {
    tab.resize(width, 800)
    expect not tab.overflows_horizontally(css("html, .masthead, .panel, dialog, button"))
    for box in tab.bounding_boxes(css("dialog, button, input, select, table")) {
      expect box.x >= 0.0 and box.x + box.width <= F64(width) + 0.5
    }
  }
}

test "nothing runs off the side from 320 px up, on any screen of a drill" {
  set_time_limit(120s)
  tab = open_at(1280, is_touch: each(true, false))
  (quake, number) = each(("Under Tokyo", "685"), ("Nankai Trough", "9999"))
  tab.click(quake)
  enter(tab, "Drill no.", number)
  for (opener, closer) in [("Help", "Close"), ("Sensors", "Done")] {
    tab.click(opener)
    wait(1s)
    expect_every_width_to_fit(tab)
    tab.click(closer)
  }

  send_teams(tab, ["B1–1F", "12F–13F", "14F–15F"])
  send_teams(tab, ["4F–5F", "18F–19F", "20F–Roof"])
  tab.click("Off Ibaraki")
  expect_every_width_to_fit(tab)
  tab.click("Keep this drill")
  tab.click("Show what really happened")
  for limit in ["100000", "1", "none"] {
    enter_limit(tab, limit)
    expect_every_width_to_fit(tab)
  }
}
