import test_tabs { BrowserTab, css, open_tab, wait }
import ./steps {
  enter, enter_limit, fit_best_sensors, fit_fewest_sensors, open_after_rounds, open_at, send_teams,
  texts,
}

with test_tabs

test "the answer shows the weak span that an estimate hid, and locks the plan" {
  tab = open_tab("/")
  send_teams(tab, ["13F–14F"])
  expect tab.count(css(".worst, .visited")) == 0
  tab.double_click("Show what really happened")
  expect texts(tab, ".decision h3")[0] == "You reached 1 of the 3 that leaned furthest"
  expect texts(tab, ".worst b")[..2] == ["5F–6F", "13F–14F"]
  expect texts(tab, ".worst .badge") == ["Missed", "Reached at 30 min", "Missed"]
  expect texts(tab, ".worst small")[0] == "Really 1/139, and read as 1/187 est."
  expect tab.is_disabled("Send a team to 5F–6F")
  enter_limit(tab, "146")
  expect texts(tab, ".overlooked")
    == ["Really over 1/146, though the records didn't show it: 5F–6F."]
}

test "the next drill begins with no plan and no answer" {
  tab = open_tab("/")
  send_teams(tab, ["13F–14F"])
  tab.click("Show what really happened")
  tab.click("Next drill")
  expect tab.value("Drill no.") == "5" and not tab.is_checked("Send a team to 13F–14F")
  expect tab.count(css(".waiting")) == 3 and tab.count(css(".worst, .log li")) == 0
}

test "a measured span can really be over the limit and read under it, and the answer says so" {
  tab = open_tab("/")
  enter(tab, "Drill no.", "92")
  fit_best_sensors(tab)
  expect texts(tab, ".peak[data-span='3']") == ["1/202"]
  expect not texts(tab, ".findings .standing-over .span b").has("3F–4F")
  send_teams(tab, ["3F–4F"])
  tab.click("Show what really happened")
  expect texts(tab, ".visited li") == ["3F–4F Client rooms 1/191"]
  expect texts(tab, ".overlooked")[0].contains(" 3F–4F")
  tab.click("Help")
  expect tab.has_text(css("dialog"), "one that's just under the limit may really be over it")
}

test "the debrief counts every round" {
  tab = open_after_rounds(4)
  tab.click("Show what really happened")
  expect texts(tab, ".decision h3")[0] == "You reached 3 of the 3 that leaned furthest"
  expect texts(tab, ".worst b") == ["5F–6F", "13F–14F", "14F–15F"]
  expect texts(tab, ".worst .badge")
    == ["Reached at 30 min", "Reached at 30 min", "Reached at 120 min"]
  expect texts(tab, ".visited b") == texts(tab, ".log b")
  expect texts(tab, ".visited .ending")[5..8] == ["1/200", "1/207", "1/150"]
  expect texts(tab, ".weak") == ["The weak story is 5F–6F."]
  expect tab.is_visible("Really over the limit, and never visited")
  expect texts(tab, ".never-visited li") == [
    "15F–16F Lending 1/149",
    "16F–17F Risk and audit 1/159",
    "17F–18F Risk and audit 1/179",
    "9F–10F Call center 1/186",
  ]
}

test "a tick that's never sent is dropped, and its span is missed" {
  tab = open_after_rounds(2)
  fit_best_sensors(tab)
  enter_limit(tab, "143")
  tab.click("Send a team to 14F–15F")
  tab.click("Show what really happened")
  expect texts(tab, ".worst li")[2].starts_with("Missed 14F–15F")
  expect texts(tab, ".never-visited b") == ["14F–15F"]
  expect not tab.is_checked("Send a team to 14F–15F") and tab.count(css(".log li")) == 5
}

test "the list of spans never visited is left out if none was really over, and follows the limit" {
  tab = open_tab("/")
  tab.click("Off Ibaraki")
  send_teams(tab, ["15F–16F", "16F–17F", "17F–18F"])
  send_teams(tab, ["18F–19F"])
  tab.click("Show what really happened")
  expect not tab.is_visible("Really over the limit, and never visited")
  expect tab.count(css(".never-visited")) == 0
  enter_limit(tab, "100000")
  expect tab.count(css(".never-visited li")) == 17
    and tab.count(css(".never-visited .critical")) == 6
}

// In the simulation, 5F–6F truly leans by 1/139.6, and 13F–14F by 1/140.7.
test "a span joins the debrief's lists at the first limit that it was really over" {
  tab = open_tab("/")
  send_teams(tab, ["5F–6F"])
  tab.click("Show what really happened")
  cases: List<(Text, List<Text>, List<Text>)> = [
    ("139", [], []),
    ("140", ["Really over 1/140, though the records didn't show it: 5F–6F."], []),
    (
      "141",
      ["Really over 1/141, though the records didn't show it: 13F–14F, 5F–6F."],
      ["13F–14F Lending 1/140"],
    ),
  ]

  for (limit, overlooked, unvisited) in cases {
    enter_limit(tab, limit)
    expect texts(tab, ".overlooked") == overlooked and texts(tab, ".never-visited li") == unvisited
    expect tab.is_visible("Really over the limit, and never visited") == not unvisited.is_empty()
    expect texts(tab, ".decision h3")[0] == "You reached 1 of the 3 that leaned furthest"
  }
}

test "after drill 9999 comes drill 1, with the same sensors and limit" {
  tab = open_tab("/")
  fit_fewest_sensors(tab)
  enter_limit(tab, "150")
  enter(tab, "Drill no.", "9999")
  send_teams(tab, ["B1–1F"])
  tab.click("Show what really happened")
  tab.click("Next drill")
  expect tab.value("Drill no.") == "1" and texts(tab, ".log li") == []
  expect texts(tab, ".sensor-lane .name") == ["Roof", "B1"]
  expect texts(tab, ".findings h2") == ["21 spans may have leaned past 1/150"]
  expect texts(tab, ".departments .furthest-lean") == List<Text>.filled(3, "1/218 est.")
  expect texts(tab, ".sketch h2") == ["The tower at 32.72 s"]
  tab.click("Sensors")
  expect tab.value("They saturate at") == "2000"
}

test "the next drill can be reached under a long log, in a low window" {
  tab = open_after_rounds(2)
  tab.resize(1280, 500)
  tab.click("Show what really happened")
  tab.click("Next drill")
  expect tab.value("Drill no.") == "5"
}

fn leans_shown(tab: BrowserTab) -> Set<Text> {
  words = texts(tab, "body").join(" ").replace(",", "").words().list()
  Set.of(words.filter(word => word.starts_with("1/")).map(word => Text(word)))
}

test "the rounds bring no new figure to the page, and don't name the weak story" {
  on_record = leans_shown(open_tab("/"))
  tab = open_after_rounds(4)
  expect leans_shown(tab) == on_record and not tab.has_text(css("body"), "weak")
  tab.click("Show what really happened")
  expect leans_shown(tab).difference(on_record).has("1/139") and tab.has_text(css("body"), "weak")
}

test "another drill's answer doesn't show, even for a moment, as the last one's goes" {
  tab = open_after_rounds(1)
  tab.click("Show what really happened")
  answer = texts(tab, ".worst, .weak, .leans")
  target = each("Next drill", "Nankai Trough")
  always(() => [answer, []].has(texts(tab, ".worst, .weak, .leans")), () => tab.click(target))
  expect answer != [] and texts(tab, ".worst, .weak, .leans") == []
}

// The sketch has to be in view at that time, with that span's lean in the traces.
fn expect_peak(tab: BrowserTab, span: Str, time: Str) {
  wait(1s)
  expect texts(tab, ".sketch h2, .lean-lane .name small") == ["The tower at {time} s", span]
  sketch = tab.bounding_box(css(".sketch svg"))
  expect sketch.y >= 0.0 and sketch.y + sketch.height <= 800.0
}

test "a span in the log jumps to its peak, by mouse or by keyboard, and changes no tick or report" {
  tab = open_tab("/")
  send_teams(tab, ["5F–6F", "9F–10F"])
  tab.click("Send a team to 12F–13F")
  log = texts(tab, ".log li")
  tab.click(css(".log b", text: "5F–6F"))
  expect_peak(tab, "5F–6F", "34.64")

  // The table's last control comes just before the log.
  tab.focus("B1–1F")
  for key in ["tab", "tab", "enter"] { tab.press(key) }
  expect_peak(tab, "9F–10F", "40.36")
  expect tab.is_checked("Send a team to 12F–13F") and texts(tab, ".log li") == log
}

test "each part of the debrief jumps to a span's recorded peak, by mouse or by finger" {
  is_touch = each(false, true)
  tab = open_at(if is_touch { 390 } else { 1280 }, is_touch: is_touch)
  send_teams(tab, ["5F–6F", "9F–10F"])
  tab.click("Show what really happened")
  debrief = texts(tab, ".decision")
  for (part, span, time) in [
    (".worst", "13F–14F", "32.50"),
    (".weak", "5F–6F", "34.64"),
    (".overlooked", "10F–11F", "40.36"),
    (".never-visited", "16F–17F", "32.48"),
    (".visited", "9F–10F", "40.36"),
    (".log", "5F–6F", "34.64"),
  ] {
    name = css("{part} b", text: span)
    if is_touch { tab.tap(name) } else { tab.click(name) }
    expect_peak(tab, span, time)
    expect texts(tab, ".decision") == debrief
  }
}
