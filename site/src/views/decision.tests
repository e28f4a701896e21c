import test_tabs { css, open_tab, role }
import ./steps { enter, enter_limit, fit_best_sensors, open_after_rounds, send_teams, texts }

with test_tabs

test "there are three teams, and one has to be called back to free it" {
  tab = open_tab("/")
  expect tab.is_disabled("Show what really happened")
  for span in ["B1–1F", "5F–6F", "12F–13F"] { tab.click("Send a team to {span}") }
  expect tab.is_disabled("Send a team to 1F–2F")
  tab.click("Send a team to 12F–13F")
  tab.click("Send a team to 1F–2F")
  expect texts(tab, ".teams b") == ["B1–1F", "5F–6F", "1F–2F"]
}

test "the first round reports at 30 min, with the lower span first, and only once it's sent" {
  tab = open_tab("/")
  expect tab.is_disabled("Send teams") and tab.is_disabled("Show what really happened")
  for span in ["12F–13F", "13F–14F", "5F–6F"] { tab.click("Send a team to {span}") }
  expect texts(tab, ".log li") == [] and tab.is_disabled("Show what really happened")
  tab.click("Send teams")
  expect texts(tab, ".log li") == [
    "5F–6F Data center Critical 30 min Heavy: doors jammed Worse than it read",
    "12F–13F Dealing room Critical 30 min Heavy: doors jammed",
    "13F–14F Lending 30 min Heavy: doors jammed",
  ]
  expect tab.count(css(".ranking input:checked")) == 0 and tab.is_disabled("Send teams")
  expect texts(tab, ".findings h2")
    == ["12 spans read over 1/200 (11 estimated), and 7 more can't be ruled out"]
}

test "a mild report leaves a span over the limit, and it can't be visited again" {
  tab = open_after_rounds(2)
  expect texts(tab, ".log li")[3..] == [
    "10F–11F Canteen 60 min Moderate: walls cracked Worse than it read",
    "18F–19F Executive offices 60 min Light: hairline cracks",
  ]
  expect texts(tab, "tr:has([aria-label='Send a team to 18F–19F']) :is(b, .standing)")
    == ["1/177 est.", "Over the limit"]
  expect tab.is_disabled("Send a team to 18F–19F") and tab.is_enabled("Send a team to 17F–18F")
}

// In the simulation, 4F–5F truly leans by 1/200.5, and 11F–12F by 1/150.2.
test "nothing can be ticked after the fourth round" {
  tab = open_after_rounds(4)
  expect texts(tab, ".log li")[5..] == [
    "4F–5F Data center Critical 90 min Light: hairline cracks",
    "6F–7F Settlements Critical 90 min Light: hairline cracks",
    "11F–12F Dealing room Critical 90 min Moderate: walls cracked",
    "B1–1F Vault 120 min No damage seen, but finishes can hide it",
    "14F–15F Lending 120 min Heavy: doors jammed",
    "20F–Roof Machine room 120 min No damage seen, but finishes can hide it",
  ]
  expect tab.count(css(".ranking input:disabled")) == 21 and not tab.is_visible("Send teams")
}

test "other sensors and limits keep the reports, and change which are worse than they read" {
  tab = open_after_rounds(2)
  reports = texts(tab, ".log li").map(line => line.replace(" Worse than it read", ""))
  expect reports.size == 5 and tab.count(css(".worse")) == 2
  fit_best_sensors(tab)
  expect texts(tab, ".log li") == reports
  enter_limit(tab, "143")
  expect texts(tab, ".log li") == reports
  expect texts(tab, "#orders") == ["Round 3 of 4 reports at 90 min"]
}

test "spans that share a saturated estimate can have three different reports" {
  tab = open_tab("/")
  enter(tab, "Drill no.", "685")
  send_teams(tab, ["12F–13F", "13F–14F", "14F–15F"])
  expect texts(tab, ".findings .span")[..3]
    == ["12F–13F ≥ 1/117 est.", "13F–14F ≥ 1/117 est.", "14F–15F ≥ 1/117 est."]
  expect texts(tab, ".log p") == [
    "Moderate: walls cracked",
    "Heavy: doors jammed",
    "Severe: frame damaged Worse than it read",
  ]
}

test "a screen reader has a log to announce from before the first report, and keeps its place" {
  tab = open_tab("/")
  expect tab.count(css("[role=log][aria-live=polite] .log")) == 1
  tab.click("Send a team to 13F–14F")
  tab.press_in("Send teams", "enter")
  expect tab.texts(role(:log, "Reports")) == ["13F–14F Lending 30 min Heavy: doors jammed"]
  expect tab.is_focused(css("#orders"))
}

test "a double click sends one round, and doesn't show the answer" {
  (sent, heading) = each((0, "Round 2 of 4 reports at 60 min"), (3, "All 4 rounds have been sent"))
  tab = open_after_rounds(sent)
  tab.click("Send a team to 1F–2F")
  tab.double_click("Send teams")
  expect texts(tab, ".decision h3") == [heading]
}
