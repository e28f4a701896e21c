import test_tabs { BrowserTab, css, open_tab }
import ./steps { enter_limit, fit_best_sensors, open_after_rounds, send_teams, texts }

with test_tabs

// The spans' names, which the heading has to count.
fn waiting(tab: BrowserTab) -> List<Text> {
  names = texts(tab, ".still-to-visit b")
  expect texts(tab, ".still-to-visit h2") == ["Still to visit ({names.size})"]
  names
}

test "the critical spans come first, and otherwise the list follows the ranking" {
  tab = open_tab("/")
  lines = texts(tab, ".still-to-visit li")
  expect waiting(tab).size == 19
  expect lines[..7] == [
    "12F–13F Dealing room Critical 1/144 est.",
    "11F–12F Dealing room Critical 1/152",
    "4F–5F Data center Critical 1/187 est.",
    "5F–6F Data center Critical 1/187 est.",
    "6F–7F Settlements Critical 1/223 est.",
    "7F–8F Settlements Critical 1/223 est.",
    "13F–14F Lending 1/144 est.",
  ]
  expect lines[18] == "20F–Roof Machine room ≥ 1/497 est."

  // Neither a tick nor the table's own sorting changes it.
  tab.click("Send a team to 12F–13F")
  tab.click("Span")
  expect texts(tab, ".still-to-visit li") == lines
}

test "each round takes its spans off the list" {
  (rounds, count, first) = each((1, 16, "11F–12F"), (2, 14, "11F–12F"), (4, 9, "7F–8F"))
  names = waiting(open_after_rounds(rounds))
  expect names.size == count and names[0] == first
}

test "the list follows the sensors and the limit" {
  tab = open_after_rounds(2)
  fit_best_sensors(tab)
  expect waiting(tab).size == 10
  enter_limit(tab, "143")
  expect waiting(tab) == ["11F–12F", "14F–15F", "15F–16F"]
}

test "an empty list doesn't call the building safe, or stop another round" {
  tab = open_tab("/")
  tab.click("Off Ibaraki")
  send_teams(tab, ["15F–16F", "16F–17F", "17F–18F"])
  expect waiting(tab) == ["18F–19F"] and texts(tab, ".still-to-visit p") == []
  send_teams(tab, ["18F–19F"])
  expect texts(tab, ".log p") == List<Text>.filled(4, "No damage seen, but finishes can hide it")
  expect waiting(tab) == []
  expect texts(tab, ".still-to-visit p")
    == ["No listed span is waiting for a team. That doesn't show that the building is safe."]
  expect texts(tab, ".findings h2") == ["4 spans may have leaned past 1/200"]
  send_teams(tab, ["B1–1F"])
  expect texts(tab, ".log .ending")[4] == "90 min"
}

test "a click on a waiting span jumps to its peak" {
  tab = open_tab("/")
  tab.click("20F–Roof Machine room ≥ 1/497 est.")
  expect texts(tab, ".sketch h2") == ["The tower at 31.94 s"]
}
