import test_tabs { BrowserTab, css, open_tab }
import ./steps { enter, enter_limit, fit_best_sensors, send_teams, texts }

with test_tabs

const over = "Over the limit"
const in_doubt = "Can't be ruled out"
const not_seen = "Not seen over"

const opening_figures: List<Text> = ["1/187 est.", "1/223 est.", "1/144 est."]
const unvisited: List<Text> = ["Not visited", "Not visited", "Not visited"]

const all_visited: List<Text> = [
  "2 of 2 visited. Heavy: doors jammed",
  "2 of 2 visited. Light: hairline cracks",
  "2 of 2 visited. Heavy: doors jammed",
]

fn panel(tab: BrowserTab) -> List<Text> { texts(tab, ".departments") }

fn figures(tab: BrowserTab) -> List<Text> { texts(tab, ".departments .furthest-lean") }

fn standings(tab: BrowserTab) -> List<Text> { texts(tab, ".departments .standing") }

fn visits(tab: BrowserTab) -> List<Text> { texts(tab, ".departments .visits") }

test "the three lines are there before the first round, and a tick changes nothing" {
  tab = open_tab("/")
  expect texts(tab, ".departments h2, .departments li") == [
    "Critical departments",
    "Data center (4F–6F) 1/187 est. Over the limit Not visited",
    "Settlements (6F–8F) 1/223 est. Can't be ruled out Not visited",
    "Dealing room (11F–13F) 1/144 est. Over the limit Not visited",
  ]

  before = panel(tab)
  for span in ["5F–6F", "13F–14F"] { tab.click("Send a team to {span}") }
  expect panel(tab) == before
}

test "each round adds its reports, which stay as the sensors and the limit change" {
  tab = open_tab("/")
  send_teams(tab, ["4F–5F", "6F–7F", "11F–12F"])
  expect visits(tab) == [
    "1 of 2 visited. Light: hairline cracks",
    "1 of 2 visited. Light: hairline cracks",
    "1 of 2 visited. Moderate: walls cracked",
  ]

  send_teams(tab, ["5F–6F", "7F–8F", "12F–13F"])
  expect visits(tab) == all_visited
  expect figures(tab) == opening_figures and standings(tab) == [over, in_doubt, over]

  fit_best_sensors(tab)
  expect figures(tab) == ["1/142", "1/209", "1/145"] and standings(tab) == [over, in_doubt, over]
  expect visits(tab) == all_visited
  enter_limit(tab, "100")
  expect standings(tab) == [not_seen, not_seen, not_seen] and visits(tab) == all_visited
}

test "a milder report or the answer leaves the gravest in place, until the next drill" {
  tab = open_tab("/")
  send_teams(tab, ["5F–6F", "12F–13F", "13F–14F"])
  send_teams(tab, ["4F–5F", "11F–12F"])
  heavy = "2 of 2 visited. Heavy: doors jammed"
  expect visits(tab) == [heavy, "Not visited", heavy]

  before = panel(tab)
  tab.click("Show what really happened")
  expect panel(tab) == before
  tab.click("Next drill")
  expect visits(tab) == unvisited
}

test "the standings follow the limit, and the figures don't" {
  tab = open_tab("/")
  enter_limit(tab, "150")
  expect standings(tab) == [in_doubt, in_doubt, over] and figures(tab) == opening_figures
  enter_limit(tab, "250")
  expect standings(tab) == [over, over, over] and figures(tab) == opening_figures
}

test "the span that reads less still gives the line its label, and its doubt" {
  (number, lower, upper, line) = each(
    ("28", "1/298", "1/350 est.", "1/298 est. Can't be ruled out"),
    ("25", "1/119", "≥ 1/352 est.", "≥ 1/119 est. Over the limit"),
    ("31", "≥ 1/469", "1/138 est.", "≥ 1/138 est. Over the limit"),
  )

  tab = open_tab("/")
  enter(tab, "Drill no.", number)
  expect [11, 12].flat_map(span => texts(tab, ".peak[data-span='{span}']")) == [lower, upper]
  expect texts(tab, ".departments li")[2] == "Dealing room (11F–13F) {line} Not visited"
}

test "the mildest report is given in full, and the panel fits a phone or any wider window" {
  tab = open_tab("/")
  tab.click("Off Ibaraki")
  fit_best_sensors(tab)
  send_teams(tab, ["4F–5F", "5F–6F"])
  for width in [320, 360, 701, 1000, 1280] {
    tab.resize(width, 800)
    expect figures(tab) == ["1/963", "1/1188", "1/1162"]
    expect standings(tab) == [not_seen, not_seen, not_seen]
    expect visits(tab)
      == ["2 of 2 visited. No damage seen, but finishes can hide it", "Not visited", "Not visited"]
    expect not tab.overflows_horizontally(css("html, .departments, .departments *"))
  }
}

test "on a phone the panel is on the first screen, and keeps its height as the limit is typed" {
  tab = open_tab("/")
  tab.resize(360, 640)
  opening = tab.bounding_box(css(".departments"))
  expect opening.y + opening.height <= 640.0
  for limit in ["1", "150", "100000"] {
    enter_limit(tab, limit)
    expect tab.bounding_box(css(".departments")).height == opening.height
    expect not tab.overflows_horizontally(css("html, .departments, .departments *"))
  }
}
