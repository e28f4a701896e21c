import test_tabs { css, open_tab }
import ./steps { enter, open_after_rounds, send_teams, texts }

with test_tabs

test "each span has a row, which says what its figure rests on" {
  tab = open_tab("/")
  rows = texts(tab, ".ranking tbody tr")
  expect rows.size == 21
  expect rows[0]
    == "1 12F–13F Critical Dealing room 1/144 est. 32.50 s Estimate 12F and 15F Over the limit"
  expect rows[3]
    == "4 11F–12F Critical Dealing room 1/152 32.50 s Measured 11F and 12F Over the limit"
  expect rows[19]
    == "19 20F–Roof Machine room ≥ 1/497 est. 31.94 s Estimate, lower bound on the average 19F and Roof Can't be ruled out"
  expect rows[20] == "21 B1–1F Vault 1/968 33.44 s Measured B1 and 1F Not seen over"
}

// In the simulation, 12F–13F truly leans by 1/170, which is less than its figure.
test "a saturated estimate is called a bound on the average, and not on its own span" {
  tab = open_tab("/")
  enter(tab, "Drill no.", "685")

  // These are the rank, the peak lean and the basis.
  cells = "td:is(:nth-child(2), :nth-child(5), :nth-child(7))"
  expect texts(tab, "tr:has([aria-label='Send a team to 12F–13F']) {cells}")
    == ["1", "≥ 1/117 est.", "Estimate, lower bound on the average"]
  expect texts(tab, "tr:has([aria-label='Send a team to 11F–12F']) {cells}")[1..]
    == ["≥ 1/301", "Lower bound"]
}

test "the longest basis leaves room for the standing" {
  tab = open_tab("/")
  for width in [1280, 1100, 800] {
    tab.resize(width, 800)
    expect not tab.overflows_horizontally(css(".ranking div"))
  }
}

test "sorting by span goes up the tower, and keeps each one's rank" {
  tab = open_tab("/")
  tab.click("Span")
  expect texts(tab, ".ranking td:nth-child(2)")[..3] == ["21", "18", "9"]
}

test "a visited span's row gives its whole report, beside a standing that hasn't changed" {
  tab = open_after_rounds(4)
  cells = texts(tab, ".ranking td:last-child")
  expect cells[0] == "Over the limit Heavy: doors jammed" and cells[4] == "Over the limit"
  expect cells[20] == "Not seen over No damage seen, but finishes can hide it"
  expect texts(tab, ".ranking .standing") == texts(open_tab("/"), ".ranking .standing")
}

test "the table fits its panel, from a phone to a wide window, with reports and without" {
  tab = open_tab("/")
  if each(false, true) {
    enter(tab, "Drill no.", "685")
    send_teams(tab, ["12F–13F", "14F–15F", "B1–1F"])
  }

  for width in [320, 360, 390, 761, 981, 1000, 1121, 1241] {
    tab.resize(width, 800)
    expect (width, tab.overflows_horizontally(css(".ranking div"))) == (width, false)
  }
}
