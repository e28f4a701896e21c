import test_tabs { css, open_blank_tab, open_tab, wait }
import ./steps { texts }

with test_tabs

// Drill 7's findings take fewer lines than drill 4's.
test "a click that finishes a drill's number still lands where it was aimed" {
  tab = open_tab("/")
  before = tab.bounding_box(css(".summary")).height
  tab.type("Drill no.", "7")
  tab.click(css(".peak[data-span='13']"))
  expect texts(tab, ".lean-lane .name small") == ["13F–14F"]
  wait(1s)
  expect tab.bounding_box(css(".summary")).height != before
}

// Drill 7 ranks the spans in another order.
test "a click on a list lands before the number that it finishes reorders that list" {
  tab = open_tab("/")
  findings = texts(tab, ".findings .span")
  tab.type("Drill no.", "7")
  tab.click(each("2F–3F", "2F–3F 1/187 est.", "Send a team to 2F–3F"))
  wait(100ms)
  expect tab.value("Drill no.") == "7" and texts(tab, ".findings .span") != findings
  expect tab.count(css(".ranking input:checked")) == 0
}

test "a tap finishes a drill's number too" {
  tab = open_blank_tab()
  tab.add_touch_screen()
  tab.visit("/")
  findings = texts(tab, ".findings .span")
  tab.type("Drill no.", "7")
  tab.tap(each("Play", "2F–3F"))
  wait(100ms)
  expect tab.value("Drill no.") == "7" and texts(tab, ".findings .span") != findings
}
