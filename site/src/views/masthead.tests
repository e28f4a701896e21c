import test_tabs { css, open_tab, wait }
import ./steps { texts }

with test_tabs

// Drill 7's findings take fewer lines than drill 4's.
test "a click that finishes a drill's number still lands where it was aimed" {
  tab = open_tab("/")
  before = tab.bounding_box(css(".summary")).height
  tab.type("Drill no.", "7")
  tab.click(css(".peak[data-span='13']"))
  expect texts(tab, ".lean-lane .name small") == ["13F–14F"]
  wait(1s)
  expect tab.bounding_box(css(".summary")).height != before
}
