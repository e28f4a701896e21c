import test_tabs { css, open_tab }
import ./steps { texts }

with test_tabs

test "a cracked tower's rhythm is compared before and after" {
  tab = open_tab("/")
  expect texts(tab, ".rhythm .period") == ["2.14 s", "2.34 s"]
  expect texts(tab, ".rhythm h2") == ["Each sway now takes 10% longer"]
  expect texts(tab, ".rhythm .note") == ["That suggests it lost about 17% of its stiffness."]
  tab.click("Off Ibaraki")
  expect texts(tab, ".rhythm h2") == ["No clear change in its rhythm"]
}

test "the running rhythm follows the playhead, and has no figure while the roof is saturated" {
  tab = open_tab("/")
  expect texts(tab, ".rhythm-lane .figure b") == ["Unclear"]
  for _ in 0..20 { tab.press_in(css("#scrubber"), "shift+right") }
  expect texts(tab, ".rhythm-lane .figure b") == ["2.34 s"]

  // The dot for 60 s is halfway along, and above the line for the earlier period.
  expect tab.attribute(css(".beats"), "d")?.contains("M5000,-") == true
  expect tab.attribute(css(".rhythm-lane .before"), "d")?.starts_with("M0,-") == false
}

test "each wave is drawn at its own period" {
  tab = open_tab("/")

  // The fifth crest comes after 4.25 periods, at 20 units to a second.
  (row, crest) = each(("first", " 182,-10.0 "), ("last", " 199,-10.0 "))
  expect tab.attribute(css(".rhythm dl div:{row}-child path"), "d")?.contains(crest) == true
}
