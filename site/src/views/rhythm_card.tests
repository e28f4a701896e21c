import test_tabs { css, open_tab }
import ./steps { path_points, texts }

with test_tabs

test "a cracked tower's rhythm is compared before and after" {
  tab = open_tab("/")
  expect texts(tab, ".rhythm .period") == ["2.14 s", "2.34 s"]
  expect texts(tab, ".rhythm h2") == ["Each sway now takes 10% longer"]
  expect texts(tab, ".rhythm .note") == ["That suggests it lost about 17% of its stiffness."]
  tab.click("Off Ibaraki")
  expect texts(tab, ".rhythm h2") == ["No clear change in its rhythm"]
}

test "the running rhythm follows the playhead, and has no figure while the roof is saturated" {
  tab = open_tab("/")
  expect texts(tab, ".rhythm-lane .figure b") == ["Unclear"]
  for _ in 0..20 { tab.press_in(css("#scrubber"), "shift+right") }
  expect texts(tab, ".rhythm-lane .figure b") == ["2.34 s"]

  // The dot for 60 s is halfway along, and above the line for the earlier period.
  expect tab.attribute(css(".beats"), "d")?.contains("M5000,-") == true
  expect tab.attribute(css(".rhythm-lane .before"), "d")?.starts_with("M0,-") == false
}

test "each wave is drawn at its own period" {
  tab = open_tab("/")

  // The fifth crest comes after 4.25 periods, at 20 units to a second.
  (row, crest) = each(("first", " 182,-10.0 "), ("last", " 199,-10.0 "))
  expect tab.attribute(css(".rhythm dl div:{row}-child path"), "d")?.contains(crest) == true
}

test "the rhythm's lane has a scale in seconds, against which its earlier period can be read" {
  tab = open_tab("/")
  expect texts(tab, ".period-mark") == ["2.4 s", "2.0 s"]

  tab.click(each("Under Tokyo", "Off Ibaraki", "Nankai Trough"))
  figures = texts(tab, ".rhythm .period, .period-mark")
    .filter_map(text => text.strip_suffix(" s")?.to_float())
  [before, _, high, low] = figures else panic("a figure is missing")
  [top, bottom, line] = tab.bounding_boxes(css(".period-mark, .rhythm-lane .before"))
      .map(box => box.y + box.height / 2.0)
    else panic("a line is missing")
  expect (low + (high - low) * (bottom - line) / (bottom - top)).is_near(before, 0.015)
  expect path_points(tab, ".beats").all(((_, y)) => y.abs() <= 750)
}
