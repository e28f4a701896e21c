import test_tabs { css, open_tab }
import ./steps { point_across, seconds_at, texts }

with test_tabs

// With the whole record in sight, a pixel is about this many seconds.
const pixel = 0.2

test "dragging over the traces moves the time and bends the tower, until it's let go" {
  tab = open_tab("/")
  point_across(tab, 0.3)
  tab.pointer_down()
  expect seconds_at(tab, "Time").is_near(36.0, pixel)
  bent = tab.attribute(css(".story[data-span='9']"), "transform")
  point_across(tab, 0.5)
  tab.pointer_up()
  point_across(tab, 0.8)
  expect seconds_at(tab, "Time").is_near(60.0, pixel)
  expect tab.attribute(css(".story[data-span='9']"), "transform") != bent
}

test "the keys step through time, and stop at its ends" {
  tab = open_tab("/")
  for (key, time) in [
    ("right", "32.52"), ("shift+left", "31.52"), ("end", "119.98"), ("right", "119.98"),
  ] {
    tab.press_in(css("#scrubber"), key)
    expect texts(tab, ".sketch h2") == ["The tower at {time} s"]
  }
}
