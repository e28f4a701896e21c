import test_tabs { css, open_tab }
import ./steps { enter_limit, number, open_after_rounds, texts }

with test_tabs

test "the sketch opens at the furthest lean, and is bent by just that much" {
  tab = open_tab("/")
  expect texts(tab, ".sketch h2") == ["The tower at 32.50 s"]
  times = texts(tab, ".sketch header p")[0].cut_text("×").1?.to_float() else panic("no scale")

  // From 12F to 15F is 12 m, so 1/144 is 8.3 cm, which would be half a pixel.
  shift = number(tab, "circle:nth-of-type(7).sensor", "cx")
    - number(tab, "circle:nth-of-type(6).sensor", "cx")
  expect (shift.abs() / times).is_near(0.5, 0.005)
}

test "a story is red while it's over the limit, and a ghost once its sensor has saturated" {
  tab = open_tab("/")
  enter_limit(tab, "160")
  expect tab.count(css(".story.over")) == 4 and tab.count(css(".story.over[data-span='11']")) == 1
  expect tab.count(css(".story.unknown")) == 2 and tab.count(css(".sensor.saturated")) == 1
  tab.click("20F–Roof ≥ 1/497 est.")
  expect texts(tab, ".sketch h2") == ["The tower at 31.94 s"]
  expect tab.count(css(".story.unknown")) == 0
}

test "each bar is labeled, and is drawn to the limit's scale" {
  tab = open_tab("/")
  expect texts(tab, ".peak[data-span='20']") == ["≥ 1/497 est."]
  expect tab.count(css(".peak .estimate")) == 18 and tab.count(css(".peak .arrow")) == 2
  limit_length =
    number(tab, ".profile .limit", "x1") - number(tab, ".peak[data-span='11'] .bar", "x")
  expect (number(tab, ".peak[data-span='11'] .bar", "width") / limit_length).is_near(
    200.0 / 152.0,
    0.01,
  )
}

test "a story is sheared so that its top meets the floor above" {
  tab = open_tab("/")
  [lower, upper] = [11, 12].map(span => {
    matrix = tab.attribute(css(".story[data-span='{span}']"), "transform") else ""
    matrix.split(' ').list().filter_map(part => part.to_float())
  }) else panic("there are two stories")

  // The second number is the shear and the fourth is the left edge. A story is 24 pixels tall.
  expect lower[3] != upper[3] and (lower[3] + 24.0 * lower[1]).is_near(upper[3], 0.001)
}

test "a visited story is marked in words, and the mildest mark comes with a warning" {
  expect texts(open_tab("/"), ".mark, .marks") == []
  tab = open_after_rounds(4)
  for (span, mark) in [(0, "None seen"), (4, "Light"), (10, "Moderate"), (14, "Heavy")] {
    expect texts(tab, ".mark[data-span='{span}']") == [mark]
    story = tab.bounding_box(css(".story[data-span='{span}'] .wall"))
    box = tab.bounding_box(css(".mark[data-span='{span}']"))
    expect story.y < box.y and box.y + box.height < story.y + story.height
    expect story.x < box.x and box.x + box.width < story.x + story.width
  }

  expect tab.count(css(".mark")) == 11
  expect tab.has_text(css(".marks"), "Finishes can hide damage where none is seen.")
}
