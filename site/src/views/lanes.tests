import test_tabs { BrowserTab, css, open_tab }
import ./steps { path_points, texts }

with test_tabs

// The point of a path that's furthest from its middle line, as its x and its distance.
fn furthest_point(tab: BrowserTab, selector: Str) -> (Int, Int)? {
  path_points(tab, selector).map(((x, y)) => (x, y.abs())).max_by(point => point.1)
}

test "each sensor has a trace, from the roof down, on one scale" {
  tab = open_tab("/")
  expect texts(tab, ".sensor-lane .name")
    == ["Roof", "19F", "15F", "12F", "11F", "6F", "2F", "1F", "B1"]
  expect tab.has_text(css(".scale"), "±500 gal")
  expect texts(tab, "[data-floor='21'] .figure") == ["≥ 500 gal"]
    and tab.count(css(".clipped")) == 1
  expect texts(tab, "[data-floor='0'] .figure") == ["251 gal"]
  expect furthest_point(tab, "[data-floor='0'] .ink")?.1 is some(501..=503)
}

test "the lean's trace peaks when the table says, and beyond the limit's line" {
  tab = open_tab("/")

  // 32.5 s is 27.08% of the way along. The peak is drawn at 870, so 1/200 is at 870 × 144.9 / 200.
  expect furthest_point(tab, ".lean-lane .ink") == some((2708, 870))
  expect tab.attribute(css(".lean-lane .limit"), "d") == "M0,-630 H10000 M0,630 H10000"
  expect tab.count(css(".lean-lane .unknown")) == 0
  tab.click("20F–Roof")
  expect texts(tab, ".lean-lane .figure b") == ["≥ 1/497 est."]
  expect tab.count(css(".lean-lane .unknown")) == 1
}

test "a floor walks off to the end of the record with drift, and comes to rest without it" {
  tab = open_tab("/")
  tab.click("With drift")
  expect furthest_point(tab, "[data-floor='19'] .ink")?.0 is some(9900..=10_000)
  tab.click("Movement")
  expect furthest_point(tab, "[data-floor='19'] .ink")?.0 is some(2500..=4000)
  expect texts(tab, "[data-floor='21'] .unknown") == ["Unknown after the sensor saturated"]
}

test "the figures in gal are labeled as shaking, even beside traces of movement" {
  tab = open_tab("/")
  tab.click(each("With drift", "Movement"))
  expect texts(tab, ".figures, [data-floor='0'] .figure") == ["Peak shaking, A–B", "251 gal"]

  tab.resize(each(1280, 360), 800)
  label = tab.bounding_box(css(".figures"))
  expect label.y + label.height <= tab.bounding_box(css("[data-floor='21']")).y
}
