import test_tabs { BrowserTab, css, open_tab }
import ./steps { path_points, texts }

with test_tabs

// The point of a path that's furthest from its middle line, as its x and its distance.
fn furthest_point(tab: BrowserTab, selector: Str) -> (Int, Int)? {
  path_points(tab, selector).map(((x, y)) => (x, y.abs())).max_by(point => point.1)
}

test "each sensor has a trace, from the roof down, on one scale" {
  tab = open_tab("/")
  expect texts(tab, ".sensor-lane .name")
    == ["Roof", "19F", "15F", "12F", "11F", "6F", "2F", "1F", "B1"]
  expect tab.has_text(css(".scale"), "±500 gal")
  expect texts(tab, "[data-floor='21'] .figure") == ["≥ 500 gal"]
    and tab.count(css(".clipped")) == 1
  expect texts(tab, "[data-floor='0'] .figure") == ["251 gal"]
  expect furthest_point(tab, "[data-floor='0'] .ink")?.1 is some(501..=503)
}

test "the lean's trace peaks when the table says, and beyond the limit's line" {
  tab = open_tab("/")

  // 32.5 s is 27.08% of the way along. The peak is drawn at 870, so 1/200 is at 870 × 144.9 / 200.
  expect furthest_point(tab, ".lean-lane .ink") == some((2708, 870))
  expect tab.attribute(css(".lean-lane .limit"), "d") == "M0,-630 H10000 M0,630 H10000"
  expect tab.count(css(".lean-lane .unknown")) == 0
  tab.click("20F–Roof")
  expect texts(tab, ".lean-lane .figure b") == ["≥ 1/497 est."]
  expect tab.count(css(".lean-lane .unknown")) == 1
}

test "a floor walks off to the end of the record with drift, and comes to rest without it" {
  tab = open_tab("/")
  tab.click("With drift")
  expect furthest_point(tab, "[data-floor='19'] .ink")?.0 is some(9900..=10_000)
  tab.click("Movement")
  expect furthest_point(tab, "[data-floor='19'] .ink")?.0 is some(2500..=4000)
  expect texts(tab, "[data-floor='21'] .unknown") == ["Unknown after the sensor saturated"]
}

test "the figures in gal are labeled as shaking, even beside traces of movement" {
  tab = open_tab("/")
  tab.click(each("With drift", "Movement"))
  expect texts(tab, ".figures, [data-floor='0'] .figure") == ["Peak shaking, A–B", "251 gal"]

  tab.resize(each(1280, 360), 800)
  label = tab.bounding_box(css(".figures"))
  expect label.y + label.height <= tab.bounding_box(css("[data-floor='21']")).y
}

const whole_label = "Unknown after the sensor saturated"

// The label on a lane's shading, if it has one, which has to lie inside that shading.
fn shading_label(tab: BrowserTab, lane: Str) -> Text {
  shading = tab.bounding_box(css("{lane} .unknown"))
  label = texts(tab, "{lane} .unknown > span").first() else return ""
  box = tab.bounding_box(css("{lane} .unknown > span"))
  expect shading.x <= box.x and box.x + box.width <= shading.x + shading.width
  expect shading.y <= box.y and box.y + box.height <= shading.y + shading.height
  label
}

test "on a phone the roof is still shaded from where it saturated, under a shorter label" {
  tab = open_tab("/")
  tab.resize(360, 800)
  tab.click(each("Movement", "With drift"))
  expect shading_label(tab, "[data-floor='21']") == "Unknown"

  // It saturated just after 32 s of the 120.
  paper = tab.bounding_box(css("[data-floor='21'] .paper"))
  shading = tab.bounding_box(css("[data-floor='21'] .unknown"))
  expect (shading.x - paper.x).is_near(paper.width * 32.0 / 120.0, 1.0)
  expect (shading.x + shading.width).is_near(paper.x + paper.width, 0.1)
}

test "the shading's label is whole, shorter or left out, at any width and zoom" {
  set_time_limit(120s)
  tab = open_tab("/")
  tab.click("Movement")
  tab.click("20F–Roof")
  var seen = Set<Text>()
  for last_second in [120, 60, 45, 38, 33] {
    tab.type("Last second", "{last_second}")
    for width in [320, 360, 440, 500, 600, 768, 1000, 1280] {
      tab.resize(width, 800)
      for lane in ["[data-floor='21']", ".lean-lane"] { seen.add(shading_label(tab, lane)) }
    }
  }

  expect seen.keys().sorted() == ["", "Unknown", whole_label]
}
