// Steps that the page's tests share.
import test_tabs { BrowserTab, css, open_blank_tab, open_tab }

// The opening page, in a window of this width that's 800 px high.
pub fn open_at(width: Int, is_touch: Bool = false) -> BrowserTab {
  tab = open_blank_tab()
  if is_touch { tab.add_touch_screen() }
  tab.resize(width, 800)
  tab.visit("/")
  tab
}

pub fn enter(tab: BrowserTab, field: Str, text: Str) {
  tab.type(field, text)
  tab.press("enter")
}

pub fn enter_limit(tab: BrowserTab, text: Str) { enter(tab, "Lean limit: 1 in", text) }

pub fn texts(tab: BrowserTab, selector: Str) -> List<Text> { tab.texts(css(selector)) }

pub fn number(tab: BrowserTab, selector: Str, attribute: Str) -> F64 {
  tab.attribute(css(selector), attribute)?.to_float() else panic("that isn't a number")
}

// The points that an SVG path gives as x,y.
pub fn path_points(tab: BrowserTab, selector: Str) -> List<(Int, Int)> {
  path = tab.attribute(css(selector), "d") else panic("that isn't a path")
  path.replace("M", "").split(' ').list().filter_map(point => {
    (x, y) = point.cut(',')
    (try x.to_int(), try y?.to_int())
  })
}

pub fn pixels_across(tab: BrowserTab, fraction: F64) -> F64 {
  fraction * tab.bounding_box(css("#scrubber")).width
}

pub fn point_across(tab: BrowserTab, fraction: F64) {
  tab.point_at(css("#scrubber"), pixels_across(tab, fraction), 100.0)
}

// The time of the playhead or a cursor.
pub fn seconds_at(tab: BrowserTab, label: Str) -> F64 {
  number(tab, "[aria-label='{label}']", "aria-valuenow") / 50.0
}

pub fn send_teams(tab: BrowserTab, spans: [Text]) {
  for span in spans { tab.click("Send a team to {span}") }
  tab.click("Send teams")
}

pub fn fit_best_sensors(tab: BrowserTab) {
  tab.click("Sensors")
  tab.click("Every floor")
  tab.type("They saturate at", "±2000 gal")
  tab.click("Done")
}

// Leaves only the basement's and the roof's, with a range that the quake doesn't reach.
pub fn fit_fewest_sensors(tab: BrowserTab) {
  tab.click("Sensors")
  for floor in ["1F", "2F", "6F", "11F", "12F", "15F", "19F"] { tab.click(floor) }
  tab.type("They saturate at", "±2000 gal")
  tab.click("Done")
}

// The opening drill, after the first `count` of these rounds.
pub fn open_after_rounds(count: Int) -> BrowserTab {
  rounds: List<List<Text>> = [
    ["12F–13F", "13F–14F", "5F–6F"],
    ["18F–19F", "10F–11F"],
    ["4F–5F", "6F–7F", "11F–12F"],
    ["B1–1F", "14F–15F", "20F–Roof"],
  ]

  tab = open_tab("/")
  for spans in rounds[..count] { send_teams(tab, spans) }
  tab
}
