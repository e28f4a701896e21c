// Steps that the page's tests share.
import test_tabs { BrowserTab, css }

pub fn enter(tab: BrowserTab, field: Str, text: Str) {
  tab.type(field, text)
  tab.press("enter")
}

pub fn enter_limit(tab: BrowserTab, text: Str) { enter(tab, "Lean limit: 1 in", text) }

pub fn texts(tab: BrowserTab, selector: Str) -> List<Text> { tab.texts(css(selector)) }

pub fn number(tab: BrowserTab, selector: Str, attribute: Str) -> F64 {
  tab.attribute(css(selector), attribute)?.to_float() else panic("that isn't a number")
}

// The points that an SVG path gives as x,y.
pub fn path_points(tab: BrowserTab, selector: Str) -> List<(Int, Int)> {
  path = tab.attribute(css(selector), "d") else panic("that isn't a path")
  path.replace("M", "").split(' ').list().filter_map(point => {
    (x, y) = point.cut(',')
    (try x.to_int(), try y?.to_int())
  })
}

pub fn pixels_across(tab: BrowserTab, fraction: F64) -> F64 {
  fraction * tab.bounding_box(css("#scrubber")).width
}

pub fn point_across(tab: BrowserTab, fraction: F64) {
  tab.point_at(css("#scrubber"), pixels_across(tab, fraction), 100.0)
}

// The time of the playhead or a cursor.
pub fn seconds_at(tab: BrowserTab, label: Str) -> F64 {
  number(tab, "[aria-label='{label}']", "aria-valuenow") / 50.0
}
