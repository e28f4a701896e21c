import math { tau }
import random
import test_tabs { BrowserTab, css, open_tab, wait }
import ./steps { open_at, pixels_across, point_across, seconds_at, texts }

with test_tabs

// With the whole record in sight, a pixel is about this many seconds.
const pixel = 0.2

test "dragging over the traces moves the time and bends the tower, until it's let go" {
  tab = open_tab("/")
  point_across(tab, 0.3)
  tab.pointer_down()
  expect seconds_at(tab, "Time").is_near(36.0, pixel)
  bent = tab.attribute(css(".story[data-span='9']"), "transform")
  point_across(tab, 0.5)
  tab.pointer_up()
  point_across(tab, 0.8)
  expect seconds_at(tab, "Time").is_near(60.0, pixel)
  expect tab.attribute(css(".story[data-span='9']"), "transform") != bent
}

// site/test/pen.test.mjs does the same with a pen, which waits until it's lifted.
test "a mouse moves the tower as soon as it's pressed" {
  tab = open_tab("/")
  point_across(tab, 102.0 / 120.0)
  tab.pointer_down()
  expect texts(tab, ".sketch h2") == ["The tower at 102.00 s"]
}

test "Up and Down step through time too, and an arrow with Ctrl or Alt doesn't" {
  (key, time) = each(
    ("up", "32.52"),
    ("down", "32.48"),
    ("shift+up", "33.50"),
    ("ctrl+right", "32.50"),
    ("alt+right", "32.50"),
  )

  tab = open_tab("/")
  tab.press_in(css("#scrubber"), key)
  expect texts(tab, ".sketch h2") == ["The tower at {time} s"]
}

test "the keys step through time, and stop at its ends" {
  tab = open_tab("/")
  for (key, time) in [
    ("right", "32.52"), ("shift+left", "31.52"), ("end", "119.98"), ("right", "119.98"),
  ] {
    tab.press_in(css("#scrubber"), key)
    expect texts(tab, ".sketch h2") == ["The tower at {time} s"]
  }
}

test "a pinch zooms without moving the time, and a tap works after it's interrupted" {
  tab = open_tab("/")
  surface = css("#scrubber")
  tab.finger_down(surface, pixels_across(tab, 0.4), 100.0)
  tab.finger_down(surface, pixels_across(tab, 0.6), 100.0, finger: 2)
  tab.finger_move(surface, pixels_across(tab, 0.8), 100.0, finger: 2)
  tab.cancel_touch()
  expect texts(tab, ".tick") == ["30 s", "40 s", "50 s", "60 s", "70 s", "80 s"]
  expect seconds_at(tab, "Time") == 32.5
  tab.tap(surface)
  expect seconds_at(tab, "Time").is_near(54.0, pixel)
}

test "the wheel pans sideways, and otherwise leaves the traces alone" {
  tab = open_tab("/")
  tab.type("Last second", "20")
  tab.scroll_by(css("#scrubber"), 0.0, 50.0)
  expect tab.value("First second") == "0"
  tab.scroll_by(css("#scrubber"), pixels_across(tab, 0.52), 0.0)
  expect tab.value("First second") == "10"
}

test "a drag with Shift pans the traces along with the pointer, and leaves the playhead alone" {
  (end, shown) = each((0.275, ("34", "55")), (0.825, ("23", "44")))
  tab = open_tab("/")
  tab.type("First second", "30")
  tab.type("Last second", "50")
  tab.key_down("shift")
  point_across(tab, 0.5)
  tab.pointer_down()
  point_across(tab, end)
  tab.pointer_up()
  expect (tab.value("First second"), tab.value("Last second")) == shown
  expect seconds_at(tab, "Time") == 32.5
}

test "a click with Shift still moves the playhead" {
  tab = open_tab("/")
  tab.key_down("shift")
  point_across(tab, 0.5)
  tab.pointer_down()
  tab.pointer_up()
  expect seconds_at(tab, "Time").is_near(60.0, pixel)
}

test "lifting one finger of a pinch before the other leaves the playhead alone" {
  tab = open_tab("/")
  surface = css("#scrubber")
  tab.finger_down(surface, pixels_across(tab, 0.4), 100.0)
  tab.finger_down(surface, pixels_across(tab, 0.6), 100.0, finger: 2)
  tab.finger_move(surface, pixels_across(tab, 0.8), 100.0, finger: 2)
  tab.finger_up(finger: 2)
  tab.finger_move(surface, pixels_across(tab, 0.4) + 1.0, 100.0)
  tab.finger_up()
  expect seconds_at(tab, "Time") == 32.5
}

test "a gesture that pans or zooms never moves the playhead, however it goes on" {
  set_time_limit(120s)
  seed = each(0..8)
  var rng = random.new(seed)
  tab = open_tab("/")
  surface = css("#scrubber")
  if seed % 2 == 0 {
    var fingers = List.filled_by(2 + rng.below(2), i => i + 1)
    for finger in fingers {
      tab.finger_down(surface, pixels_across(tab, 0.25 * F64(finger)), 100.0, finger: finger)
    }

    rng.shuffle(edit fingers)
    while fingers.pop() is some(finger) {
      for _ in 0..rng.below(3) {
        tab.finger_move(surface, pixels_across(tab, rng.float()), 100.0, finger: finger)
      }

      tab.finger_up(finger: finger)
    }
  } else {
    tab.key_down("shift")
    point_across(tab, 0.5)
    tab.pointer_down()
    for _ in 0..1 + rng.below(2) { point_across(tab, 0.4 * rng.float()) }
    tab.key_up("shift")
    for _ in 0..rng.below(3) { point_across(tab, rng.float()) }
    tab.pointer_up()
  }

  expect seconds_at(tab, "Time") == 32.5

  // The next plain drag moves it again.
  tab.press("w")
  point_across(tab, 0.3)
  tab.pointer_down()
  point_across(tab, 0.5)
  expect seconds_at(tab, "Time").is_near(60.0, pixel)
}

// These traces run from 30.469 s, which is between two samples.
test "a drag off the edge of zoomed traces stops there, and leaves them where they are" {
  tab = open_tab("/")
  for _ in 0..4 { tab.click("Zoom in") }
  point_across(tab, 0.5)
  tab.pointer_down()
  for fraction in [-0.01, -0.02] { point_across(tab, fraction) }
  expect texts(tab, ".tick")[0] == "31 s"
  expect seconds_at(tab, "Time") == 30.48
}

// Puts a finger on the traces, and takes it through some points, which are in pixels right and down
// from there. It stays down. Returns whether the page scrolled.
fn swipe(tab: BrowserTab, fraction: F64, points: [(F64, F64)]) -> Bool {
  surface = css("#scrubber")
  x = pixels_across(tab, fraction)
  tab.finger_down(surface, x, 200.0)
  top = tab.bounding_box(surface).y
  for (right, down) in points {
    scrolled = tab.bounding_box(surface).y - top
    tab.finger_move(surface, x + right, 200.0 + down - scrolled)
  }

  tab.bounding_box(surface).y != top
}

test "a swipe that scrolls the page leaves the tower where it is, or lets it play on" {
  end = each((0.0, -160.0), (0.0, 160.0), (12.0, -160.0))
  tab = open_at(390, is_touch: true)
  expect swipe(tab, 102.0 / 120.0, [end])
  tab.finger_up()
  expect texts(tab, ".sketch h2") == ["The tower at 32.50 s"]

  tab.tap("Play")
  expect swipe(tab, 102.0 / 120.0, [end])
  tab.finger_up()
  wait(1s)
  expect tab.is_visible("Pause") and 33.0 < seconds_at(tab, "Time") < 35.0
}

test "on a touch screen a tap moves the tower, a sideways drag leads it, and a pinch only zooms" {
  tab = open_at(390, is_touch: true)
  surface = css("#scrubber")
  _ = swipe(tab, 102.0 / 120.0, [])
  tab.finger_up()
  expect seconds_at(tab, "Time").is_near(102.0, 0.02)

  expect not swipe(tab, 102.0 / 120.0, [(pixels_across(tab, -42.0 / 120.0), 0.0)])
  expect seconds_at(tab, "Time").is_near(60.0, 0.02)
  tab.finger_up()
  tab.finger_down(surface, pixels_across(tab, 0.4), 100.0)
  tab.finger_down(surface, pixels_across(tab, 0.6), 100.0, finger: 2)
  tab.finger_move(surface, pixels_across(tab, 0.8), 100.0, finger: 2)
  for finger in [1, 2] { tab.finger_up(finger: finger) }
  expect texts(tab, ".tick") == ["30 s", "40 s", "50 s", "60 s", "70 s", "80 s"]
  expect seconds_at(tab, "Time").is_near(60.0, 0.02)
}

test "however a finger wanders, a scroll does nothing else, and a sideways drag moves the tower" {
  set_time_limit(120s)
  seed = each(0..4)
  var rng = random.new(seed)
  tab = open_at(390, is_touch: true)
  if seed % 2 == 1 { tab.tap("Zoom in") }
  var outcomes = Set<Bool>()
  for round in 0..8 {
    tab.tap("From the first tremor")
    tab.tap("Pause")
    before = tab.screen()

    // It dawdles within 14 px, where the browser hasn't yet decided, and then may set off.
    var points = List.filled_by(1 + rng.below(2), _ => {
      (distance, angle) = (6.0 + 8.0 * rng.float(), tau * rng.float())
      (distance * angle.cos(), distance * angle.sin())
    })

    (right, down) = ([-1.0, 1.0][rng.below(2)], [-1.0, 1.0][rng.below(2)])
    is_upright = round % 2 == 1
    if is_upright { points.push((14.0 * right * rng.float(), 90.0 * down)) }
    if round % 4 == 2 { points.push((60.0 * right, 50.0 * down)) }
    fraction = 0.3 + 0.4 * rng.float()
    has_scrolled = swipe(tab, fraction, points)
    tab.finger_up()
    outcomes.add(has_scrolled)

    // An upright swipe was meant to scroll, even if its dawdling made the browser think otherwise.
    if has_scrolled or is_upright {
      expect tab.screen() == before
    } else {
      playhead = tab.bounding_box(css(".playhead")).x - tab.bounding_box(css("#scrubber")).x
      expect playhead.is_near(pixels_across(tab, fraction) + points[points.size - 1].0, 2.0)
    }
  }

  expect outcomes.size == 2
}
