import random
import test_tabs { BrowserTab, css, open_tab, wait }
import ../drill/quake { Quake }
import ./model { span_label }
import ./steps { enter, open_at, pixels_across, point_across, seconds_at, texts }

with test_tabs

const notice = "This sway is far from the tower's own rhythm. Try one where it sways freely, after the strong shaking."

test "a peak is a lower bound only while a saturated sample is between the cursors" {
  tab = open_tab("/")
  expect texts(tab, ".measurements dd") == ["60.00 s", "≥ 500 gal (Roof)"]

  // This takes B past A, to cover the quiet start, where the ground's hum is under 0.2 gal.
  tab.press_in("Cursor B", "home")
  expect texts(tab, ".measurements dd")[0] == "20.00 s"
  expect not tab.has_text(css(".measurements"), "≥")
  expect texts(tab, ".sensor-lane .figure").all(figure => figure.starts_with("0."))
}

test "a cursor follows a drag, and leaves the playhead alone" {
  tab = open_tab("/")
  tab.point_at("Cursor B", 10.0, 10.0)
  tab.pointer_down()
  tab.point_at(css("#scrubber"), pixels_across(tab, 0.25) + 10.0, 50.0)
  tab.pointer_up()
  point_across(tab, 0.9)
  tab.hover("Cursor B")
  expect seconds_at(tab, "Cursor B").is_near(30.0, 0.2) and seconds_at(tab, "Time") == 32.5
}

test "the keys step a cursor, and leave the playhead alone" {
  tab = open_tab("/")
  for key in ["shift+right", "up"] { tab.press_in("Cursor A", key) }
  expect texts(tab, ".measurements dd")[0] == "58.98 s" and seconds_at(tab, "Time") == 32.5
}

// The cracked tower's period is 2.344 s, and the cursors stand on samples that are 0.02 s apart.
test "one sway of the ringing tower takes its natural period" {
  tab = open_tab("/")
  for _ in 0..25 { tab.press_in(css("#scrubber"), "shift+right") }
  tab.click("Time one sway")
  expect texts(tab, ".measurements dd")[0] == "2.36 s"
  expect seconds_at(tab, "Cursor A") <= 57.5 <= seconds_at(tab, "Cursor B")
  tab.click("Off Ibaraki")
  expect texts(tab, ".measurements dd")[0] == "60.00 s"
}

test "the peaks leave out what came before the first cursor" {
  tab = open_tab("/")
  tab.press_in("Cursor A", "end")
  expect texts(tab, ".measurements dd")[0] == "39.98 s"
  expect texts(tab, ".sensor-lane .figure, .measurements dd")
    .all(figure => not figure.contains("≥"))
}

// The roof saturates at 31.96 s, so this span has no lean at the end of the record.
test "a sway from long before the playhead isn't timed in place of one that wasn't recorded" {
  tab = open_tab("/")
  tab.click("20F–Roof")
  tab.press_in(css("#scrubber"), "end")
  tab.click("Time one sway")
  expect texts(tab, ".measurements dd")[0] == "60.00 s"
  expect tab.has_text(css("body"), "20F–Roof has no whole sway on record near 119.98 s")
}

// 110% of 2.34 s is 2.574 s, and 90% of 2.14 s is 1.926 s.
test "a sway that's far from the rhythm is still timed, and gets a notice" {
  (quake, number, rhythm, sway, is_far) = each(
    ("Under Tokyo", "4", "2.14 s to 2.34 s", "2.44 s", false),
    ("Under Tokyo", "3", "2.14 s to 2.21 s", "1.70 s", true),
    ("Off Ibaraki", "4", "2.14 s to 2.14 s", "1.90 s", true),
  )

  tab = open_tab("/")
  tab.click(quake)
  enter(tab, "Drill no.", number)
  tab.click("Time one sway")
  expect texts(tab, ".rhythm .period").join(" to ") == rhythm
  expect texts(tab, ".measurements dd")[0] == sway
  expect tab.has_text(css("body"), notice) == is_far
}

// Only a phone has the slider that goes straight to an instant.
fn open_on_phone(quake: Quake, number: Int) -> BrowserTab {
  tab = open_at(390)
  tab.click(quake.title)
  enter(tab, "Drill no.", "{number}")
  tab
}

// It first waits for any earlier notice to go.
fn time_sway_at(tab: BrowserTab, instant: Int) {
  wait(10s)
  tab.type("Instant in the sketch", "{instant}")
  tab.click("Time one sway")
}

fn hundredths(figure: Str) -> Int {
  figure.replace(".", "").strip_suffix(" s")?.to_int() else panic("{figure} isn't a time")
}

test "a sway of exactly 110% of the longer period gets no notice, and the next longer one does" {
  tab = open_on_phone(:beneath, 58)
  expect texts(tab, ".rhythm .period")[1] == "2.20 s"
  for (instant, sway, is_far) in [(2100, "2.42 s", false), (2040, "2.44 s", true)] {
    time_sway_at(tab, instant)
    expect texts(tab, ".measurements dd")[0] == sway
    expect tab.has_text(css("body"), notice) == is_far
  }
}

test "in drawn drills, the notice comes just when the figures on the page are over 10% apart" {
  set_time_limit(120s)
  var rng = random.new(1)
  var kinds = Set<Text>()
  for round in 0..6 {
    tab = open_on_phone(Quake.all[round % 3], 1 + rng.below(9999))
    periods = texts(tab, ".rhythm .period").map(hundredths).sorted()
    for _ in 0..12 {
      tab.click(span_label(rng.below(21)))
      time_sway_at(tab, rng.below(3000))
      sway = hundredths(texts(tab, ".measurements dd")[0])
      kind = if tab.has_text(css("body"), "has no whole sway on record") {
        "untimed"
      } else if 100 * sway < 90 * periods[0] {
        "quick"
      } else if 100 * sway > 110 * periods[1] {
        "slow"
      } else {
        "near"
      }

      expect tab.has_text(css("body"), notice) == (kind == "quick" or kind == "slow")
      kinds.add(kind)
    }

    tab.close()
  }

  // The draws have to reach all four kinds.
  expect kinds.size == 4
}
