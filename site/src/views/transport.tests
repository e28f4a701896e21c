import test_tabs { css, open_tab, wait }
import ./steps { seconds_at, texts }

with test_tabs

test "the record plays in real time, until it's paused or scrubbed" {
  tab = open_tab("/")
  tab.click("From the first tremor")
  wait(2s)
  tab.click("Pause")
  wait(1s)
  expect seconds_at(tab, "Time").is_near(22.0, 0.07)
  tab.click("Play")
  tab.press_in(css("#scrubber"), "home")
  wait(1s)
  expect seconds_at(tab, "Time") == 0.0
}

test "holding P plays throughout, and the next press pauses" {
  tab = open_tab("/")
  tab.key_down("p")
  for _ in 0..3 {
    wait(1s)
    tab.key_repeat("p")
    expect tab.is_visible("Pause")
  }

  tab.key_up("p")
  wait(1s)
  expect seconds_at(tab, "Time").is_near(36.5, 0.07)
  tab.press("p")
  wait(1s)
  expect tab.is_visible("Play") and seconds_at(tab, "Time").is_near(36.5, 0.07)
}

test "any key that plays or pauses does so once for each press, however long it's held" {
  tab = open_tab("/")
  tab.focus("Play")
  var is_playing = false
  for key in ["p", "enter", "space"] {
    for repeats in [0, 1, 1, 2, 2, 9, 9] {
      tab.key_down(key)
      var seen: List<Bool> = [tab.is_visible("Pause")]
      for _ in 0..repeats {
        tab.key_repeat(key)
        seen.push(tab.is_visible("Pause"))
      }

      tab.key_up(key)
      is_playing = not is_playing
      expect seen == List.filled(repeats + 1, seen[0]) and tab.is_visible("Pause") == is_playing
    }
  }
}

test "a held key still goes on zooming" {
  tab = open_tab("/")
  tab.key_down("i")
  for _ in 0..5 { tab.key_repeat("i") }
  expect tab.is_disabled("Zoom in")
}

test "playing stops at the end, and then starts over at the first tremor" {
  tab = open_tab("/")
  tab.press_in(css("#scrubber"), "end")
  tab.press("left")
  tab.click("Play")
  wait(1s)
  expect seconds_at(tab, "Time") == 119.98
  tab.click("Play")
  expect seconds_at(tab, "Time") == 20.0
}

test "the buttons zoom about the playhead, which the traces then follow" {
  tab = open_tab("/")
  expect tab.is_disabled("Zoom out")
  for _ in 0..6 { tab.click("Zoom in") }
  expect tab.is_disabled("Zoom in") and texts(tab, ".tick") == ["32 s", "33 s"]
  expect (tab.value("First second"), tab.value("Last second")) == ("31", "34")
  tab.click("Play")
  wait(2s)
  expect texts(tab, ".tick") == ["34 s", "35 s"]
}

test "I zooms about the middle while the playhead is out of sight, and W shows the whole record" {
  tab = open_tab("/")
  tab.type("First second", "100")
  tab.focus(css("#scrubber"))
  for (key, shown) in [("i", ("105", "115")), ("w", ("0", "120"))] {
    tab.press(key)
    expect (tab.value("First second"), tab.value("Last second")) == shown
    expect seconds_at(tab, "Time") == 32.5
  }
}

test "the slider chooses the seconds in sight, until another drill begins" {
  tab = open_tab("/")
  tab.type("First second", "20")
  tab.type("Last second", "40")
  expect texts(tab, ".tick") == ["20 s", "25 s", "30 s", "35 s", "40 s"]
  tab.click("Play")
  tab.click("Nankai Trough")
  expect tab.is_disabled("Zoom out") and tab.is_visible("Play")
}
