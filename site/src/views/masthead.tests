import test_tabs { css, open_tab, wait }
import ./steps { enter, open_after_rounds, open_at, send_teams, texts }

with test_tabs

// Drill 7's findings take fewer lines than drill 4's.
test "a click that finishes a drill's number still lands where it was aimed" {
  tab = open_tab("/")
  before = tab.bounding_box(css(".summary")).height
  tab.type("Drill no.", "7")
  tab.click(css(".peak[data-span='13']"))
  expect texts(tab, ".lean-lane .name small") == ["13F–14F"]
  wait(1s)
  expect tab.bounding_box(css(".summary")).height != before
}

// Drill 7 ranks the spans in another order.
test "a click on a list lands before the number that it finishes reorders that list" {
  tab = open_tab("/")
  findings = texts(tab, ".findings .span")
  tab.type("Drill no.", "7")
  tab.click(each("2F–3F", "2F–3F 1/187 est.", "Send a team to 2F–3F"))
  wait(100ms)
  expect tab.value("Drill no.") == "7" and texts(tab, ".findings .span") != findings
  expect tab.count(css(".ranking input:checked")) == 0
}

test "a tap finishes a drill's number too" {
  tab = open_at(1280, is_touch: true)
  findings = texts(tab, ".findings .span")
  tab.type("Drill no.", "7")
  tab.tap(each("Play", "2F–3F"))
  wait(100ms)
  expect tab.value("Drill no.") == "7" and texts(tab, ".findings .span") != findings
}

test "a number that's no drill's leaves the drill as it is" {
  tab = open_tab("/")
  enter(tab, "Drill no.", each("0", "10000", "2.5"))
  expect texts(tab, ".masthead [aria-pressed=true], .findings h2")
    == ["Under Tokyo", "12 spans read over 1/200 (11 estimated), and 7 more can't be ruled out"]
}

test "once a round has been sent, another number or quake asks first" {
  tab = open_after_rounds(1)
  enter(tab, "Drill no.", "5")
  expect tab.has_text(css("dialog"), "Change to Under Tokyo 5?")
  tab.click("Keep this drill")
  expect tab.value("Drill no.") == "4" and tab.count(css(".log li")) == 3
  tab.click("Nankai Trough")
  tab.click("Start over")
  expect texts(tab, ".masthead [aria-pressed=true]") == ["Nankai Trough"]
  expect tab.value("Drill no.") == "4" and texts(tab, ".log li") == []
  send_teams(tab, ["5F–6F"])
  expect texts(tab, ".log .ending") == ["30 min"]
  enter(tab, "Drill no.", "5")
  tab.click("Start over")
  expect tab.value("Drill no.") == "5" and texts(tab, ".log li") == []
}

test "keeping the drill leaves everything as it was" {
  tab = open_after_rounds(1)
  for target in ["Send a team to 1F–2F", "20F–Roof", "Zoom in"] { tab.click(target) }
  tab.press("a")
  before = tab.screen()
  if each(true, false) { tab.click("Off Ibaraki") } else { enter(tab, "Drill no.", "5") }

  // Enter answers with whichever button has the focus.
  match each("", "escape", "enter") {
    "" => tab.click("Keep this drill")
    key => tab.press(key)
  }

  expect tab.screen() == before
  expect texts(tab, ".masthead [aria-pressed=true]") == ["Under Tokyo"]
  expect tab.value("Drill no.") == "4" and tab.is_checked("Send a team to 1F–2F")
}

test "nothing is asked before the first round, for the same drill, or after the answer" {
  tab = open_tab("/")
  tab.click("Send a team to 5F–6F")
  tab.click("Off Ibaraki")
  expect tab.count(css("dialog, .ranking input:checked")) == 0
  send_teams(tab, ["5F–6F"])
  tab.click("Off Ibaraki")
  enter(tab, "Drill no.", "04")
  expect tab.count(css("dialog")) == 0 and tab.count(css(".log li")) == 1
  tab.click("Show what really happened")
  if each(true, false) { tab.click("Under Tokyo") } else { enter(tab, "Drill no.", "5") }
  expect tab.count(css("dialog, .log li, .worst")) == 0
}

test "a press that finishes another number brings up the question, and doesn't end the drill" {
  tab = open_after_rounds(1)
  tab.type("Drill no.", "5")
  tab.hover(each("Show what really happened", "Nankai Trough"))
  tab.pointer_down()
  tab.pointer_up()
  wait(100ms)
  expect tab.has_text(css("dialog"), "Change to Under Tokyo 5?")
  tab.click("Keep this drill")
  expect tab.value("Drill no.") == "4" and tab.count(css(".log li")) == 3
  expect tab.count(css("dialog, .worst")) == 0
}
