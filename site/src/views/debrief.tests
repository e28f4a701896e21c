import test_tabs { css, open_tab }
import ./steps { enter, enter_limit, texts }

with test_tabs

test "there are three teams, and one has to be called back to free it" {
  tab = open_tab("/")
  expect tab.is_disabled("Show what really happened")
  for span in ["B1–1F", "5F–6F", "12F–13F"] { tab.click("Send a team to {span}") }
  expect tab.is_disabled("Send a team to 1F–2F")
  tab.click("Send a team to 12F–13F")
  tab.click("Send a team to 1F–2F")
  expect texts(tab, ".teams b") == ["B1–1F", "5F–6F", "1F–2F"]
}

test "the answer shows the weak span that an estimate hid, and locks the plan" {
  tab = open_tab("/")
  tab.click("Send a team to 13F–14F")
  expect tab.count(css(".worst, .teams small")) == 0
  tab.double_click("Show what really happened")
  expect texts(tab, ".decision h3") == ["You reached 1 of the 3 that leaned furthest"]
  expect texts(tab, ".worst b")[..2] == ["5F–6F", "13F–14F"]
  expect texts(tab, ".worst .badge") == ["Missed", "Reached", "Missed"]
  expect texts(tab, ".worst small")[0] == "Really 1/139, and read as 1/187 est."
  expect tab.is_disabled("Send a team to 5F–6F")
  enter_limit(tab, "146")
  expect texts(tab, ".overlooked")
    == ["Really over 1/146, though the records didn't show it: 5F–6F."]
}

test "the next drill begins with no plan and no answer" {
  tab = open_tab("/")
  tab.click("Send a team to 13F–14F")
  tab.click("Show what really happened")
  tab.click("Next drill")
  expect tab.value("Drill no.") == "5" and not tab.is_checked("Send a team to 13F–14F")
  expect tab.count(css(".waiting")) == 3 and tab.count(css(".worst")) == 0
}

test "a measured span can really be over the limit and read under it, and the answer says so" {
  tab = open_tab("/")
  enter(tab, "Drill no.", "92")
  tab.click("Sensors")
  tab.click("Every floor")
  tab.type("They saturate at", "±2000 gal")
  tab.click("Done")
  expect texts(tab, ".peak[data-span='3']") == ["1/202"]
  expect not texts(tab, ".findings .standing-over .span b").has("3F–4F")
  tab.click("Send a team to 3F–4F")
  tab.click("Show what really happened")
  expect texts(tab, ".teams small") == ["It really leaned 1/191."]
  expect texts(tab, ".overlooked")[0].contains(" 3F–4F")
  tab.click("Help")
  expect tab.has_text(css("dialog"), "one that's just under the limit may really be over it")
}
