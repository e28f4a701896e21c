import test_tabs { css, open_tab }

with test_tabs

const caution = "They can't show that the building is safe."

test "the page never calls the building safe, however mild the quake or loose the limit" {
  tab = open_tab("/")
  tab.click(each("Off Ibaraki", "Under Tokyo", "Nankai Trough"))
  for limit in ["1", "200", "100000"] {
    tab.type("Lean limit: 1 in", limit)
    tab.press("enter")
    expect tab.has_text(css(".findings"), caution)
    words = tab.screen().replace(caution, "").lower_ascii()
    expect not ["safe", "all clear", "undamaged", "no damage"].any(word => words.contains(word))
  }
}
