import test_tabs { open_tab }
import ./model { span_label }
import ./steps { fit_fewest_sensors, texts }

with test_tabs

test "a span is measured only once both of its floors have sensors" {
  tab = open_tab("/")
  tab.click("Sensors")
  expect tab.is_disabled("B1") and tab.is_disabled("Roof")
  tab.click("4F")
  expect texts(tab, ".peak[data-span='4']")[0].ends_with("est.")
  tab.click("5F")

  // In the simulation, this span truly leans by 1/200.
  expect texts(tab, ".peak[data-span='4']") == ["1/203"]
  tab.click("4F")
  tab.click("5F")
  expect texts(tab, ".peak[data-span='4']") == ["1/187 est."]
}

test "enough good sensors leave no estimates or lower bounds, and the usual ones can be restored" {
  tab = open_tab("/")
  tab.click("Sensors")
  tab.click("Every floor")
  tab.type("They saturate at", "±1000 gal")
  expect texts(tab, "dialog p[role=status]")
    == ["21 spans measured, 0 estimated. 0 sensors saturated."]
  expect texts(tab, ".sensor-lane").size == 22
  expect not texts(tab, ".peak").any(peak => peak.contains("est.") or peak.contains("≥"))
  tab.click("As installed")
  expect texts(tab, "dialog p[role=status]")
    == ["3 spans measured, 18 estimated. 1 sensor saturated."]
}

test "when every sensor saturates, no span is shown as under the limit" {
  tab = open_tab("/")
  tab.click("Sensors")
  tab.type("They saturate at", "±250 gal")
  tab.click("Done")
  expect texts(tab, ".peak").count(peak => peak.starts_with("≥")) == 21
  expect texts(tab, ".findings .span").size == 21
  expect texts(tab, ".measurements dd")[1] == "≥ 250 gal (9 floors)"
}

test "with only the basement's and the roof's sensors, every span shares one estimate" {
  tab = open_tab("/")
  fit_fewest_sensors(tab)
  expect texts(tab, ".findings h2") == ["21 spans may have leaned past 1/200"]

  // These are the rank, the peak lean, its time and its sensors.
  for (column, cell) in [(2, "1"), (5, "1/258 est."), (6, "40.38 s"), (8, "B1 and Roof")] {
    expect texts(tab, ".ranking td:nth-child({column})") == List<Text>.filled(21, cell)
  }

  expect texts(tab, ".ranking td button") == List.filled_by(21, span => span_label(span))
  expect texts(tab, ".departments .furthest-lean") == List<Text>.filled(3, "1/258 est.")
  expect texts(tab, ".departments .standing") == List<Text>.filled(3, "Can't be ruled out")
  expect texts(tab, ".still-to-visit b")[..7]
    == ["4F–5F", "5F–6F", "6F–7F", "7F–8F", "11F–12F", "12F–13F", "B1–1F"]
  expect texts(tab, ".rhythm .period") == ["2.14 s", "2.34 s"]
  expect texts(tab, ".sketch h2") == ["The tower at 32.50 s"]
}
