import test_tabs { css, open_tab }
import ./page_helpers { set_to, water_reading }

with test_tabs

// The morning's 25 noted kilometers took 26.5 on the odometer, so the scale is 1.06.
test "the page opens on the sample ride, with both answers" {
  tab = open_tab("/")
  expect tab.texts(css(".water .place")) == ["Cairn spring"]
  expect water_reading(tab) == "4211.7"
  expect tab.texts(css(".water .aside")) == ["Then 11.7 km to Herders' well, at 4223.3."]
  expect tab.texts(css(".shelter .place")) == ["Weather station"]
  expect tab.texts(css(".shelter .detail")) == ["Probably in reach: 54.1 km on, at 4262.6"]
}

test "an earlier stopping time gives a nearer shelter" {
  tab = open_tab("/")
  set_to(tab, "Stopping time", "16:00")
  expect tab.texts(css(".shelter .place")) == ["Kyzyl-Suu village"]
}

test "a saved ride that can't be read is reported" {
  tab = open_tab("/")
  tab.store(:unsent, "handlebar", `{"journey": 7}`)
  expect tab.is_visible("The ride that was saved in this browser couldn’t be read.")
}

test "it fits a small phone, with the dock on the screen" {
  tab = open_tab("/")
  tab.resize(320, 640)
  for name in ["Landmarks", "Days", "Log", "Legs and pace"] {
    tab.click(name)
    expect not tab.overflows_horizontally(css("html"))
  }

  expect not tab.overflows_horizontally(css("[role=tablist]"))

  dock = tab.bounding_box(css(".dock"))
  expect dock.y >= 0.0 and dock.y + dock.height <= 641.0
}

test "no run of taps breaks the page" {
  set_time_limit(10m)
  simulate(only: [], () => open_tab("/").run_random_steps(40))
}
