import test_tabs { BrowserTab, css, open_blank_tab, open_tab, wait }
import ./page_helpers { give_reading, open_notes, set_to, text, water_reading }

with test_tabs

// The morning's 25 noted kilometers took 26.5 on the odometer, so the scale is 1.06.
test "the page opens on the sample ride, with both answers" {
  tab = open_tab("/")
  expect tab.texts(css(".water .place")) == ["Cairn spring"]
  expect water_reading(tab) == "4211.7"
  expect tab.texts(css(".water .aside")) == ["Then 11.7 km to Herders' well, at 4223.3."]
  expect tab.texts(css(".shelter .place")) == ["Weather station"]
  expect tab.texts(css(".shelter .detail")) == ["Probably in reach: 54.1 km on, at 4262.6"]
}

// This is "A first ride" in README.md, up to its first tap. A test's clock starts at 9:00.
fn begin_first_ride(zone: Str = "UTC") -> BrowserTab {
  tab = open_blank_tab()
  tab.set_time_zone(zone)
  tab.visit("/")
  tab.click("Use my own notes")
  tab.type(
    "Notes",
    "Over the plateau\n0 Low village\n10 Bridge\n30 Spring\n50 Hut\n120 High village",
  )
  tab.click("Use these notes")
  give_reading(tab, "Start at Low village", "500")
  tab
}

test "the README's first ride runs as it's shown" {
  tab = begin_first_ride()
  wait(44m)
  give_reading(tab, "I’m at Bridge", "511")
  expect (text(tab, ".water .place"), water_reading(tab)) == ("Spring", "533.0")
  expect text(tab, ".water .detail") == "22.0 km from your last reading, in about 1 h 43 min"
  expect tab.value("Stopping time") == "18:00"
  expect text(tab, ".shelter :is(.place, .figure > *, .detail)")
    == "Hut | 1:09 PM | or 2:00 PM if slow | Probably in reach: 44.0 km on, at 555.0"
}

// In these zones it's 4:00 and 15:00.
test "the README's first ride has the same readings at any hour, but not the same shelter" {
  (zone, shelter) =
    each(("America/New_York", "High village"), ("Asia/Dhaka", "No shelter is safely in reach"))
  tab = begin_first_ride(zone: zone)
  give_reading(tab, "I’m at Bridge", "511")
  expect (water_reading(tab), text(tab, "[aria-label='Tap Hut'] .when b")) == ("533.0", "≈ 555.0")
  expect text(tab, ".shelter .place") == shelter
}

test "an earlier stopping time gives a nearer shelter" {
  tab = open_tab("/")
  set_to(tab, "Stopping time", "16:00")
  expect tab.texts(css(".shelter .place")) == ["Kyzyl-Suu village"]
}

test "a saved ride that can't be read is reported" {
  tab = open_tab("/")
  tab.store(:unsent, "handlebar", `{"journey": 7}`)
  expect tab.is_visible("The ride that was saved in this browser couldn’t be read.")
}

test "it fits a small phone, with the dock on the screen" {
  tab = open_tab("/")
  tab.resize(320, 640)
  for name in ["Landmarks", "Days", "Log", "Legs and pace"] {
    tab.click(name)
    expect not tab.overflows_horizontally(css("html"))
  }

  expect not tab.overflows_horizontally(css("[role=tablist]"))

  dock = tab.bounding_box(css(".dock"))
  expect dock.y >= 0.0 and dock.y + dock.height <= 641.0
}

test "no run of taps breaks the page" {
  set_time_limit(10m)  // It plays many sessions, in Chromium.
  simulate(only: [], () => open_tab("/").run_random_steps(40))
}

test "the cards and the dock say when the notes run out" {
  tab = open_notes("0 Village\n30 Spring")
  give_reading(tab, "Tap Village", "1000")
  expect text(tab, ".water .aside") == "It’s where the notes end."
  expect text(tab, ".shelter p") == "Stay at Village | It’s the last shelter in the notes."
  wait(2h + 10m)
  expect text(tab, ".water .detail") == "30.0 km from your last reading, and due now"
  give_reading(tab, "Tap Spring", "1030")
  expect text(tab, ".dock p") == "You’ve reached the end of the notes. Well ridden."
  expect text(tab, ".shelter p")
    == "No more shelter in the notes | Behind you: Village, 30.0 km back."
}
