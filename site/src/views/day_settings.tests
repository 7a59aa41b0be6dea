import test_tabs { BrowserTab }
import ../page_helpers { open_notes, set_to, text }

with test_tabs

const liter_labels: List<Text> = [
  "Liters an hour",
  "Liters for a dry night",
  "Liters you can carry",
]

fn settings(tab: BrowserTab) -> List<Text> {
  tab.click("Days")
  (["Start time"] + liter_labels).map(label => tab.value(label))
}

test "a ride that was saved without these settings gets the first ones" {
  expect settings(open_notes()) == ["08:00", "0.5", "3.0", "6.0"]
}

test "the settings are saved" {
  tab = open_notes()
  tab.click("Days")
  set_to(tab, "Start time", "06:30")
  set_to(tab, "Liters an hour", "0,75")
  set_to(tab, "Liters for a dry night", "0")
  set_to(tab, "Liters you can carry", "50")
  tab.reload()
  expect settings(tab) == ["06:30", "0.75", "0.0", "50.0"]
}

test "liters outside 0 to 50 are refused, and change nothing" {
  label = liter_labels[each(0..3)]
  tab = open_notes()
  tab.click("Days")
  saved = tab.stored(:unsent, "handlebar")
  for typed in ["-1", "51", "abc", ""] {
    set_to(tab, label, typed)
    expect text(tab, ".settings [role=alert]") == "That wasn’t changed. Type a number from 0 to 50."
    expect settings(tab) == ["08:00", "0.5", "3.0", "6.0"]
    expect tab.stored(:unsent, "handlebar") == saved
  }

  set_to(tab, label, "2")
  expect text(tab, ".settings [role=alert]") == ""
}
