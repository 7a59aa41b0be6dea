import test_tabs { open_tab, wait }
import ./page_helpers { download_notes, open_at_bridge, open_notes, text }

with test_tabs

test "an entry has the time at which it's made, and not that of the clock's last tick" {
  tab = open_at_bridge()
  wait(7s)
  tab.click("Skip Spring")
  stored = tab.stored(:unsent, "handlebar") else panic("the ride is saved")
  own = json.decode<Saved>(stored).journey else panic("the ride is her own")
  expect own.log.map(it => it.time - own.log[0].time) == [0, 3600, 3607]
}

test "Undo can't turn the sample into her own ride" {
  tab = open_tab("/")
  tab.click("Use my own notes")
  tab.type("Notes", "0 Mill\n9 Well")
  tab.click("Use these notes")
  expect tab.is_visible("Start at Mill") and tab.is_disabled("Undo")
}

test "with an odometer in miles, so are the guessed speeds and the download" {
  tab = open_notes()
  stored = tab.stored(:unsent, "handlebar") else panic("the ride is saved")
  tab.store(
    :unsent,
    "handlebar",
    stored.replace(`"odometer_unit":"kilometer"`, `"odometer_unit":"mile"`),
  )
  expect text(tab, ".learned b") == "0.0% | 5.0 | 9.3 | 14.9"
  expect download_notes(tab).lines()[2] == "6.2 mi Bridge, 1400 m, up, bridge"
}
