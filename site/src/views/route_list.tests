import test_tabs { BrowserTab, wait }
import ../page_helpers { give_reading, open_crossing, text }

with test_tabs

// The reading and the time that the list gives for a landmark.
fn listed(tab: BrowserTab, name: Str) -> Text { text(tab, "[aria-label='Tap {name}'] .when > *") }

test "the list gives no time that's long after she stops, or for a landmark behind her" {
  tab = open_crossing()
  tab.click("Landmarks")
  expect (listed(tab, "Pump"), listed(tab, "Cairn")) == ("≈ 1160.0 | 7:40 PM", "≈ 1200.0 | later")
  wait(2h + 40m)
  give_reading(tab, "Odometer", "1040")
  expect (listed(tab, "Spring"), listed(tab, "Hut"))
    == ("≈ 1030.0 | behind you?", "≈ 1070.0 | 1:40 PM")
}
