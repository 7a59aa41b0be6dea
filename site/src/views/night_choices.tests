import test_tabs { BrowserTab, css, open_tab, wait }
import ../page_helpers {
  clear_ride, days, edit_notes, give_reading, loads, matched, nights, open_at_spring, rest_at,
  set_to, text,
}
import ../rules/helpers { crossing_notes }

with test_tabs

fn expect_night_at_well(tab: BrowserTab) {
  tab.click("Days")
  expect days(tab) == [
    "Today | 70.0 km | Well | Chosen | No roof | Water | Odometer 1100.0 | 3:40 PM, or 4:50 PM if slow",
    "Day 2 | 120.0 km | Camp | No roof | Dry | Odometer 1220.0 | 4:00 PM, or 6:00 PM if slow",
    "Day 3 | 120.0 km | Town | Finish | Roof | Odometer 1340.0 | 4:00 PM, or 6:00 PM if slow",
  ]
  expect loads(tab, ".day:first-child").starts_with("Leave Spring with 3.0 liters | Leave Well")
  expect tab.is_checked("Sleep at Well") and tab.count(css(".choices :checked")) == 1
  expect text(tab, ".shelter .place") == "Hut"
}

test "a choice ends the day there, also after a reload and an edit of the notes" {
  set_time_limit(120s)  // It waits for two hours, in Chromium.
  tab = open_at_spring()
  tab.click("Sleep at Well")
  expect_night_at_well(tab)
  tab.reload()
  expect_night_at_well(tab)
  edit_notes(tab, crossing_notes.replace("70 Hut", "50 Bridge\n70 Hut"))
  expect_night_at_well(tab)
}

test "a choice is taken back by its box or by Undo, and her match stays" {
  tab = open_at_spring()
  tab.click("Sleep at Well")
  tab.click(each("Sleep at Well", "Undo"))
  expect nights(tab) == "Hut | Pump | Camp | Town" and not tab.is_checked("Sleep at Well")
  tab.click("Landmarks")
  expect matched(tab) == "1030.0"
}

test "she can choose several landmarks ahead, but not one that she has skipped" {
  tab = open_at_spring()
  tab.click("Sleep at Cairn")
  tab.click("Sleep at Well")
  expect nights(tab) == "Well | Cairn | Fountain | Town"
  tab.click("Skip")
  expect text(tab, ".choices strong") == "Spring | Well | Pump | Cairn | Fountain | Town"
}

test "last night's choice doesn't hold her there the next day" {
  set_time_limit(120s)  // It waits for most of a day.
  tab = open_at_spring()
  tab.click("Sleep at Hut")
  wait(2h + 40m)
  give_reading(tab, "I’m at Hut", "1070")
  give_reading(tab, "Stop", "1070")
  expect nights(tab) == "Hut | Pump | Camp | Town" and tab.is_checked("Sleep at Hut")
  wait(18h + 20m)
  expect nights(tab) == "Pump | Camp | Town"
  expect days(tab)[0].ends_with("2:00 PM, or 3:30 PM if slow")
}

test "choices are cleared with the ride" {
  tab = open_at_spring()
  tab.click("Sleep at Well")
  clear_ride(tab)
  give_reading(tab, "Start at Village", "1000")
  expect not tab.is_checked("Sleep at Well")
}

test "a choice reaches a second tab, and isn't made over an entry that this one hasn't seen" {
  tab = open_at_spring()
  other = open_tab("/")
  other.click("Days")
  tab.click("Sleep at Well")
  expect other.is_checked("Sleep at Well")
  saved = tab.stored(:unsent, "handlebar") else panic("the ride is saved")
  tab.store(:unsent, "handlebar", saved.replace("1030000", "1031000"), is_heard: false)
  tab.click("Sleep at Cairn")
  expect tab.is_visible("The ride had changed in another tab, so that wasn’t done.")
  expect not tab.is_checked("Sleep at Cairn")
}

fn all_that_was_ridden(tab: BrowserTab) -> List<Text> {
  ["Landmarks", "Log", "Legs and pace"].map(name => {
    tab.click(name)
    text(tab, ".learned, .panel")
  })
}

test "planning changes no match, distance, scale or pace" {
  tab = open_tab("/")
  before = all_that_was_ridden(tab)
  tab.click("Days")
  rest_at(tab, "Herders' well")
  set_to(tab, "Start time", "05:00")
  set_to(tab, "Liters an hour", "2")
  expect nights(tab) == "Herders' well | Herders' well rest | Sary-Tal town"
  expect all_that_was_ridden(tab) == before
}
