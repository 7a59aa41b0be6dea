import test_tabs { BrowserTab, css, open_tab, wait }
import ../page_helpers {
  clear_ride, days, edit_notes, give_reading, loads, nights, open_at_spring, rest_at, text,
}
import ../rules/helpers { crossing_notes }

with test_tabs

fn loads_by_day(tab: BrowserTab) -> List<Text> {
  List.filled_by(tab.count(css(".day")), i => text(tab, ".day:nth-child({i + 1}) .load > span"))
}

const days_with_rest_at_pump: List<Text> = [
  "Today | 40.0 km | Hut | Roof | Dry | Odometer 1070.0 | 1:40 PM, or 2:20 PM if slow",
  "Day 2 | 90.0 km | Pump | Chosen | No roof | Water | Odometer 1160.0 | 2:00 PM, or 3:30 PM if slow",
  "Day 3 | 0.0 km | Pump | Chosen | No roof | Water | Odometer 1160.0 | Rest day",
  "Day 4 | 120.0 km | Camp | No roof | Dry | Odometer 1280.0 | 4:00 PM, or 6:00 PM if slow",
  "Day 5 | 60.0 km | Town | Finish | Roof | Odometer 1340.0 | 12:00 PM, or 1:00 PM if slow",
]

fn expect_rest_at_pump(tab: BrowserTab) {
  tab.click("Days")
  expect days(tab) == days_with_rest_at_pump
  expect text(tab, ".day header small") == "Mar 1 | Mar 2 | Mar 3 | Mar 4 | Mar 5"
  expect loads_by_day(tab) == [
    "Leave Spring with 6.0 liters",
    "Leave Well with 2.5 liters | Leave Pump with 9.5 liters",
    "",
    "",
    "Leave Fountain with 1.5 liters",
  ]
  expect tab.is_checked("Rest a day at Pump")
}

test "a rest moves the later days on by one, also after a reload and an edit of the notes" {
  set_time_limit(120s)  // It waits for two hours, in Chromium.
  tab = open_at_spring()
  rest_at(tab, "Pump")
  expect_rest_at_pump(tab)
  tab.reload()
  expect_rest_at_pump(tab)
  edit_notes(tab, crossing_notes.replace("70 Hut", "50 Bridge\n70 Hut"))
  expect_rest_at_pump(tab)
}

test "a rest is taken back by Undo, by its box, or with its choice" {
  tab = open_at_spring()
  rest_at(tab, "Pump")
  for button in each(
    ["Undo"].list(),
    ["Rest a day at Pump"].list(),
    ["Sleep at Pump", "Sleep at Pump"].list(),
  ) {
    tab.click(button)
  }

  expect nights(tab) == "Hut | Pump | Camp | Town"
  expect tab.is_checked("Sleep at Pump") and not tab.is_checked("Rest a day at Pump")
}

test "she can rest at several landmarks, but not at the finish or at one that she has skipped" {
  tab = open_at_spring()
  expect tab.count(css(".rest")) == 0
  rest_at(tab, "Well")
  rest_at(tab, "Pump")
  tab.click("Sleep at Town")
  expect tab.count(css(".rest")) == 2
  expect nights(tab) == "Well | Well rest | Pump | Pump rest | Camp | Town"
  expect days(tab)[2].ends_with("12:00 PM, or 1:00 PM if slow")
  expect days(tab)[4].contains("Odometer 1280.0")
  tab.click("Landmarks")
  tab.click("Skip Well")
  tab.click("Days")
  expect days(tab) == days_with_rest_at_pump
  expect loads_by_day(tab)[..2] == ["Leave Spring with 8.5 liters", "Leave Pump with 9.5 liters"]
}

test "a rest at a dry hut adds a night to the load before it, on the water card too" {
  tab = open_at_spring()
  rest_at(tab, "Hut")
  expect days(tab)[1] == "Day 2 | 0.0 km | Hut | Chosen | Roof | Dry | Odometer 1070.0 | Rest day"
  expect loads(tab, ".water") == "Leave Spring with 9.0 liters | 3.0 over what you can carry"
  expect loads_by_day(tab)[0] == "Leave Spring with 9.0 liters"
}

// It's eleven on the day before her rest.
fn open_stopped_at_spring() -> BrowserTab {
  tab = open_at_spring()
  rest_at(tab, "Spring")
  give_reading(tab, "Stop", "1030")
  tab
}

test "a rest where she is comes tomorrow, then lasts all of that day, and then is over" {
  set_time_limit(120s)  // It waits for most of a day.
  tab = open_stopped_at_spring()
  expect nights(tab) == "Spring | Spring rest | Camp | Camp | Town"
  expect text(tab, ".arrival span:first-child b") == "1030.0 | 1030.0 | 1150.0 | 1270.0 | 1340.0"
  expect days(tab)[4].ends_with("12:40 PM, or 1:50 PM if slow")
  expect loads(tab, ".water") == "Leave Spring with 3.0 liters"
  expect text(tab, ".water .detail") == "70.0 km from your last reading, on day 3 at 12:40 PM"

  // That's 8:00, 16:00, and 2:59 that night.
  for until_then in [21h, 8h, 10h + 59m] {
    wait(until_then)
    expect nights(tab) == "Spring rest | Camp | Camp | Town"
    expect days(tab)[0]
      == "Today | 0.0 km | Spring | Chosen | No roof | Water | Odometer 1030.0 | Rest day"
    expect loads_by_day(tab)[0] == "Leave Spring with 3.0 liters"
    expect text(tab, ".water .detail") == "70.0 km from your last reading, tomorrow at 12:40 PM"
  }

  wait(2m)
  expect not nights(tab).contains("rest") and tab.count(css(".rest")) == 0
  wait(4h + 59m)
  expect nights(tab) == "Camp | Camp | Town" and days(tab)[0].contains("Odometer 1150.0")
}

test "on the day, she can take the rest back and tick it again, and the shelter card ignores it" {
  set_time_limit(120s)  // It waits for most of a day.
  tab = open_stopped_at_spring()
  wait(21h)
  shelter = text(tab, ".shelter")
  tab.click("Rest a day at Spring")
  expect nights(tab) == "Camp | Camp | Town" and days(tab)[0].contains("Odometer 1150.0")
  expect text(tab, ".shelter") == shelter
  tab.click("Rest a day at Spring")
  expect nights(tab) == "Spring rest | Camp | Camp | Town"
  tab.click("Sleep at Spring")
  expect nights(tab) == "Camp | Camp | Town" and not tab.is_visible("Sleep at Spring")
}

test "a rest is over as soon as a reading shows that she has left" {
  set_time_limit(120s)  // It waits for most of a day.
  tab = open_stopped_at_spring()
  wait(21h)
  tab.click("Ride on")
  expect nights(tab) == "Spring rest | Camp | Camp | Town"
  wait(1h)
  give_reading(tab, "Odometer", "1045")
  expect nights(tab) == "Camp | Camp | Town"
  expect days(tab)[0].ends_with("Odometer 1153.0 | 4:12 PM, or 6:00 PM if slow")
}

test "rests are cleared with the ride" {
  tab = open_at_spring()
  rest_at(tab, "Pump")
  clear_ride(tab)
  give_reading(tab, "Start at Village", "1000")
  tab.click("Sleep at Pump")
  expect not tab.is_checked("Rest a day at Pump")
}

test "a ride that was saved before there were rests opens with the same plan" {
  tab = open_at_spring()
  tab.click("Sleep at Well")
  before = (days(tab), loads(tab))
  saved = tab.stored(:unsent, "handlebar") else panic("the ride is saved")
  expect saved.contains(`,"rests":[]`)
  tab.store(:unsent, "handlebar", saved.replace(`,"rests":[]`, ""))
  tab.reload()
  tab.click("Days")
  expect (days(tab), loads(tab)) == before
}

test "a rest reaches a second tab, and isn't ticked over a change that this one hasn't seen" {
  tab = open_at_spring()
  other = open_tab("/")
  other.click("Days")
  rest_at(tab, "Well")
  expect other.is_checked("Rest a day at Well")
  tab.click("Sleep at Pump")
  saved = tab.stored(:unsent, "handlebar") else panic("the ride is saved")
  tab.store(:unsent, "handlebar", saved.replace("1030000", "1031000"), is_heard: false)
  tab.click("Rest a day at Pump")
  expect tab.is_visible("The ride had changed in another tab, so that wasn’t done.")
  expect not tab.is_checked("Rest a day at Pump")
}

test "on a small phone, a rest has a thumb's room of its own beside its landmark" {
  tab = open_tab("/")
  tab.resize(320, 640)
  tab.click("Days")
  rest_at(tab, "Weather station")
  (sleep, rest) = (tab.bounding_box(css(".chosen .sleep")), tab.bounding_box(css(".rest")))
  expect rest.width >= 48.0 and rest.height >= 48.0
  expect rest.y == sleep.y and rest.x >= sleep.x + sleep.width - 0.5
  expect not tab.overflows_horizontally(css("html"))
}
