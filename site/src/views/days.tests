import test_tabs { wait }
import ../page_helpers {
  days, give_reading, mark_detour, open_at_spring, open_crossing, open_notes, rejoin_elsewhere,
  set_to, text,
}

with test_tabs

const later_days: List<Text> = [
  "Day 2 | 90.0 km | Pump | No roof | Water | Odometer 1160.0 | 2:00 PM, or 3:30 PM if slow",
  "Day 3 | 120.0 km | Camp | No roof | Dry | Odometer 1280.0 | 4:00 PM, or 6:00 PM if slow",
  "Day 4 | 60.0 km | Town | Finish | Roof | Odometer 1340.0 | 12:00 PM, or 1:00 PM if slow",
]

test "the crossing takes four days" {
  tab = open_crossing()
  expect days(tab)
    == ["Today | 70.0 km | Hut | Roof | Dry | Odometer 1070.0 | 1:40 PM, or 2:50 PM if slow"]
      + later_days
  expect text(tab, ".day header small") == "Mar 1 | Mar 2 | Mar 3 | Mar 4"
  expect text(tab, ".notice") == ""
}

test "a detour moves each day's reading, and the plan is rough while it lasts" {
  tab = open_at_spring()
  mark_detour(tab, "1030")
  expect text(tab, ".notice") == "This plan is rough. It doesn’t count your way back to the route."
  wait(40m)
  give_reading(tab, "Back on the route", "1040")
  expect text(tab, ".notice") == ""
  expect days(tab) == [
    "Today | 40.0 km | Hut | Roof | Dry | Odometer 1080.0 | 2:20 PM, or 3:00 PM if slow",
    later_days[0].replace("1160", "1170"),
    later_days[1].replace("1280", "1290"),
    later_days[2].replace("1340", "1350"),
  ]
}

test "the plan is rough after rejoining somewhere else, until her next tap" {
  tab = open_at_spring()
  give_reading(tab, "Wrong turn", "1031")
  rejoin_elsewhere(tab, "1035")
  expect text(tab, ".notice") == "This plan is rough until you tap a landmark."
  wait(3h)
  give_reading(tab, "I’m at Hut", "1072")
  expect text(tab, ".notice") == ""
}

test "the day ends at the hut that she has reached, and the next one leaves it" {
  set_time_limit(120s)  // It waits for most of a day.
  tab = open_at_spring()
  wait(2h + 40m)
  give_reading(tab, "I’m at Hut", "1070")
  give_reading(tab, "Stop", "1070")
  expect days(tab)
    == ["Today | 0.0 km | Hut | Roof | Dry | Odometer 1070.0 | 1:40 PM, or 1:40 PM if slow"]
      + later_days
  wait(18h + 20m)
  expect days(tab) == [
    later_days[0].replace("Day 2", "Today"),
    later_days[1].replace("Day 3", "Day 2"),
    later_days[2].replace("Day 4", "Day 3"),
  ]
}

test "after her stopping time she camps where she is, until the riding day ends" {
  set_time_limit(120s)  // It waits for most of a day.
  tab = open_at_spring()
  wait(80m)
  give_reading(tab, "Stop", "1050")
  for until_then in [6h + 40m, 6h] {
    wait(until_then)
    expect days(tab)[..2] == [
      "Today | 0.0 km | Camp | No roof | Dry | Odometer 1050.0 | It’s past your stopping time",
      "Day 2 | 110.0 km | Pump | No roof | Water | Odometer 1160.0 | 3:20 PM, or 5:10 PM if slow",
    ]
  }
}

test "there's no plan unless her start is before her stopping time, within a riding day" {
  tab = open_crossing()
  for (start, stop, count) in [
    ("18:00", "18:00", 0),
    ("02:00", "18:00", 0),
    ("02:00", "01:00", 0),
    ("08:00", "03:00", 0),
    ("08:00", "01:00", 2),
  ] {
    set_to(tab, "Start time", start)
    set_to(tab, "Stopping time", stop)
    expect days(tab).size == count
    expect text(tab, ".notice").starts_with("There’s no plan, because your start time isn’t before")
      == (count == 0)
  }
}

test "the tab says when 30 days fall short" {
  tab = open_crossing()
  set_to(tab, "Start time", "17:30")
  found = days(tab)
  expect found.size == 30
  expect found[9].starts_with("Day 10 | 4.0 km | Pump")
  expect found[29]
    == "Day 30 | 6.0 km | Camp | No roof | Dry | Odometer 1280.0 | 5:54 PM, or 6:00 PM if slow"
  expect text(tab, ".notice") == "The plan falls short: 30 days don’t take you to the finish."
}

test "later days have her scale, her slopes and her breaks" {
  notes = "0 Village\n10 Spring\n50 Hut, up\n70 Pass, up\n130 Junction, down"
  tab = open_notes(notes, break_minutes: 10)
  give_reading(tab, "Tap Village", "0")
  wait(44m)
  give_reading(tab, "Tap Spring", "11")
  tab.click("Days")
  expect days(tab) == [
    "Today | 44.0 km | Hut | Roof | Dry | Odometer 55.0 | 4:09 PM, or 5:45 PM if slow",
    "Day 2 | 88.0 km | Junction | Finish | No roof | Odometer 143.0 | 2:25 PM, or 4:01 PM if slow",
  ]
}

// New York's clocks go forward on the night before March 14.
test "each day keeps her hours when the clocks change" {
  tab = open_notes("0 Village\n3000 Town", zone: "America/New_York")
  give_reading(tab, "Tap Village", "0")
  tab.click("Days")
  expect text(tab, ".day:nth-child(14) header small") == "Mar 14"
  expect days(tab)[1..20].all(it => it.contains("120.0 km") and it.contains("4:00 PM, or 6:00 PM"))
}

test "there's nothing to plan before the start, or with every landmark behind her" {
  tab = open_notes("0 Village\n10 Town")
  tab.click("Days")
  expect text(tab, ".notice")
    == "Tap the landmark where you are, and the days ahead are planned here."
  give_reading(tab, "Start at Village", "0")
  wait(1h)
  give_reading(tab, "Odometer", "15")
  expect text(tab, ".notice") == "There’s nothing left to plan: no landmark is still ahead of you."
}
