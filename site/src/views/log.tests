import test_tabs { BrowserTab, css, wait }
import ../page_helpers {
  answer, begin_reset, give_reading, open_at_bridge, open_crossing, open_on_the_level, pace,
  save_reading, scale, text, totals, water_reading,
}

with test_tabs

fn listed(tab: BrowserTab) -> List<Text> {
  tab.texts(css(".log td")).chunks(3).map(row => row.join(" ").trim())
}

test "the log lists each entry, and splits the distance into route and detours" {
  tab = open_at_bridge()
  tab.click("Skip")
  wait(30m)
  give_reading(tab, "Wrong turn", "118")
  tab.click("Log")
  expect totals(tab) == "18.0 km | 12.0 km | 0.0 km | 6.0 km"
  wait(10m)
  give_reading(tab, "Back on the route", "120.5")
  expect totals(tab) == "20.5 km | 15.5 km | 5.0 km"
  expect listed(tab) == [
    "10:40 AM Rejoined the route 120.5",
    "10:30 AM Turned round after a wrong turn 118.0",
    "10:00 AM Skipped Pass",
    "10:00 AM Matched Bridge 112.0",
    "9:00 AM Matched Low village 100.0",
  ]
}

test "correcting an old reading reaches the estimates, unless it clashes with a later one" {
  tab = open_at_bridge()
  tab.click("Log")
  give_reading(tab, "Correct “Matched Low village” at 9:00 AM", "113")
  expect text(tab, "dialog [role=alert]")
    == "The odometer would go backward. See “Matched Bridge” at 10:00 AM."
  save_reading(tab, "101")
  expect water_reading(tab) == "134.0"
}

test "a skip can be removed after a reload" {
  tab = open_at_bridge()
  tab.click("Skip Spring")
  tab.reload()
  tab.click("Log")
  tab.click("Correct “Skipped Spring” at 10:00 AM")
  tab.click("Remove this entry")
  expect water_reading(tab) == "136.0"
}

test "after the odometer is reset, the readings ahead count from there" {
  tab = open_at_bridge()
  begin_reset(tab)
  tab.click("It still read 112.0")
  tab.click("Save")
  expect water_reading(tab) == "24.0"
}

test "removing a Stop from before its Ride on doesn't make her seem faster" {
  tab = open_at_bridge()
  wait(45m)
  give_reading(tab, "Stop", "121")
  wait(1h)
  tab.click("Ride on")
  wait(15m)
  give_reading(tab, "Tap Pass", "124")
  expect pace(tab, :up) == "12.0 km/h | over 24.0 km"
  tab.click("Log")
  tab.click("Correct “Stopped” at 10:45 AM")
  tab.click("Remove this entry")
  expect pace(tab, :up) == "12.0 km/h | over 12.0 km"
}

test "an odometer can be reset to any reading, which adds no distance" {
  tab = open_at_bridge()
  begin_reset(tab, to: "500")
  save_reading(tab, "112")
  tab.click("Log")
  expect (water_reading(tab), totals(tab)) == ("524.0", "12.0 km | 12.0 km | 0.0 km")
}

test "correcting a tap that was made after a detour corrects the detour" {
  tab = open_on_the_level()
  wait(80m)
  give_reading(tab, "Tap Cairn", "130")
  answer(tab, "Yes, after a detour")
  tab.click("Log")
  expect totals(tab) == "30.0 km | 20.0 km | 10.0 km"
  for (reading, expected) in [
    ("135", "35.0 km | 20.0 km | 15.0 km"),
    ("125", "25.0 km | 20.0 km | 5.0 km"),
    ("119", "19.0 km | 19.0 km | 0.0 km"),
    ("130", "30.0 km | 20.0 km | 10.0 km"),
  ] {
    give_reading(tab, "Correct “Matched Cairn, after a detour” at 11:00 AM", reading)
    expect totals(tab) == expected
  }
}

test "a wrong turn can't be removed while its rejoining stays" {
  tab = open_crossing()
  tab.click("Landmarks")
  wait(20m)
  give_reading(tab, "Wrong turn", "1005")
  tab.click("Tap Spring")
  expect tab.is_visible("This also ends your detour.")
  tab.click("Cancel")
  wait(10m)
  give_reading(tab, "Back on the route", "1007")
  tab.click("Log")
  tab.click("Correct “Turned round after a wrong turn” at 9:20 AM")
  tab.click("Remove this entry")
  expect text(tab, "dialog [role=alert]")
    == "You’d rejoin the route without having left it. See “Rejoined the route” at 9:30 AM."
  tab.click("Cancel")
  expect totals(tab) == "7.0 km | 3.0 km | 4.0 km"
}

test "riding back to a missed spring is corrected as a tap after a detour" {
  tab = open_crossing()
  tab.click("Log")
  wait(2h + 8m)
  give_reading(tab, "Odometer", "1032")
  wait(8m)
  give_reading(tab, "I’m at Spring", "1034")
  answer(tab, "Yes, I rode back to it")
  give_reading(tab, "Correct “Matched Spring, after a detour” at 11:16 AM", "1035")
  expect (totals(tab), scale(tab)) == ("35.0 km | 30.0 km | 5.0 km", "0.0%")
  expect (text(tab, ".water .place"), water_reading(tab)) == ("Well", "1105.0")
}
