import test_tabs { BrowserTab, css, wait }
import ../page_helpers {
  begin_reset, give_reading, learned, mark_detour, matched, open_at_bridge, open_notes,
  open_on_the_level, pace, text, water_reading,
}

with test_tabs

test "the big button starts the ride, and then offers each landmark in turn" {
  tab = open_notes()
  give_reading(tab, "Start at Low village", "100")
  tab.click("Skip")
  wait(2h)
  give_reading(tab, "I’m at Pass", "122")
  expect (matched(tab), water_reading(tab)) == ("122.0", "133.0")
  expect text(tab, ".dock .big > small") == "≈ 133.0"
  wait(5m)
  expect text(tab, ".dock p") == "Last reading 122.0, 5 min ago"
}

test "a wrong turn moves the water's reading by the way out and back, and doesn't bring it closer" {
  tab = open_at_bridge()
  wait(30m)
  give_reading(tab, "Wrong turn", "118")
  expect text(tab, ".water .detail") == "24.0 km from your last reading on the route"
  wait(10m)
  give_reading(tab, "Back on the route", "120")
  expect water_reading(tab) == "140.0"
  expect text(tab, ".water .detail") == "20.0 km from your last reading, in about 1 h 10 min"
}

test "a detour that's marked where it begins counts from there" {
  tab = open_at_bridge()
  mark_detour(tab, "114")
  expect tab.is_disabled("Wrong turn")
  give_reading(tab, "Odometer", "117")
  expect water_reading(tab) == "139.0"
  give_reading(tab, "Back on the route", "121")
  expect water_reading(tab) == "143.0"
  expect text(tab, ".water .detail").starts_with("22.0 km")
}

test "a stop puts every arrival back, and doesn't slow her pace" {
  tab = open_at_bridge()
  tab.click("Stop")
  tab.click("It still reads 112.0")
  tab.click("Save")
  wait(1h + 10s)
  expect text(tab, ".shelter .figure strong") == "3:42 PM"
  tab.click("Ride on")
  wait(1h)
  give_reading(tab, "I’m at Pass", "124")
  expect text(tab, ".shelter .figure strong") == "3:42 PM"
}

test "a slipped decimal point is questioned" {
  tab = open_at_bridge()
  wait(10m)
  give_reading(tab, "Odometer", "1140")
  expect text(tab, "dialog [role=alert]") == "1140.0 is 1028.0 km on from your last reading."
}

test "the big button moves on from a landmark that she has clearly passed" {
  (reading, offered) = each(("125", "I’m at Pass"), ("126", "I’m at Spring"))
  tab = open_at_bridge()
  wait(70m)
  give_reading(tab, "Odometer", reading)
  expect tab.attribute(css(".dock .big"), "aria-label") == offered
}

// She climbs at 8 km/h, and only sees that the page is still stopped as she reaches the bridge.
test "a Ride on that's pressed on arriving doesn't quicken her pace" {
  tab = open_notes()
  give_reading(tab, "Tap Low village", "100")
  wait(30m)
  give_reading(tab, "Stop", "104")
  wait(65m)
  tab.click("Ride on")
  wait(10s)
  give_reading(tab, "Tap Bridge", "110")
  expect pace(tab, :up) == "8.0 km/h | a guess"
  expect learned(tab, "Odometer") == ["0.0%", "vs. the notes"]
}

test "while she's stopped, she's told to give a reading if she has already set off" {
  tab = open_on_the_level()
  give_reading(tab, "Stop", "110")
  expect tab.texts(css(".dock p"))[1]
    == "Already set off? Instead of Ride on, give an Odometer reading, which leaves this leg untimed."
  wait(50m)
  give_reading(tab, "Odometer", "115")
  expect text(tab, ".dock p") == "Last reading 115.0, just now"
  wait(20m)
  give_reading(tab, "Tap Cairn", "120")
  expect pace(tab, :level) == "15.0 km/h | over 10.0 km"
}

// A blind reset gives the longest status that a stop can have.
test "on a phone, toasts stay above the dock during a stop" {
  tab = open_at_bridge()
  tab.resize(each(320, 390), 640)
  give_reading(tab, "Stop", "112")
  expect is_clear_of_toasts(tab)
  begin_reset(tab)
  status = tab.bounding_box(css(".dock [role=status]"))
  expect not tab.bounding_boxes(css(".toast")).any(it => it.overlaps(status))
  tab.click("I don’t know")
  expect text(tab, ".dock p").contains("Estimates are rough")
  expect is_clear_of_toasts(tab)
}

fn is_clear_of_toasts(tab: BrowserTab) -> Bool {
  (dock, toasts) = (tab.bounding_box(css(".dock")), tab.bounding_boxes(css(".toast")))
  not toasts.is_empty() and toasts.all(it => it.y >= 0.0 and it.y + it.height <= dock.y)
}
