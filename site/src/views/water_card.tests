import test_tabs { wait }
import ../page_helpers {
  give_reading, loads, open_at_bridge, open_at_spring, open_crossing, open_notes, rejoin_elsewhere,
  set_to, text, water_reading,
}

with test_tabs

test "before the start, the page sums up the water and shelter" {
  tab = open_notes()
  expect text(tab, ".water .place") == "70.0 km, with 4 shelters and 4 places for water"
  expect text(tab, ".water .detail") == "The longest stretch without water is 30.0 km."
}

// The spring is expected at 136.0, give or take 2.6.
test "water is looked for within its margin, and then reported as missed" {
  tab = open_at_bridge()
  expect text(tab, ".water .figure small") == "± 2.6 km"
  wait(2h)
  expect text(tab, ".water .detail") == "24.0 km from your last reading, in about 30 min"
  give_reading(tab, "Odometer", "138")
  expect text(tab, ".water .detail") == "It should be about here. Look around."
  give_reading(tab, "Odometer", "139")
  expect water_reading(tab) == "160.0"
  expect text(tab, ".water .caution") == "You may have passed Spring, about 3.0 km back."
}

test "the last water is called the last, and then there's none" {
  tab = open_notes()
  give_reading(tab, "Tap Well", "0")
  expect text(tab, ".water .aside") == "Fill up: it’s the last, with 10.0 km still to ride."
  give_reading(tab, "Tap Far village", "11")
  expect text(tab, ".water p")
    == "No more water in the notes | They end in 11.0 km. | Leave Far village with 0.5 liters"
  give_reading(tab, "Tap Last hut", "22")
  expect text(tab, ".water .detail") == "You’re at the end of them."
}

test "after rejoining somewhere else, the estimate is called rough until the next tap" {
  tab = open_at_bridge()
  give_reading(tab, "Wrong turn", "113")
  rejoin_elsewhere(tab, "119")
  expect text(tab, ".water .figure small") == "very rough"
  give_reading(tab, "Tap Pass", "122")
  expect (water_reading(tab), text(tab, ".water .figure small")) == ("134.0", "± 1.4 km")
}

test "a spring that isn't drinkable is passed over" {
  tab = open_notes("0 Low village\n10 Spring, not drinkable\n30 Well", break_minutes: 10)
  give_reading(tab, "Tap Low village", "100")
  expect (text(tab, ".water .place"), water_reading(tab)) == ("Well", "130.0")
}

test "landmarks that are just named Water and Shelter are both answers" {
  tab = open_notes("0 Low village\n12 Water\n20 Shelter\n40 Pass", break_minutes: 10)
  give_reading(tab, "Tap Low village", "100")
  expect (text(tab, ".water .place"), water_reading(tab)) == ("Water", "112.0")
  expect text(tab, ".shelter .place, .shelter .figure strong") == "Shelter | 10:33 AM"
  expect text(tab, ".shelter .detail") == "Probably in reach: 20.0 km on, at 120.0"
}

test "the card gives the load for the water that she's at, and the day of the next" {
  tab = open_at_spring()
  expect loads(tab, ".water") == "Leave Spring with 6.0 liters"
  expect (text(tab, ".water .place"), water_reading(tab)) == ("Well", "1100.0")
  expect text(tab, ".water .detail") == "70.0 km from your last reading, tomorrow at 10:00 AM"
  tab.click("Sleep at Well")
  expect text(tab, ".water .detail") == "70.0 km from your last reading, in about 4 h 40 min"
  tab.click("Landmarks")
  tab.click("Skip Well")
  expect loads(tab, ".water") == "Leave Spring with 8.5 liters | 2.5 over what you can carry"
  tab.click("Skip Pump")
  expect text(tab, ".water .detail") == "280.0 km from your last reading, on day 3 at 4:00 PM"
}

test "once she has left a water, the card gives the next one's load" {
  set_time_limit(120s)  // It waits for most of a day.
  tab = open_at_spring()
  wait(80m)
  give_reading(tab, "Stop", "1050")
  for until_then in [6h + 40m, 6h] {
    wait(until_then)
    expect loads(tab, ".water") == "Leave Well with 2.5 liters"
    expect loads(tab).starts_with("Leave Well with 2.5 liters")
    expect text(tab, ".water .detail") == "50.0 km from your last reading, tomorrow at 11:20 AM"
  }
}

test "the last water has a load for the way to the finish, which has none" {
  tab = open_notes("0 Village\n30 Spring\n54 Pass")
  give_reading(tab, "Tap Spring", "0")
  expect text(tab, ".water .place") == "No more water in the notes"
  expect loads(tab, ".water") == "Leave Spring with 1.0 liters"
  other = open_notes("0 Pass\n30 Spring")
  give_reading(other, "Tap Pass", "0")
  expect (text(other, ".water .place"), loads(other, ".water")) == ("Spring", "")
}

test "with no plan, the cards still give the next water and the shelter" {
  tab = open_crossing()
  set_to(tab, "Start time", "18:00")
  expect text(tab, ".answer .place") == "Spring | Hut"
  expect text(tab, ".water .detail") == "30.0 km from your last reading, in about 2 h 00 min"
}

test "a next water that's beyond the plan is given no time, and the one before it no load" {
  tab = open_notes("0 Village\n4000 Well\n4010 Pass")
  give_reading(tab, "Tap Village", "0")
  expect text(tab, ".water .detail") == "4000.0 km from your last reading, over 30 days away"
  expect loads(tab, ".water") == "No load for Village: the stretch from it outlasts the 30 days"
}
