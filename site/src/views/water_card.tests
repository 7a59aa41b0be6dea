import test_tabs { css, wait }
import ../page_helpers { give_reading, open_at_bridge, open_notes, text, water_reading }

with test_tabs

test "before the start, the page sums up the water and shelter" {
  tab = open_notes()
  expect text(tab, ".water .place") == "70.0 km, with 4 shelters and 4 places for water"
  expect text(tab, ".water .detail") == "The longest stretch without water is 30.0 km."
}

// The spring is expected at 136.0, give or take 2.6.
test "water is looked for within its margin, and then reported as missed" {
  tab = open_at_bridge()
  expect text(tab, ".water .figure small") == "± 2.6 km"
  wait(2h)
  expect text(tab, ".water .detail") == "24.0 km from your last reading, in about 30 min"
  give_reading(tab, "Odometer", "138")
  expect text(tab, ".water .detail") == "It should be about here. Look around."
  give_reading(tab, "Odometer", "139")
  expect water_reading(tab) == "160.0"
  expect text(tab, ".water .caution") == "You may have passed Spring, about 3.0 km back."
}

test "the last water is called the last, and then there's none" {
  tab = open_notes()
  give_reading(tab, "Tap Well", "0")
  expect text(tab, ".water .aside") == "Fill up: it’s the last, with 10.0 km still to ride."
  give_reading(tab, "Tap Far village", "11")
  expect text(tab, ".water p") == "No more water in the notes | They end in 11.0 km."
  give_reading(tab, "Tap Last hut", "22")
  expect text(tab, ".water .detail") == "You’re at the end of them."
}

test "after rejoining somewhere else, the estimate is called rough until the next tap" {
  tab = open_at_bridge()
  give_reading(tab, "Wrong turn", "113")
  tab.click("Back on the route")
  tab.click("Somewhere else")
  tab.type(css("#reading"), "119")
  tab.click("Save")
  expect text(tab, ".water .figure small") == "very rough"
  give_reading(tab, "Tap Pass", "122")
  expect (water_reading(tab), text(tab, ".water .figure small")) == ("134.0", "± 1.4 km")
}

test "a spring that isn't drinkable is passed over" {
  tab = open_notes("0 Low village\n10 Spring, not drinkable\n30 Well", break_minutes: 10)
  give_reading(tab, "Tap Low village", "100")
  expect (text(tab, ".water .place"), water_reading(tab)) == ("Well", "130.0")
}

test "landmarks that are just named Water and Shelter are both answers" {
  tab = open_notes("0 Low village\n12 Water\n20 Shelter\n40 Pass", break_minutes: 10)
  give_reading(tab, "Tap Low village", "100")
  expect (text(tab, ".water .place"), water_reading(tab)) == ("Water", "112.0")
  expect text(tab, ".shelter .place, .shelter .figure strong") == "Shelter | 10:33 AM"
  expect text(tab, ".shelter .detail") == "Probably in reach: 20.0 km on, at 120.0"
}
