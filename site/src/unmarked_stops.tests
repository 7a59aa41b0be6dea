// A long gap between readings with no Stop in it, as when she sleeps without saying so.
import test_tabs { BrowserTab, wait }
import ./page_helpers { give_reading, matched, open_notes, pace, scale, text, water_reading }

with test_tabs

const long_notes = """
  0 Low village
  10 Bridge
  20 Spring
  30 Hut
  45 Well
  60 Far village
  90 Last hut
  120 Top town
  """

fn shelter(tab: BrowserTab) -> Text { text(tab, ".shelter .place, .shelter .figure > *") }

test "a night at the hut isn't riding, though she never pressed Stop" {
  set_time_limit(120s)  // It waits for most of a day.
  tab = open_notes(long_notes, break_minutes: 10)
  wait(7h)
  give_reading(tab, "Tap Low village", "100")
  for (name, reading) in [("Bridge", "110"), ("Spring", "120"), ("Hut", "130")] {
    wait(40m)
    give_reading(tab, "Tap {name}", reading)
  }

  expect shelter(tab) == "Stay at Hut"
  wait(13h + 10s)
  expect (text(tab, ".water .place"), water_reading(tab)) == ("Well", "145.0")
  expect text(tab, ".water .detail") == "15.0 km from your last reading, in about 1 h 10 min"
  expect shelter(tab) == "Top town | 2:00 PM | or 3:03 PM if slow"
  expect text(tab, ".dock p")
    == "Last reading 130.0, 13 h 00 min ago | Times assume that you leave from 130.0 now."

  wait(2h)
  give_reading(tab, "Tap Far village", "160")
  expect pace(tab, :level) == "15.0 km/h | over 30.0 km"
  expect shelter(tab) == "Top town | 1:40 PM | or 2:22 PM if slow"
  expect text(tab, ".dock p") == "Last reading 160.0, just now"
  tab.click("Legs and pace")
  expect text(tab, ".legs tr:last-child td") == "Far village | 30.0 | 30.0 | –"
}

test "eight hours between readings teach the pace, and any longer only the scale" {
  set_time_limit(120s)  // It waits for eight hours.
  (gap, expected) = each((8h, "4.1 km/h | over 33.0 km"), (8h + 1m, "15.0 km/h | a guess"))
  tab = open_notes(long_notes, break_minutes: 10)
  give_reading(tab, "Tap Low village", "100")
  wait(gap)
  give_reading(tab, "Tap Hut", "133")
  expect pace(tab, :level) == expected
  expect scale(tab) == "+10.0%"
}

test "the page also says what the times assume when she's off the route, but not after a Stop" {
  set_time_limit(120s)  // It waits for eight hours.
  (button, status) = each(
    (
      "Wrong turn",
      "Off the route. This isn’t counted as progress. | Times assume that you leave from 103.0 now.",
    ),
    (
      "Stop",
      "Stopped at 103.0. Times assume that you leave now. | Already set off? Instead of Ride on, give an Odometer reading, which leaves this leg untimed.",
    ),
  )
  tab = open_notes(long_notes)
  give_reading(tab, "Tap Low village", "100")
  give_reading(tab, button, "103")
  wait(8h + 1m)
  expect text(tab, ".dock p") == status
}

// The first test's ride as it's stored, from four yesterday afternoon until nine this morning.
const saved_ride = `
  {"journey":{"notes":{"text":"NOTES","unit":"kilometer","is_reversed":false},
  "odometer_unit":"kilometer","log":[
  {"time":1803830400,"event":{"read":[100000,{"landmark":[0,"in_order"]}]}},
  {"time":1803832800,"event":{"read":[110000,{"landmark":[1,"in_order"]}]}},
  {"time":1803835200,"event":{"read":[120000,{"landmark":[2,"in_order"]}]}},
  {"time":1803837600,"event":{"read":[130000,{"landmark":[3,"in_order"]}]}},
  {"time":1803891600,"event":{"read":[160000,{"landmark":[5,"in_order"]}]}}]}}
  `

test "a saved ride with a night and a doubtful line in it keeps every match, and her pace" {
  tab = open_notes()
  notes = long_notes.replace("Spring", "Spring, not drinkable").replace("\n", "\\n")
  tab.store(:unsent, "handlebar", saved_ride.replace("NOTES", notes))
  tab.click("Show 5 earlier landmarks")
  expect matched(tab) == "100.0 | 110.0 | 120.0 | 130.0 | 160.0"
  expect pace(tab, :level) == "15.0 km/h | over 30.0 km"
  expect shelter(tab) == "Top town | 1:40 PM | or 2:22 PM if slow"
}
