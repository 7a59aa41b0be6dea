import test_tabs { wait }
import ../page_helpers { give_reading, open_at_bridge, open_at_spring, open_notes, set_to, text }

with test_tabs

// From the bridge at 10:00, the hut takes 138 minutes and the far village 234, or a quarter more.
test "the card gives the farthest shelter in reach, and says how the next one looks" {
  tab = open_at_bridge()
  set_to(tab, "Stopping time", "14:00")
  expect text(tab, ".shelter .place") == "Hut"
  expect text(tab, ".shelter .figure > *") == "12:18 PM | or 12:52 PM if slow"
  expect text(tab, ".shelter .detail") == "Probably in reach: 36.0 km on, at 148.0"
  expect text(tab, ".shelter .aside")
    == "Far village, 60.0 km on, is tight: 1:54 PM, or 2:52 PM if it’s slow going."
}

test "with none in reach, it gives the nearest each way" {
  tab = open_at_bridge()
  set_to(tab, "Stopping time", "12:00")
  expect text(tab, ".shelter p")
    == "No shelter is safely in reach | Hut, 36.0 km on, would take until 12:18 PM. | Behind you: Low village, 12.0 km back."
}

test "she's only told to stay at a shelter while she's still there" {
  tab = open_notes()
  give_reading(tab, "Start at Low village", "0")
  set_to(tab, "Stopping time", "10:00")
  expect text(tab, ".shelter .place") == "Stay at Low village"
  wait(20m)
  expect text(tab, ".shelter .place") == "No shelter is safely in reach"
  expect text(tab, ".shelter .aside") == "Behind you: Low village, your last landmark."
}

test "after midnight she's still past her stopping time, until the new day at three" {
  set_time_limit(120s)  // It waits for most of a day.
  tab = open_at_bridge()
  give_reading(tab, "Stop", "112")
  wait(15h)
  expect text(tab, ".shelter .place") == "It’s past your stopping time"
  wait(2h + 1m)
  expect text(tab, ".shelter .place") == "Last hut"
}

test "a stopping time after midnight belongs to the same day's ride" {
  tab = open_at_bridge()
  set_to(tab, "Stopping time", "01:00")
  expect text(tab, ".shelter .place") == "Last hut"
}

test "off the route, it says that the way back isn't counted" {
  tab = open_at_bridge()
  expect text(tab, ".shelter .caution") == ""
  give_reading(tab, "Wrong turn", "113")
  expect text(tab, ".shelter .caution") == "This doesn’t count your way back to the route."
}

test "the card says when its shelter has no water, also once she's there" {
  tab = open_at_spring()
  expect text(tab, ".shelter .place, .waterless") == "Hut | Hut has no water."
  wait(2h + 40m)
  give_reading(tab, "I’m at Hut", "1070")
  expect text(tab, ".shelter .place, .waterless") == "Stay at Hut | Hut has no water."
}

test "it doesn't say so of a shelter that has water" {
  tab = open_at_bridge()
  set_to(tab, "Stopping time", "15:00")
  expect text(tab, ".shelter .place, .waterless") == "Far village"
}

test "a shelter that's over 12 hours away is given no time" {
  (distance, expected) = each(
    (180, "Hut, 180.0 km on, would take until 9:00 PM."),
    (181, "Hut, 181.0 km on, is over 12 hours away."),
  )
  tab = open_notes("0 Village\n{distance} Hut")
  give_reading(tab, "Tap Village", "1000")
  expect text(tab, ".shelter .detail") == expected
}
