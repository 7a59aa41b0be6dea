import test_tabs { BrowserTab, css, wait }
import ../page_helpers {
  answer, begin_reset, give_reading, open_on_the_level, pace, save_reading, scale, text, totals,
  water_reading,
}

with test_tabs

// At 9:52 she says that the odometer was reset to 0, and has yet to say what it read before.
fn open_at_reset() -> BrowserTab {
  tab = open_on_the_level()
  wait(12m)
  begin_reset(tab)
  tab
}

// Returns her scale, her level pace, and the leg's row.
fn ride_to_cairn(tab: BrowserTab) -> Text {
  wait(28m)
  tab.click("Landmarks")
  give_reading(tab, "Tap Cairn", "7")
  tab.click("Legs and pace")
  "{scale(tab)} | {pace(tab, :level)} | {text(tab, ".legs tr:last-child td")}"
}

test "a reset doesn't assume that she was still at her last reading" {
  tab = open_at_reset()
  expect water_reading(tab) == "140.0"
  expect tab.value(css("#reading")) == "" and tab.is_focused(css("#reading"))
}

test "the reading before a reset counts, unless it's lower than her last" {
  tab = open_at_reset()
  saved = tab.stored(:unsent, "handlebar")
  save_reading(tab, "109")
  expect text(tab, "dialog [role=alert]")
    == "That’s less than your last reading, 110.0. If that one was wrong, correct it in the log."
  expect tab.stored(:unsent, "handlebar") == saved
  save_reading(tab, "113")
  expect (water_reading(tab), text(tab, ".water .figure small")) == ("27.0", "± 3.2 km")
  expect ride_to_cairn(tab) == "0.0% | 15.0 km/h | over 20.0 km | Cairn | 10.0 | 10.0 | 15.0"
  tab.click("Log")
  expect (water_reading(tab), totals(tab)) == ("27.0", "20.0 km | 20.0 km | 0.0 km")
}

test "one Undo takes back both the reset and the reading before it" {
  tab = open_at_reset()
  save_reading(tab, "113")
  tab.click("Undo")
  expect (text(tab, ".dock p"), water_reading(tab)) == ("Last reading 110.0, 12 min ago", "140.0")
}

test "if she doesn't know what it read, estimates are rough and the leg teaches nothing" {
  tab = open_at_reset()
  tab.click("I don’t know")
  expect (water_reading(tab), text(tab, ".water .figure small")) == ("30.0", "very rough")
  expect text(tab, ".dock p") == "Estimates are rough until you tap a landmark."
  expect ride_to_cairn(tab) == "0.0% | 15.0 km/h | over 10.0 km | Cairn | 10.0 | – | –"
  expect (water_reading(tab), text(tab, ".water .figure small")) == ("27.0", "± 2.2 km")
}

// With no water ahead, the dock is all that can say so.
test "estimates are still called rough while she's stopped" {
  tab = open_at_reset()
  tab.click("I don’t know")
  give_reading(tab, "Stop", "0")
  expect text(tab, ".dock [role=status]")
    == "Stopped at 0.0. Times assume that you leave now. Estimates are rough until you tap a landmark."
}

test "a leap before a reset is questioned, and Cancel records neither" {
  tab = open_at_reset()
  saved = tab.stored(:unsent, "handlebar")
  save_reading(tab, "141")
  expect text(tab, "dialog [role=alert]") == "141.0 is 31.0 km on from your last reading."
  if each(true, false) {
    answer(tab, "It’s right")
    tab.click("Log")
    expect tab.texts(css(".log td button")) == ["0.0", "141.0", "110.0", "100.0"]
  } else {
    answer(tab, "Check the reading")
    tab.click("Cancel")
    expect tab.stored(:unsent, "handlebar") == saved
  }
}

test "the reading before a reset can be corrected in the Log" {
  tab = open_at_reset()
  save_reading(tab, "113")
  tab.reload()
  tab.click("Log")
  give_reading(tab, "Correct “Read the odometer before a reset” at 9:52 AM", "114")
  expect water_reading(tab) == "26.0"
}

test "a reset from an unknown reading is still rough once it's corrected" {
  tab = open_at_reset()
  tab.click("I don’t know")
  tab.reload()
  tab.click("Log")
  give_reading(tab, "Correct “Reset the odometer, from an unknown reading” at 9:52 AM", "5")
  expect (water_reading(tab), text(tab, ".water .figure small")) == ("35.0", "very rough")
}

const ride_with_bare_reset = `
  {"journey":{"notes":{"text":"0 Village\n10 Bridge\n20 Cairn\n40 Spring"},"log":[
  {"time":1803891600,"event":{"read":[100000,{"landmark":[0,"in_order"]}]}},
  {"time":1803894000,"event":{"read":[110000,{"landmark":[1,"in_order"]}]}},
  {"time":1803894000,"event":{"reset":0}}]}}
  `

test "a reset that was saved with no reading before it takes the place of her last" {
  tab = open_on_the_level()
  tab.store(:unsent, "handlebar", ride_with_bare_reset)
  wait(12m)
  expect (water_reading(tab), text(tab, ".water .figure small")) == ("30.0", "± 3.2 km")
  expect ride_to_cairn(tab) == "−15.0% | 12.8 km/h | over 17.0 km | Cairn | 10.0 | 7.0 | 10.5"
}

test "removing the reading before a reset doesn't put the lost distance into her scale" {
  tab = open_at_reset()
  save_reading(tab, "113")
  tab.click("Log")
  tab.click("Correct “Read the odometer before a reset” at 9:52 AM")
  tab.click("Remove this entry")
  expect (water_reading(tab), text(tab, ".water .figure small")) == ("30.0", "very rough")
  expect ride_to_cairn(tab) == "0.0% | 15.0 km/h | over 10.0 km | Cairn | 10.0 | – | –"
}
