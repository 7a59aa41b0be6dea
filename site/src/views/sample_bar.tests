import test_tabs { BrowserTab, css, open_tab }
import ../page_helpers { choose_from_menu, open_at_bridge, text, water_reading }

with test_tabs

fn pedal_and(tab: BrowserTab, button: Str) {
  tab.click("Pedal on")
  tab.click(button)
  if tab.is_visible("Save") { tab.click("Save") }
}

test "the sample day goes as its story says" {
  tab = open_tab("/")
  pedal_and(tab, "Skip")
  expect text(tab, ".water .place") == "Herders' well"
  pedal_and(tab, "I’m at Fork by the white lake")
  expect water_reading(tab) == "4223.4"
  pedal_and(tab, "Wrong turn")
  pedal_and(tab, "Back on the route")
  expect water_reading(tab) == "4228.0"
  pedal_and(tab, "I’m at Herders' well")
  tab.click("Stop")
  tab.click("Save")
  expect text(tab, ".shelter .place") == "Weather station"
  pedal_and(tab, "Ride on")
  expect text(tab, ".shelter .place") == "Kyzyl-Suu village"
  expect text(tab, ".shelter .aside").starts_with("Weather station, 39.3 km on, is tight")
  pedal_and(tab, "I’m at Road menders' hut")
  pedal_and(tab, "I’m at Wind Gate pass")
  tab.click("Show 10 earlier landmarks")
  pedal_and(tab, "Tap Plank bridge")
  tab.click(css("dialog strong", text: "No, keep my matches"))
  tab.click("I’m at Red bridge")
  tab.click("Save")
  pedal_and(tab, "I’m at Kyzyl-Suu village")
  expect text(tab, ".shelter .place") == "Stay at Kyzyl-Suu village"
  tab.click("Ride it again")
  expect water_reading(tab) == "4211.7"
}

test "playing with the sample leaves her own ride alone" {
  tab = open_at_bridge()
  saved = tab.stored(:unsent, "handlebar")
  choose_from_menu(tab, "See the sample ride")
  expect tab.is_disabled("Undo")
  pedal_and(tab, "Skip")
  tab.type("Stopping time", "12:00")
  tab.click("Back to my ride")
  expect tab.is_disabled("Undo") and tab.value("Stopping time") == "18:00"
  expect (water_reading(tab), tab.stored(:unsent, "handlebar")) == ("136.0", saved)
}
