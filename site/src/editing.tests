import test_tabs { BrowserTab, css, wait }
import ./page_helpers {
  begin_edit, edit_notes, give_reading, loads, open_at_spring, open_notes, rest_at, save_reading,
  text, water_reading,
}
import ./rules/helpers { crossing_notes }

with test_tabs

// Rows count from 1, in the order that she rides them. This tells landmarks of one name apart.
fn tap_row(tab: BrowserTab, row: Int, reading: Str) {
  tab.click(css(".route li:nth-child({row}) .landmark"))
  save_reading(tab, reading)
}

fn turn_round(tab: BrowserTab) {
  begin_edit(tab)
  tab.click("They were written coming the other way")
  tab.click("Use these notes")
}

fn next_water(tab: BrowserTab) -> Text { "{text(tab, ".water .place")} at {water_reading(tab)}" }

fn logged(tab: BrowserTab) -> Text {
  tab.click("Log")
  text(tab, ".log td:nth-child(2)")
}

test "turning the notes round leaves her at her own spring" {
  tab = open_notes("0 Village\n10 Spring\n80 Spring\n90 Hut\n100 Town")
  tap_row(tab, 3, "1000")
  turn_round(tab)
  expect (next_water(tab), loads(tab, ".water"))
    == ("Spring at 1070.0", "Leave Spring with 3.0 liters")
}

test "turning the notes round keeps a skip, though it's now behind her" {
  tab = open_notes("0 Village\n10 Spring\n80 Cairn\n90 Hut\n100 Town")
  give_reading(tab, "Tap Cairn", "1000")
  tab.click("Skip Hut")
  turn_round(tab)
  tab.click("Show 2 earlier landmarks")
  expect text(tab, "[data-standing=skipped] strong") == "Hut"
  expect logged(tab) == "Matched Cairn | Skipped Hut"
}

test "she's asked before the notes are turned round under two matches" {
  tab = open_notes("0 Village\n10 Spring\n80 Spring\n100 Town")
  tap_row(tab, 2, "1000")
  tap_row(tab, 2, "1070")
  turn_round(tab)
  expect tab.is_visible("Start a new ride?")
}

test "a line that's added to the end of reversed notes doesn't take her match" {
  notes = "0 Town\n70 Spring\n80 Bridge\n90 Spring"
  tab = open_notes(notes, is_reversed: true)
  tap_row(tab, 1, "1000")
  edit_notes(tab, "{notes}\n105 Spring")
  expect next_water(tab) == "Spring at 1020.0"
}

test "deleting the last line of reversed notes keeps her skip" {
  tab = open_notes("0 Town\n60 Spring\n85 Bridge\n100 Spring", is_reversed: true)
  give_reading(tab, "Tap Bridge", "1000")
  tab.click("Skip Spring")
  edit_notes(tab, "0 Town\n60 Spring\n85 Bridge")
  expect (next_water(tab), logged(tab)) == ("Town at 1085.0", "Skipped Spring | Matched Bridge")
}

fn warnings(tab: BrowserTab) -> Text { text(tab, ".toast[data-kind=warning]").replace(" ×", "") }

test "mending a typo to a name that another spring has keeps her skip" {
  notes = "0 Village\n20 Spring\n45 Sprng, water\n110 Well\n150 Town"
  tab = open_notes(notes)
  give_reading(tab, "Tap Village", "1000")
  wait(80m)
  give_reading(tab, "Tap Spring", "1020")
  tab.click("Skip Sprng")
  edit_notes(tab, notes.replace("Sprng", "Spring"))
  expect (next_water(tab), loads(tab, ".water"), warnings(tab))
    == ("Well at 1110.0", "Leave Spring with 4.0 liters", "")
}

test "mending the name of a bridge that she has tapped keeps her ride, with no question" {
  tab = open_notes("0 Village\n10 Brige\n30 Bridge\n50 Well")
  give_reading(tab, "Tap Brige", "1000")
  edit_notes(tab, "0 Village\n10 Bridge\n30 Bridge\n50 Well")
  expect (tab.count(css("dialog")), next_water(tab)) == (0, "Well at 1040.0")
}

test "a tap stays with its spring when a bridge takes its distance and another line goes" {
  set_time_limit(120s)  // It waits for two hours, in Chromium.
  tab = open_at_spring()
  edit_notes(
    tab,
    crossing_notes.replace("30 Spring", "30 Bridge\n33 Spring").replace("200 Cairn\n", ""),
  )
  expect (next_water(tab), logged(tab)) == ("Well at 1090.9", "Matched Spring | Matched Village")
}

test "she's told which choice and rest an edit has dropped, until she dismisses it" {
  set_time_limit(120s)  // It waits for two hours, in Chromium.
  tab = open_at_spring()
  rest_at(tab, "Hut")
  edit_notes(tab, crossing_notes.replace("70 Hut", "72 Stone hut"))
  wait(10m)
  expect warnings(tab)
    == "Your edit dropped the choice to sleep at Hut (70.0 km) and the rest at Hut (70.0 km)."
  expect loads(tab, ".water") == "Leave Spring with 6.0 liters"
  tab.click("Dismiss")
  expect warnings(tab) == ""
}

test "she's told of a skip whose line is deleted, or moved behind her" {
  set_time_limit(120s)  // It waits for two hours, in Chromium.
  tab = open_at_spring()
  tab.click("Landmarks")
  tab.click("Skip Well")
  without = crossing_notes.replace("100 Well\n", "")
  edit_notes(tab, each(without, without.replace("30 Spring", "20 Well\n30 Spring")))
  expect warnings(tab) == "Your edit dropped the skip of Well (100.0 km)."
}

test "one notice names all that an edit drops, and one Undo brings it all back" {
  set_time_limit(120s)  // It waits for two hours, in Chromium.
  tab = open_at_spring()
  rest_at(tab, "Hut")
  tab.click("Landmarks")
  tab.click("Skip Pump")
  edit_notes(tab, crossing_notes.replace("70 Hut\n", "").replace("160 Pump\n", ""))
  expect warnings(tab)
    == "Your edit dropped the choice to sleep at Hut (70.0 km), the rest at Hut (70.0 km), and the skip of Pump (160.0 km)."
  expect (loads(tab, ".water"), logged(tab))
    == ("Leave Spring with 3.0 liters", "Matched Spring | Matched Village")
  tab.click("Undo")
  expect loads(tab, ".water") == "Leave Spring with 9.0 liters | 3.0 over what you can carry"
  expect logged(tab) == "Skipped Pump | Matched Spring | Matched Village"
}

test "before a new ride, she's told that her skips, choices and rests go too" {
  set_time_limit(120s)  // It waits for two hours, in Chromium.
  tab = open_at_spring()
  edit_notes(tab, "0 Harbor\n8 Lighthouse")
  expect tab.has_text(css("dialog"), "Every skip, choice of where to sleep and rest goes with it.")
}
