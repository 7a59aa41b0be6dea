import test_tabs { BrowserTab, css, wait }
import ./page_helpers { edit_notes, give_reading, loads, open_notes, text, water_reading }

with test_tabs

// Rows count from 1, in the order that she rides them. This tells landmarks of one name apart.
fn tap_row(tab: BrowserTab, row: Int, reading: Str) {
  tab.click(css(".route li:nth-child({row}) .landmark"))
  tab.type(css("#reading"), reading)
  tab.click("Save")
}

fn turn_round(tab: BrowserTab) {
  wait(3s)  // The toasts would cover the editor's buttons.
  tab.click("More")
  tab.click("Edit or replace the notes")
  tab.click("They were written coming the other way")
  tab.click("Use these notes")
}

fn next_water(tab: BrowserTab) -> Text { "{text(tab, ".water .place")} at {water_reading(tab)}" }

fn logged(tab: BrowserTab) -> Text {
  tab.click("Log")
  text(tab, ".log td:nth-child(2)")
}

test "turning the notes round leaves her at her own spring" {
  tab = open_notes("0 Village\n10 Spring\n80 Spring\n90 Hut\n100 Town")
  tap_row(tab, 3, "1000")
  turn_round(tab)
  expect (next_water(tab), loads(tab, ".water"))
    == ("Spring at 1070.0", "Leave Spring with 3.0 liters")
}

test "turning the notes round keeps a skip, though it's now behind her" {
  tab = open_notes("0 Village\n10 Spring\n80 Cairn\n90 Hut\n100 Town")
  give_reading(tab, "Tap Cairn", "1000")
  tab.click("Skip Hut")
  turn_round(tab)
  tab.click("Show 2 earlier landmarks")
  expect text(tab, "[data-standing=skipped] strong") == "Hut"
  expect logged(tab) == "Matched Cairn | Skipped Hut"
}

test "she's asked before the notes are turned round under two matches" {
  tab = open_notes("0 Village\n10 Spring\n80 Spring\n100 Town")
  tap_row(tab, 2, "1000")
  tap_row(tab, 2, "1070")
  turn_round(tab)
  expect tab.is_visible("Start a new ride?")
}

test "a line that's added to the end of reversed notes doesn't take her match" {
  notes = "0 Town\n70 Spring\n80 Bridge\n90 Spring"
  tab = open_notes(notes, is_reversed: true)
  tap_row(tab, 1, "1000")
  edit_notes(tab, "{notes}\n105 Spring")
  expect next_water(tab) == "Spring at 1020.0"
}

test "deleting the last line of reversed notes keeps her skip" {
  tab = open_notes("0 Town\n60 Spring\n85 Bridge\n100 Spring", is_reversed: true)
  give_reading(tab, "Tap Bridge", "1000")
  tab.click("Skip Spring")
  edit_notes(tab, "0 Town\n60 Spring\n85 Bridge")
  expect (next_water(tab), logged(tab)) == ("Town at 1085.0", "Skipped Spring | Matched Bridge")
}
