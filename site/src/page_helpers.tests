import json
import test_tabs { BrowserTab, css, open_blank_tab, wait }
import ./rules/helpers { crossing_notes }
import ./rules/journey { Journey }
import ./rules/notes { Notes }

pub const hill_notes = """
  Over the hill
  0 Low village, 1000 m
  10 Bridge, 1400 m
  20 Pass, 2000 m
  30 Spring, 1500 m
  40 Hut, 1500 m
  50 Well, 1500 m
  60 Far village, 1500 m
  70 Last hut, 1500 m
  """

// Opens the page at nine in the morning, UTC, with these notes saved and the ride not yet begun.
pub fn open_notes(
  notes: Str = hill_notes,
  break_minutes: Int = 0,
  zone: Str = "UTC",
  is_reversed: Bool = false,
) -> BrowserTab {
  tab = open_blank_tab()
  tab.set_time_zone(zone)
  tab.visit("/")
  journey = json.encode(Journey { notes: Notes { text: notes, is_reversed } })
  plan = "\{\"break_minutes\":{break_minutes}}"
  tab.store(:unsent, "handlebar", "\{\"journey\":{journey},\"plan\":{plan}}")
  tab
}

// She's at the bridge at ten. Her odometer counts a fifth more, and she climbs at 12 km/h.
pub fn open_at_bridge() -> BrowserTab {
  tab = open_notes()
  give_reading(tab, "Tap Low village", "100")
  wait(1h)
  give_reading(tab, "Tap Bridge", "112")
  tab
}

// She's at the bridge at 9:40. Her odometer agrees with the notes, and she does 15 km/h.
pub fn open_on_the_level() -> BrowserTab {
  tab = open_notes("0 Village\n10 Bridge\n20 Cairn\n40 Spring")
  give_reading(tab, "Tap Village", "100")
  wait(40m)
  give_reading(tab, "Tap Bridge", "110")
  tab
}

// Presses a button, and answers its request for the odometer.
pub fn give_reading(tab: BrowserTab, button: Str, reading: Str) {
  tab.click(button)
  tab.type(css("#reading"), reading)
  tab.click("Save")
}

// Answers the question about a doubtful reading.
pub fn answer(tab: BrowserTab, label: Str) { tab.click(css("dialog strong", text: label)) }

pub fn edit_notes(tab: BrowserTab, notes: Str) {
  wait(3s)  // The toasts would cover the editor's buttons.
  tab.click("More")
  tab.click("Edit or replace the notes")
  tab.type("Notes", notes)
  tab.click("Use these notes")
}

// The text of whatever a selector finds.
pub fn text(tab: BrowserTab, selector: Str) -> Text { tab.texts(css(selector)).join(" | ") }

// What the drums of the water card show.
pub fn water_reading(tab: BrowserTab) -> Text { text(tab, ".water .odometer").replace(" ", "") }

// The readings of the matched landmarks that the list is showing.
pub fn matched(tab: BrowserTab) -> Text { text(tab, "[data-standing=matched] .when b") }

// Changes a setting, whose field has to be showing.
pub fn set_to(tab: BrowserTab, label: Str, typed: Str) {
  tab.type(label, typed)
  tab.press("enter")
}

// She taps Village at nine, and has the Days tab open.
pub fn open_crossing() -> BrowserTab {
  tab = open_notes(crossing_notes)
  give_reading(tab, "Tap Village", "1000")
  tab.click("Days")
  tab
}

// She taps Spring at eleven.
pub fn open_at_spring() -> BrowserTab {
  tab = open_crossing()
  wait(2h)
  give_reading(tab, "I’m at Spring", "1030")
  tab
}

// All that each day's card says of where and when it ends.
pub fn days(tab: BrowserTab) -> List<Text> {
  List.filled_by(tab.count(css(".day")), i => {
    text(tab, ".day:nth-child({i + 1}) :is(h3, .distance, .night > *, .arrival > *)")
  })
}

// The loads and warnings within whatever a selector finds.
pub fn loads(tab: BrowserTab, within: Str = ".days") -> Text {
  text(tab, "{within} .load > :is(span, strong)")
}
