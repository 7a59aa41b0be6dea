// What the page tests share: rides to begin from, steps to take, and figures to read back.
//
// A run of a test has 30 seconds. Waiting isn't free, since the page works out its estimates again
// for every 10 seconds that pass, and it costs more in Chromium, which the editor needs. So a test
// with a long wait calls `set_time_limit`, which can't be done in a helper.
import json
import test_tabs { BrowserTab, css, open_blank_tab, wait }
import ./rules/helpers { crossing_notes }
import ./rules/journey { Journey }
import ./rules/notes { Notes }
import ./rules/route { Slope }

pub const hill_notes = """
  Over the hill
  0 Low village, 1000 m
  10 Bridge, 1400 m
  20 Pass, 2000 m
  30 Spring, 1500 m
  40 Hut, 1500 m
  50 Well, 1500 m
  60 Far village, 1500 m
  70 Last hut, 1500 m
  """

// Opens the page at nine in the morning, UTC, with these notes saved and the ride not yet begun.
pub fn open_notes(
  notes: Str = hill_notes,
  break_minutes: Int = 0,
  zone: Str = "UTC",
  is_reversed: Bool = false,
) -> BrowserTab {
  tab = open_blank_tab()
  tab.set_time_zone(zone)
  tab.visit("/")
  journey = json.encode(Journey { notes: Notes { text: notes, is_reversed } })
  settings = "\{\"break_minutes\":{break_minutes}}"
  tab.store(:unsent, "handlebar", "\{\"journey\":{journey},\"plan\":{settings}}")
  tab
}

// She's at the bridge at ten. Her odometer counts a fifth more, and she climbs at 12 km/h.
pub fn open_at_bridge() -> BrowserTab {
  tab = open_notes()
  give_reading(tab, "Tap Low village", "100")
  wait(1h)
  give_reading(tab, "Tap Bridge", "112")
  tab
}

// She's at the bridge at 9:40. Her odometer agrees with the notes, and she does 15 km/h.
pub fn open_on_the_level() -> BrowserTab {
  tab = open_notes("0 Village\n10 Bridge\n20 Cairn\n40 Spring")
  give_reading(tab, "Tap Village", "100")
  wait(40m)
  give_reading(tab, "Tap Bridge", "110")
  tab
}

// She taps Village at nine, and has the Days tab open.
pub fn open_crossing() -> BrowserTab {
  tab = open_notes(crossing_notes)
  give_reading(tab, "Tap Village", "1000")
  tab.click("Days")
  tab
}

// She taps Spring at eleven.
pub fn open_at_spring() -> BrowserTab {
  tab = open_crossing()
  wait(2h)
  give_reading(tab, "I’m at Spring", "1030")
  tab
}

// Answers the sheet that's asking for the odometer.
pub fn save_reading(tab: BrowserTab, reading: Str) {
  tab.type(css("#reading"), reading)
  tab.click("Save")
}

// Presses a button, and answers its request for the odometer.
pub fn give_reading(tab: BrowserTab, button: Str, reading: Str) {
  tab.click(button)
  save_reading(tab, reading)
}

// Answers the question about a doubtful reading.
pub fn answer(tab: BrowserTab, label: Str) { tab.click(css("dialog strong", text: label)) }

pub fn mark_detour(tab: BrowserTab, reading: Str) {
  tab.click("Wrong turn")
  give_reading(tab, "A detour. I left the route at this reading.", reading)
}

pub fn rejoin_elsewhere(tab: BrowserTab, reading: Str) {
  tab.click("Back on the route")
  give_reading(tab, "Somewhere else", reading)
}

pub fn rest_at(tab: BrowserTab, name: Str) {
  tab.click("Sleep at {name}")
  tab.click("Rest a day at {name}")
}

// Changes a setting, whose field has to be showing.
pub fn set_to(tab: BrowserTab, label: Str, typed: Str) {
  tab.type(label, typed)
  tab.press("enter")
}

pub fn choose_from_menu(tab: BrowserTab, item: Str) {
  tab.click("More")
  tab.click(item)
}

// Says that the odometer was reset, to 0 unless `to` is given. She's then asked what it had read.
pub fn begin_reset(tab: BrowserTab, to: Str? = none) {
  choose_from_menu(tab, "My odometer was reset")
  if to is some(reading) { tab.type(css("#reading"), reading) }
  tab.click("Next")
}

pub fn clear_ride(tab: BrowserTab) {
  choose_from_menu(tab, "Start the ride again")
  tab.click("Clear the ride")
}

pub fn download_notes(tab: BrowserTab) -> Text {
  choose_from_menu(tab, "Download the notes with my distances")
  tab.downloads()[0].text()
}

pub fn begin_edit(tab: BrowserTab) {
  wait(3s)  // The toasts would cover the editor's buttons.
  choose_from_menu(tab, "Edit or replace the notes")
}

pub fn edit_notes(tab: BrowserTab, notes: Str) {
  begin_edit(tab)
  tab.type("Notes", notes)
  tab.click("Use these notes")
}

// The text of whatever a selector finds.
pub fn text(tab: BrowserTab, selector: Str) -> Text { tab.texts(css(selector)).join(" | ") }

// What the drums of the water card show.
pub fn water_reading(tab: BrowserTab) -> Text { text(tab, ".water .odometer").replace(" ", "") }

// The readings of the matched landmarks that the list is showing.
pub fn matched(tab: BrowserTab) -> Text { text(tab, "[data-standing=matched] .when b") }

// The figure that the page has learned under this heading, and the words below it.
pub fn learned(tab: BrowserTab, heading: Str) -> List<Text> {
  at = tab.texts(css(".learned dt")).find_where(it => it.equals_no_case_ascii(heading))
    else panic("no figure has that heading")
  tab.texts(css(".learned > :nth-child({at + 1}) dd"))
}

// How much more her odometer counts than the notes, as in "+3.3%".
pub fn scale(tab: BrowserTab) -> Text { learned(tab, "Odometer")[0] }

// Her speed and what it was learned from, as in "15.0 km/h | over 10.0 km".
pub fn pace(tab: BrowserTab, slope: Slope) -> Text { learned(tab, slope.label).join(" | ") }

// What the Log counts as ridden, on the route, in detours, and as either if there's any.
pub fn totals(tab: BrowserTab) -> Text { text(tab, ".log dd") }

// All that each day's card says of where and when it ends.
pub fn days(tab: BrowserTab) -> List<Text> {
  List.filled_by(tab.count(css(".day")), i => {
    text(tab, ".day:nth-child({i + 1}) :is(h3, .distance, .night > *, .arrival > *)")
  })
}

// Where each day ends, with "rest" for a rest day.
pub fn nights(tab: BrowserTab) -> Text {
  text(tab, ".night strong, .arrival strong").replace(" | Rest day", " rest")
}

// The loads and warnings within whatever a selector finds.
pub fn loads(tab: BrowserTab, within: Str = ".days") -> Text {
  text(tab, "{within} .load > :is(span, strong)")
}
