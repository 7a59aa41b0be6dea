import test_tabs { BrowserTab, css, open_tab, wait }
import ../rules/notes { Notes }
import ../page_helpers {
  begin_edit, clear_ride, download_notes, edit_notes, give_reading, hill_notes, matched,
  open_at_bridge, text, water_reading,
}

with test_tabs

fn open_editor() -> BrowserTab {
  tab = open_tab("/")
  tab.click("Use my own notes")
  tab
}

test "typed notes are read back, with a word on each line that can't be used" {
  tab = open_editor()
  expect tab.is_disabled("Use these notes")
  tab.type("Notes", "Day one\n0 Mill\n9 Cold spring, up, slow\n7 Ford\nInn")
  expect tab.texts(css(".preview li")).map(it => it.replace(" ", ""))
    == ["Mill0.0km", "Coldspring9.0km·water·slowuphill"]
  expect tab.texts(css(".preview .alert")) == [
    "Line 4 has a shorter distance than a line above it. Is one of them a slip?",
    "Line 5 doesn’t start with a distance.",
  ]
  tab.click("Use without 2 lines")
  expect (text(tab, "h1"), text(tab, ".route strong")) == ("Day one", "Mill | Cold spring")
}

test "water and shelter that are named but not counted are pointed out, and hinder nothing" {
  tab = open_editor()
  tab.type(
    "Notes",
    """
      0 Kudara village, shop closed on Sundays
      6 Stream, good water
      9 Bridge and spring
      14 Bus shelter
      """,
  )
  expect tab.texts(css(".preview .alert p")) == [
    "Line 1, Kudara village, isn’t counted as water.",
    "Line 1, Kudara village, isn’t counted as shelter.",
    "Line 2, Stream, isn’t counted as water.",
    "Line 3, Bridge and spring, isn’t counted as water.",
    "Line 4, Bus shelter, isn’t counted as shelter.",
    "After a comma, add “water” or “shelter” to count it, or “no water” or “no shelter” to rule it out.",
  ]
  expect text(tab, ".warning:not(.alert)").starts_with("Some water or shelter may not be counted.")
  tab.click("Use these notes")
  expect text(tab, ".route strong") == "Kudara village | Stream | Bridge and spring | Bus shelter"
  expect text(tab, ".water .place") == "14.0 km, with 0 shelters and 0 places for water"
}

const doubtful_notes = """
  0 Start
  6 Kudara village, shop closed on Sundays
  7 Stream, good water
  8 Spring, never dry
  9 Hut, locked in winter
  10 Spring, no water
  """

test "five doubts leave the route's first landmarks in sight" {
  tab = open_editor()
  tab.resize(1280, 800)
  tab.type("Notes", doubtful_notes)
  expect tab.texts(css(".doubts p:not(.advice)")) == [
    "Line 2, Kudara village, isn’t counted as water.",
    "Line 2, Kudara village, isn’t counted as shelter.",
    "Line 3, Stream, isn’t counted as water.",
    "Line 4, Spring, isn’t counted as water.",
    "Line 5, Hut, isn’t counted as shelter.",
  ]
  fourth = tab.bounding_box(css(".preview li:nth-child(4)"))
  preview = tab.bounding_box(css(".preview"))
  footer = tab.bounding_box(css(".editor > footer"))
  expect preview.y >= 0.0 and fourth.y + fourth.height <= min(preview.y + preview.height, footer.y)
}

test "a download has the same doubts as her notes, and no other" {
  tab = open_editor()
  tab.type("Notes", doubtful_notes)
  doubts = text(tab, ".preview .alert")
  tab.click("Use these notes")
  tab.add_file("notes.txt", "text/plain", download_notes(tab).bytes)
  begin_edit(tab)
  tab.type(css("input[type=file]"), "notes.txt")
  wait(1s)

  // The download begins with a title.
  var a_line_later = doubts
  for line in reverse 2..=5 {
    a_line_later = a_line_later.replace("Line {line},", "Line {line + 1},")
  }

  expect text(tab, ".preview .alert") == a_line_later
}

test "a line that's counted, ruled out or names neither isn't pointed out" {
  tab = open_editor()
  tab.type("Notes", "6 Stream, water\n7 Dry well, no water\n8 Iron bridge\n9 Village, no shelter")
  expect (tab.count(css(".preview li")), tab.count(css(".alert, .warning"))) == (4, 0)
}

test "each line that's pointed out is highlighted, once" {
  notes = Notes { text: "0 Ruined village\nInn\n4 Spring\n9 Dry well" }
  expect marks(notes.text, notes.read(:kilometer)).map(it => (it.line, it.end))
    == [(1, 16), (2, 3), (4, 10)]
}

test "notes in miles, from the other end, suit an odometer in kilometers" {
  tab = open_editor()
  tab.add_file("notes.txt", "text/plain", "0 Village\n20 Well\n30 Gate".bytes)
  tab.type(css("input[type=file]"), "notes.txt")
  tab.type("The notes are in", "miles")
  tab.click("They were written coming the other way")
  tab.click("Use these notes")
  give_reading(tab, "Start at Gate", "0")
  expect (text(tab, ".water .place"), water_reading(tab)) == ("Well", "16.1")
}

test "half-typed notes outlast a reload, and aren't discarded unasked" {
  tab = open_editor()
  tab.type("Notes", "0 Mill")
  tab.reload()
  tab.click("Cancel")
  tab.click("Keep editing")
  expect tab.value("Notes") == "0 Mill"
  tab.click("Cancel")
  tab.click("Discard")
  expect text(tab, "h1") == "Over the Kara-Tal plateau"
}

test "adding a landmark mid-ride keeps the matches" {
  tab = open_at_bridge()
  edit_notes(
    tab,
    hill_notes.replace("10 Bridge", "5 Gate\n10 Bridge").replace("20 Pass", "15 Tap\n20 Pass"),
  )
  expect (matched(tab), water_reading(tab)) == ("112.0", "118.0")
}

test "saving the notes keeps a match from another tab that this one hasn't heard of" {
  tab = open_at_bridge()
  give_reading(tab, "Tap Pass", "124")
  with_pass = tab.stored(:unsent, "handlebar") else panic("the ride is saved")
  tab.click("Undo")
  begin_edit(tab)
  tab.type("Notes", hill_notes.replace("Well", "Deep well"))
  tab.store(:unsent, "handlebar", with_pass, is_heard: false)
  tab.click("Use these notes")
  expect matched(tab) == "124.0" and tab.is_visible("Deep well")
}

test "other notes start a new ride only if she agrees, and Undo brings the old one back" {
  tab = open_at_bridge()
  edit_notes(tab, "0 Harbor\n8 Lighthouse")
  tab.click("Keep editing")
  tab.click("Use these notes")
  tab.click("Start a new ride")
  expect tab.is_visible("Start at Harbor")
  tab.click("Undo")
  expect water_reading(tab) == "136.0"
}

test "starting the ride again keeps the notes" {
  tab = open_at_bridge()
  clear_ride(tab)
  expect tab.is_visible("Start at Low village") and matched(tab) == ""
}

test "opening a file doesn't replace what she has typed, unless she agrees" {
  tab = open_editor()
  tab.type("Notes", "0 Mill\n5 Well")
  tab.add_file("list.txt", "text/plain", "Buy bread".bytes)
  tab.type(css("input[type=file]"), "list.txt")
  wait(1s)
  expect tab.value("Notes") == "0 Mill\n5 Well"
  tab.click("Keep editing")
  expect tab.value("Notes") == "0 Mill\n5 Well"
  tab.type(css("input[type=file]"), "list.txt")
  tab.click("Replace")
  expect tab.value("Notes") == "Buy bread"
}

test "the example can be filled in and used as her own notes" {
  tab = open_editor()
  tab.click("Fill in an example")
  tab.click("Use these notes")
  expect text(tab, "h1") == "Over the Kara-Tal plateau"
  expect text(tab, ".water .place") == "99.0 km, with 5 shelters and 8 places for water"
  expect text(tab, ".water .detail") == "The longest stretch without water is 22.0 km."
}

test "a file that's too large is refused, and what she has typed stays" {
  tab = open_editor()
  tab.type("Notes", "0 Mill\n5 Well")
  tab.add_file("long.txt", "text/plain", "x".repeat(200_001).bytes)
  tab.type(css("input[type=file]"), "long.txt")
  wait(1s)
  expect tab.is_visible("That isn’t a short text file.")
  expect (tab.count(css("dialog")), tab.value("Notes")) == (0, "0 Mill\n5 Well")
}
