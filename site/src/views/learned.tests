import test_tabs { BrowserTab, css, wait }
import ../page_helpers {
  answer, download_notes, give_reading, open_at_bridge, open_notes, pace, scale, set_to, text,
  water_reading,
}

with test_tabs

test "before she rides, every figure is called a guess" {
  tab = open_notes()
  expect text(tab, ".learned b") == "0.0% | 8.0 | 15.0 | 24.0"
  expect tab.count(css(".learned dd", text: "a guess")) == 4
}

test "the scale, the speeds and the legs are read back" {
  tab = open_at_bridge()
  wait(2h)
  give_reading(tab, "Tap Pass", "122")
  wait(18m)
  give_reading(tab, "Tap Spring", "131")
  give_reading(tab, "Wrong turn", "133")
  give_reading(tab, "Tap Hut", "145")

  // She rode 31 km for the notes' 30. It took 198 minutes, where the usual speeds would take 187.5,
  // so the guess for level road is slowed from 15 km/h by as much.
  expect text(tab, ".learned b") == "+3.3% | 7.3 | 14.2 | 30.0"
  expect text(tab, ".learned dd:last-child")
    == "vs. the notes | over 22.0 km | a guess | over 9.0 km"
  tab.click("Legs and pace")
  expect tab.texts(css(".legs td")).chunks(4).map(row => row.join(" "))
    == ["Bridge 10.0 12.0 12.0", "Pass 10.0 10.0 5.0", "Spring 10.0 9.0 30.0", "Hut 10.0 – –"]
}

test "breaks are added to the time to come" {
  tab = open_at_bridge()
  tab.click("Legs and pace")
  tab.type("Allow for breaks still to come", "20 min for each hour of riding")
  expect text(tab, ".water .detail") == "24.0 km from your last reading, in about 2 h 00 min"
}

test "a short climb in a long descent doesn't promise a hut that's far uphill" {
  tab = open_notes("0 Pass\n19 Ford, down\n20 Bridge, up\n25 Cairn, up\n80 Hut, up")
  give_reading(tab, "Tap Pass", "100")
  set_to(tab, "Stopping time", "17:00")
  wait(30m)
  give_reading(tab, "Tap Bridge", "120")
  expect pace(tab, :up) == "8.0 km/h | a guess"
  expect pace(tab, :down) == "44.0 km/h | over 19.0 km"
  expect text(tab, ".shelter .place") == "No shelter is safely in reach"
  wait(30m)
  give_reading(tab, "Tap Cairn", "125")
  expect pace(tab, :up) == "10.0 km/h | over 6.0 km"
}

// She taps Village at 1000 at nine, and says that the notes are off whenever she's asked.
fn open_at_cairn(bridge: Int, taps: [(Int, Str); 2]) -> BrowserTab {
  tab = open_notes("0 Village\n{bridge} Bridge\n30 Cairn\n60 Spring\n120 Well")
  give_reading(tab, "Tap Village", "1000")
  for i, (minutes, reading) in taps {
    wait(1m * minutes)
    give_reading(tab, ["Tap Bridge", "Tap Cairn"][i], reading)
    if tab.is_visible("Yes, the notes are off") { answer(tab, "Yes, the notes are off") }
  }

  tab
}

fn scale_and_water(tab: BrowserTab) -> (Text, Text) { (scale(tab), water_reading(tab)) }

test "one misplaced bridge moves neither her scale nor the other landmarks in a download" {
  tab = open_at_cairn(20, [(106, "1026.5"), (14, "1030")])
  expect scale_and_water(tab) == ("0.0%", "1060.0")
  tab.click("Legs and pace")
  expect tab.texts(css(".legs td")).chunks(4).map(row => row.join(" "))
    == ["Bridge 20.0 26.5 15.0", "Cairn 10.0 3.5 –"]
  expect download_notes(tab).lines()[1..].map(it => Text(it.cut(',').0))
    == ["0.0 km Village", "26.5 km Bridge", "30.0 km Cairn", "60.0 km Spring", "120.0 km Well"]
}

test "a short leg counts if the one after it makes up for it" {
  expect scale_and_water(open_at_cairn(10, [(14, "1003.5"), (106, "1030")])) == ("0.0%", "1060.0")
}

test "a short leg is left out if the one beside it agrees with the notes" {
  expect scale_and_water(open_at_cairn(20, [(80, "1020"), (14, "1023.5")])) == ("0.0%", "1053.5")
}
