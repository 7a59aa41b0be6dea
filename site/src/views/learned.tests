import test_tabs { css, wait }
import ../page_helpers { give_reading, open_at_bridge, open_notes, text }

with test_tabs

test "before she rides, every figure is called a guess" {
  tab = open_notes()
  expect text(tab, ".learned b") == "0.0% | 8.0 | 15.0 | 24.0"
  expect tab.count(css(".learned dd", text: "a guess")) == 4
}

test "the scale, the speeds and the legs are read back" {
  tab = open_at_bridge()
  wait(2h)
  give_reading(tab, "Tap Pass", "122")
  wait(18m)
  give_reading(tab, "Tap Spring", "131")
  give_reading(tab, "Wrong turn", "133")
  give_reading(tab, "Tap Hut", "145")

  // She rode 31 km for the notes' 30. It took 198 minutes, where the usual speeds would take 187.5,
  // so the guess for level road is slowed from 15 km/h by as much.
  expect text(tab, ".learned b") == "+3.3% | 7.3 | 14.2 | 30.0"
  expect text(tab, ".learned dd:last-child")
    == "vs. the notes | over 22.0 km | a guess | over 9.0 km"
  tab.click("Legs and pace")
  expect tab.texts(css(".legs td")).chunks(4).map(row => row.join(" "))
    == ["Bridge 10.0 12.0 12.0", "Pass 10.0 10.0 5.0", "Spring 10.0 9.0 30.0", "Hut 10.0 – –"]
}

test "breaks are added to the time to come" {
  tab = open_at_bridge()
  tab.click("Legs and pace")
  tab.type("Allow for breaks still to come", "20 min for each hour of riding")
  expect text(tab, ".water .detail") == "24.0 km from your last reading, in about 2 h 00 min"
}

test "a short climb in a long descent doesn't promise a hut that's far uphill" {
  tab = open_notes("0 Pass\n19 Ford, down\n20 Bridge, up\n25 Cairn, up\n80 Hut, up")
  give_reading(tab, "Tap Pass", "100")
  tab.type("Stopping time", "17:00")
  tab.press("enter")
  wait(30m)
  give_reading(tab, "Tap Bridge", "120")
  expect text(tab, ".learned > :nth-child(2) dd") == "8.0 km/h | a guess"
  expect text(tab, ".learned > :nth-child(4) dd") == "44.0 km/h | over 19.0 km"
  expect text(tab, ".shelter .place") == "No shelter is safely in reach"
  wait(30m)
  give_reading(tab, "Tap Cairn", "125")
  expect text(tab, ".learned > :nth-child(2) dd") == "10.0 km/h | over 6.0 km"
}
