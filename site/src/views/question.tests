import test_tabs { BrowserTab, css, role, wait }
import ../page_helpers {
  answer, give_reading, matched, open_at_bridge, open_crossing, open_notes, rejoin_elsewhere, scale,
  text, totals, water_reading,
}

with test_tabs

// She has matched the spring without seeing the pass, and the list shows every landmark.
fn open_past_unseen_pass() -> BrowserTab {
  tab = open_at_bridge()
  wait(90m)
  give_reading(tab, "Tap Spring", "136")
  tab.click("Show 3 earlier landmarks")
  tab
}

test "a landmark that's out of order is questioned, and isn't used meanwhile" {
  tab = open_past_unseen_pass()
  give_reading(tab, "Tap Pass", "138")
  expect text(tab, "dialog [role=alert]")
    == "The notes put it before Spring, which you’ve already matched."
  tab.reload()
  expect (matched(tab), water_reading(tab)) == ("136.0", "160.0")
}

test "saying no, Escape and a second Enter all keep the matches" {
  tab = open_past_unseen_pass()
  give_reading(tab, "Tap Pass", "138")
  match each(1, 2, 3) {
    1 => answer(tab, "No, keep my matches")
    2 => tab.press("escape")
    else => tab.press("enter")
  }

  expect (tab.count(role(:dialog)), matched(tab)) == (0, "100.0 | 112.0 | 136.0")
}

test "overruling drops the match that it names" {
  tab = open_past_unseen_pass()
  give_reading(tab, "Tap Pass", "138")
  expect tab.is_visible("Match it here, at 138.0. This unmatches Spring.")
  answer(tab, "Yes, I was wrong before")
  expect text(tab, "[data-standing=matched] strong") == "Low village | Bridge | Pass"
  expect matched(tab) == "100.0 | 112.0 | 138.0"
}

test "riding back to a landmark keeps the scale, and starts again from there" {
  tab = open_at_bridge()
  wait(30m)
  give_reading(tab, "Tap Bridge", "117")
  expect text(tab, "dialog [role=alert]") == "You already matched it, at 112.0."
  expect tab.is_visible("All you’ve ridden since then becomes a detour.")
  answer(tab, "Yes, I rode back to it")
  expect water_reading(tab) == "141.0"
}

test "a reading that's far from the notes can be retyped" {
  tab = open_at_bridge()
  give_reading(tab, "Tap Pass", "142")
  expect text(tab, "dialog [role=alert]") == "142.0 is 18.0 km later than the notes would have it."
  answer(tab, "Check the reading")
  expect tab.value(css("#reading")) == "142"
}

test "an unmarked detour leaves the scale alone, and notes that are off change it" {
  (label, expected) = each(("Yes, after a detour", "142.0"), ("Yes, the notes are off", "145.0"))
  tab = open_at_bridge()
  wait(90m)
  give_reading(tab, "Tap Pass", "130")
  answer(tab, label)
  expect water_reading(tab) == expected
}

test "each answer puts the distance where it says" {
  (button, reading, label, expected) = each(
    ("Tap Pass", "130", "Yes, after a detour", "30.0 km | 24.0 km | 6.0 km"),
    ("Tap Pass", "130", "Yes, the notes are off", "30.0 km | 30.0 km | 0.0 km"),
    ("Tap Bridge", "117", "Yes, I rode back to it", "17.0 km | 12.0 km | 5.0 km"),
    ("Tap Bridge", "117", "Yes, I was wrong before", "17.0 km | 17.0 km | 0.0 km"),
  )
  tab = open_at_bridge()
  wait(30m)
  give_reading(tab, button, reading)
  answer(tab, label)
  tab.click("Log")
  expect totals(tab) == expected
}

test "a leap isn't used until she says that it's right, and is then still a Stop" {
  tab = open_at_bridge()
  give_reading(tab, "Stop", "143")
  answer(tab, "Check the reading")
  expect text(tab, ".dock p") == "Last reading 112.0, just now"
  tab.click("Save")
  answer(tab, "It’s right")
  expect text(tab, ".dock p")
    == "Stopped at 143.0. Times assume that you leave now. | Already set off? Instead of Ride on, give an Odometer reading, which leaves this leg untimed."
}

test "riding back makes a detour of a wrong turn that she didn't retrace" {
  tab = open_at_bridge()
  wait(20m)
  give_reading(tab, "Wrong turn", "116")
  rejoin_elsewhere(tab, "119")
  give_reading(tab, "Tap Bridge", "121")
  answer(tab, "Yes, I rode back to it")
  tab.click("Log")
  expect totals(tab) == "21.0 km | 12.0 km | 9.0 km"
}

test "she can ride back to a shelter that she passed without a tap, and it isn't progress" {
  tab = open_notes("0 Gate\n20 Bridge\n25 Hut\n30 Ford\n50 Well")
  give_reading(tab, "Tap Gate", "100")
  wait(80m)
  give_reading(tab, "Tap Bridge", "120")
  wait(40m)
  give_reading(tab, "Tap Ford", "130")
  expect text(tab, ".shelter .aside") == "Behind you: Hut, 5.0 km back."
  wait(20m)
  tab.click("Show 3 earlier landmarks")
  give_reading(tab, "Tap Hut", "135")
  expect tab.is_visible("All you’ve ridden since Ford becomes a detour. This unmatches Ford.")
  answer(tab, "Yes, I rode back to it")
  expect (matched(tab), water_reading(tab)) == ("100.0 | 120.0 | 135.0", "160.0")

  // Nothing says how much of the way from the bridge to the ford came before the hut.
  tab.click("Log")
  expect totals(tab) == "35.0 km | 20.0 km | 5.0 km | 10.0 km"
}

// Her odometer agrees with the notes, so the spring is expected at 140. It's now noon.
fn open_after_reading(reading: Str) -> BrowserTab {
  tab = open_notes("0 Village\n10 Bridge\n20 Cairn\n40 Spring\n100 Well")
  for (name, at) in [("Village", "100"), ("Bridge", "110"), ("Cairn", "120")] {
    give_reading(tab, "Tap {name}", at)
    wait(40m)
  }

  wait(50m)
  give_reading(tab, "Odometer", reading)
  wait(10m)
  tab
}

// The Log's totals, her scale and the next water's reading.
fn figures(tab: BrowserTab) -> Text {
  tab.click("Log")
  "{totals(tab)} | {scale(tab)} | {water_reading(tab)}"
}

test "she's asked whether she rode back to a spring that a reading had put behind her" {
  (label, expected) = each(
    ("Yes, I rode back to it", "45.0 km | 40.0 km | 5.0 km | 0.0% | 205.0"),
    ("Yes, the notes are off", "45.0 km | 45.0 km | 0.0 km | +12.5% | 212.5"),
  )
  tab = open_after_reading("142.5")
  give_reading(tab, "Tap Spring", "145")
  expect text(tab, "dialog [role=alert]")
    == "An earlier reading had put you beyond it. 145.0 is 5.0 km later than the notes would have it."
  answer(tab, label)
  expect figures(tab) == expected
}

test "she isn't asked if no reading had put her beyond it, or she hasn't moved since" {
  (reading, tap, well) = each(("139", "141", "202.5"), ("142", "142", "205.0"))
  tab = open_after_reading(reading)
  give_reading(tab, "Tap Spring", tap)
  expect (tab.count(role(:dialog)), water_reading(tab)) == (0, well)
}

test "a tap that's also far from the notes gets one question, with every answer" {
  tab = open_after_reading("146")
  give_reading(tab, "Tap Spring", "152")
  expect text(tab, "dialog strong")
    == "Check the reading | Yes, I rode back to it | Yes, after a detour | Yes, the notes are off"
  answer(tab, each("Yes, I rode back to it", "Yes, after a detour"))
  expect (tab.count(role(:dialog)), figures(tab))
    == (0, "52.0 km | 40.0 km | 12.0 km | 0.0% | 212.0")
}

test "riding back to a hut that she missed isn't progress, also after a reload" {
  tab = open_crossing()
  tab.click("Landmarks")
  wait(2h)
  give_reading(tab, "Tap Spring", "1030")
  wait(3h)
  give_reading(tab, "Odometer", "1075")
  wait(20m)
  give_reading(tab, "Tap Hut", "1080")
  answer(tab, "Yes, I rode back to it")
  for _ in 0..2 {
    expect figures(tab) == "80.0 km | 70.0 km | 10.0 km | 0.0% | 1110.0"
    tab.reload()
  }
}
