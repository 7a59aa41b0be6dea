import test_tabs { BrowserTab, css, wait }
import ../page_helpers {
  days, give_reading, loads, open_at_spring, open_notes, rest_at, set_to, text,
}

with test_tabs

fn need(tab: BrowserTab) -> Text { text(tab, ".water .need > span") }

test "a little slow, she's told what a dry night at the hut takes, and what riding on does" {
  tab = open_notes("0 Village\n55 Hut\n100 Well\n150 Town")
  give_reading(tab, "Tap Village", "1000")
  expect (loads(tab, ".water"), need(tab)) == ("Leave Village with 4.5 liters", "")
  wait(4h + 5m)
  give_reading(tab, "Tap Hut", "1055")
  tab.click("Days")
  expect days(tab)[0].starts_with("Today | 0.0 km | Hut")
  expect loads(tab, ".water") == "Leave Well with 2.5 liters"
  expect need(tab)
    == "You need 5.5 liters to reach Well, with 1 dry night | Or 2.5 liters if you ride there today, arriving at 4:25 PM"
  tab.click("Sleep at Well")
  expect need(tab) == "You need 2.5 liters to reach Well, with no dry night"
}

test "a rest where she is adds a dry night to what she needs, unless she rides on" {
  tab = open_at_spring()
  expect (loads(tab, ".water"), need(tab)) == ("Leave Spring with 6.0 liters", "")
  wait(2h + 40m)
  give_reading(tab, "I’m at Hut", "1070")
  riding_on = "Or 1.5 liters if you ride there today, arriving at 3:40 PM"
  expect need(tab) == "You need 4.5 liters to reach Well, with 1 dry night | {riding_on}"
  rest_at(tab, "Hut")
  expect need(tab) == "You need 7.5 liters to reach Well, with 2 dry nights | {riding_on}"
}

test "with no more water, she's told what she needs to the finish" {
  tab = open_notes("0 Village\n50 Bridge\n200 Junction")
  give_reading(tab, "Tap Village", "1000")
  wait(3h + 20m)
  give_reading(tab, "Tap Bridge", "1050")
  expect need(tab) == "You need 9.5 liters to reach the finish, with 1 dry night"
}

test "there's no figure at the finish, without a plan, or beyond its 30 days" {
  tab = open_notes("0 Gate\n30 Well\n40 Pass\n4000 Bridge")
  give_reading(tab, "Tap Gate", "0")
  expect need(tab) == "You need 1.5 liters to reach Well, with no dry night"
  tab.click("Days")
  set_to(tab, "Start time", "18:00")
  expect need(tab) == ""
  set_to(tab, "Start time", "08:00")
  tab.click("Landmarks")
  tab.click("Skip Well")
  expect need(tab) == ""
  tab.click("Skip Bridge")
  expect need(tab) == "You need 2.0 liters to reach the finish, with no dry night"
  give_reading(tab, "Tap Pass", "40")
  expect need(tab) == ""
}

test "off the route, she's told that the way back isn't in what she needs" {
  tab = open_notes("0 Gate\n30 Well")
  give_reading(tab, "Tap Gate", "0")
  give_reading(tab, "Wrong turn", "5")
  expect need(tab)
    == "You need 1.5 liters to reach Well, with no dry night | That leaves out your way back to the route"
}

type AtHut = nothing | reads_on | sleeps | rests

// Wherever a later plan puts her nights, the card has to cover them. They're counted from the Days
// tab. She drinks half a liter an hour and 3 in a dry night, and "if slow" adds a quarter.
test "between waters, the card's liters cover the slow riding and each dry night in the plan" {
  (to_well, pace) = each((20, 3), (45, 5), (160, 8))  // The pace is in minutes a kilometer.
  at_hut = each(AtHut.nothing, AtHut.reads_on, AtHut.sleeps, AtHut.rests)
  tab = open_notes("0 Village\n55 Hut\n{55 + to_well} Well\n400 Town")
  give_reading(tab, "Tap Village", "0")
  wait(55m * pace)
  give_reading(tab, "Tap Hut", "55")
  tab.click("Days")
  if at_hut is :sleeps | :rests { tab.click("Sleep at Hut") }
  if at_hut is :rests { tab.click("Rest a day at Hut") }
  if at_hut is :reads_on { give_reading(tab, "Stop", "56") }

  var nights = 0
  while not tab.has_text(css(".day:nth-child({nights + 1})"), "Leave Well") { nights += 1 }
  minutes = (to_well - if at_hut is :reads_on { 1 } else { 0 }) * pace
  halves = (minutes * 5).ceil_div(60 * 4) + 6 * nights
  expect need(tab).starts_with("You need {halves / 2}.{halves % 2 * 5} liters to reach Well,")
}
