import test_tabs { wait }
import ../page_helpers {
  days, give_reading, loads, mark_detour, open_at_spring, open_crossing, open_notes, set_to, text,
}

with test_tabs

test "each day lists its waters with their loads, and warns of one that she can't carry" {
  tab = open_crossing()
  expect [1, 2, 3, 4].map(day => loads(tab, ".day:nth-child({day})")) == [
    "Leave Village with 1.5 liters | Leave Spring with 6.0 liters",
    "Leave Well with 2.5 liters | Leave Pump with 9.5 liters | 3.5 over what you can carry",
    "",
    "Leave Fountain with 1.5 liters",
  ]
}

test "the loads and the warnings go by her settings, also after a reload" {
  tab = open_crossing()
  set_to(tab, "Liters an hour", "1")
  set_to(tab, "Liters for a dry night", "2")
  set_to(tab, "Liters you can carry", "7.75")
  for _ in 0..2 {
    expect text(tab, ".days .load b")
      == "2.5 liters | 8.0 liters | 5.0 liters | 14.5 liters | 2.5 liters"
    expect text(tab, ".days .load strong")
      == "0.25 over what you can carry | 6.75 over what you can carry"
    tab.reload()
    tab.click("Days")
  }
}

test "skipping a water adds to the load before it, and moves no night" {
  tab = open_at_spring()
  before = days(tab)
  tab.click("Landmarks")
  tab.click("Skip Well")
  tab.click("Days")
  expect days(tab) == before
  expect loads(tab)
    .starts_with("Leave Spring with 8.5 liters | 2.5 over what you can carry | Leave Pump")
}

test "she's still at a water after a detour from it" {
  tab = open_at_spring()
  mark_detour(tab, "1030")
  wait(40m)
  give_reading(tab, "Back on the route", "1040")
  expect loads(tab, ".day:first-child") == "Leave Spring with 6.0 liters"
}

test "there's no load without a plan, or for a stretch that outlasts it" {
  tab = open_crossing()
  set_to(tab, "Start time", "18:00")
  expect loads(tab, "body") == ""
  set_to(tab, "Start time", "17:30")
  expect loads(tab).ends_with("No load for Pump: the stretch from it outlasts the 30 days")
}

test "a load allows for her scale, her slopes and her breaks" {
  notes = "0 Village\n10 Spring\n50 Hut, up\n70 Pass, up\n130 Junction, down"
  tab = open_notes(notes, break_minutes: 10)
  give_reading(tab, "Tap Village", "0")
  wait(44m)
  give_reading(tab, "Tap Spring", "11")
  tab.click("Days")
  expect loads(tab) == "Leave Spring with 11.5 liters | 5.5 over what you can carry"
}
