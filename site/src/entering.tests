import test_tabs { css, open_tab, role, wait }
import ./page_helpers { give_reading, matched, open_at_bridge, text, water_reading }

with test_tabs

test "two taps give a reading and a time for every landmark ahead" {
  tab = open_at_bridge()
  expect water_reading(tab) == "136.0"
  expect text(tab, ".water .detail") == "24.0 km from your last reading, in about 1 h 30 min"
  expect tab.texts(css(".route .when")) == [
    "112.0 10:00 AM",
    "≈ 124.0 11:00 AM",
    "≈ 136.0 11:30 AM",
    "≈ 148.0 12:18 PM",
    "≈ 160.0 1:06 PM",
    "≈ 172.0 1:54 PM",
    "≈ 184.0 2:42 PM",
  ]
}

test "skipping the spring moves the next water on, and leaves the matches alone" {
  tab = open_at_bridge()
  tab.click("Show 1 earlier landmark")
  tab.click("Skip Spring")
  expect (text(tab, ".water .place"), water_reading(tab)) == ("Well", "160.0")
  expect matched(tab) == "100.0 | 112.0"
  expect text(tab, "[data-standing=skipped] strong") == "Spring"
}

test "a landmark that she passed without a tap is listed as not seen" {
  tab = open_at_bridge()
  wait(90m)
  give_reading(tab, "Tap Spring", "136")
  tab.click("Show 3 earlier landmarks")
  expect tab.texts(css(".route .when"))[2] == "not seen"
  expect not tab.is_visible("Skip Pass") and tab.is_visible("Skip Hut")
}

test "a reading that's blank, garbled or lower than the last isn't saved" {
  tab = open_at_bridge()
  give_reading(tab, "Tap Pass", each("", "12x", "111.9"))
  expect tab.count(css("dialog [role=alert]")) == 1
  tab.click("Cancel")
  expect matched(tab) == "112.0"
}

test "a half-typed reading isn't carried to the next landmark" {
  tab = open_at_bridge()
  tab.click("Tap Pass")
  tab.type(css("#reading"), "12")
  tab.press("escape")
  tab.click("Tap Spring")
  expect tab.value(css("#reading")) == ""
  expect tab.is_visible("The notes put it at about 136.0.")
}

test "Undo takes back one entry at a time" {
  tab = open_at_bridge()
  tab.click("Skip Spring")
  tab.click("Undo")
  expect water_reading(tab) == "136.0"
  tab.click("Undo")
  expect water_reading(tab) == "130.0"
}

test "the ride is still there after a reload" {
  tab = open_at_bridge()
  tab.reload()
  expect (matched(tab), water_reading(tab)) == ("112.0", "136.0")
}

test "two tabs share one ride, and neither can undo or overwrite the other's entry" {
  first = open_at_bridge()
  second = open_tab("/")
  first.click("Tap Pass")
  wait(1h)
  give_reading(second, "Tap Pass", "124")
  expect first.count(role(:dialog)) == 0 and first.is_disabled("Undo")
  first.click("Skip Spring")
  expect (matched(first), water_reading(second)) == ("124.0", "160.0")
}

test "an entry isn't made over a change that this tab hasn't heard of" {
  tab = open_at_bridge()
  saved = tab.stored(:unsent, "handlebar") else panic("the ride is saved")
  tab.store(:unsent, "handlebar", saved.replace("112000", "111000"), is_heard: false)
  tab.click(each("Skip Spring", "Undo"))
  expect tab.is_visible("The ride had changed in another tab, so that wasn’t done.")
  expect water_reading(tab) == "133.0"
}
