import test_tabs { BrowserTab, css, wait }
import ../page_helpers { give_reading, open_at_bridge, set_to }

with test_tabs

fn style_of(tab: BrowserTab, selector: Str) -> Text {
  (tab.attribute(css(selector), "style") else "").replace(" ", "")
}

// The picture runs from 5% at 0 km to 95% at 70 km, and from 80% at 1000 m to 34% at 2000 m.
test "the road, the rider and the signs are drawn where the notes put them" {
  tab = open_at_bridge()
  expect tab.attribute(css(".ridden"), "points") == "5.0,80.0 17.8,61.6"
  expect tab.attribute(css(".road:not(.ridden)"), "points")
    == "17.8,61.6 30.7,34.0 43.5,57.0 56.4,57.0 69.2,57.0 82.1,57.0 95.0,57.0"
  expect style_of(tab, ".rider").contains("left:17.8%")
  expect style_of(tab, ".pin[title=Pass]").contains("left:30.7%;top:34")
  expect tab.count(css(".pin [data-tone=water]")) == 2
  expect tab.count(css(".pin [data-tone=shelter]")) == 4
}

test "the rider moves with the route, and stays put on a detour" {
  tab = open_at_bridge()
  wait(30m)
  give_reading(tab, "Odometer", "118")
  expect style_of(tab, ".rider").contains("left:24.2%")
  give_reading(tab, "Wrong turn", "121")
  give_reading(tab, "Back on the route", "124")
  expect style_of(tab, ".rider").contains("left:24.2%")
}

test "night falls where she'll be at her stopping time" {
  tab = open_at_bridge()
  expect tab.count(css(".dusk")) == 0
  set_to(tab, "Stopping time", "11:54")
  expect style_of(tab, ".dusk").contains("left:50")
  expect tab.attribute(css(".panorama"), "aria-label")
    == "You’re 10.0 km along, by the notes. By your stopping time you should be at 35.0 km."
}
