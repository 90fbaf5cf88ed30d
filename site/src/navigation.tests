// Where an address or a button leads.
import json
import test_tabs { BrowserTab, css }
import ./browsing {
  heading, lake_button, open_lake, open_saved, press_each, saved_book, tells_of_link,
}
import ./helpers { made, triangle }
import ./lakes

with test_tabs

// Where lake 3's first loose upwelling is. A stroke runs over its start, so it's read from the
// logbook.
fn nudged_spot(tab: BrowserTab) -> (Int, Int) {
  spot = saved_book(tab).resume(:numbered(3), lakes.lake(3)).upwellings.all[1].spot
  (spot.x, spot.y)
}

test "a run of nudges goes on after a look at the workshop" {
  tab = open_lake(3)
  press_each(tab, "n shift+left")
  expect nudged_spot(tab) == (14, 196)
  tab.click("Make a lake")
  tab.click(lake_button(3))
  tab.press("shift+left")
  expect nudged_spot(tab) == (-10, 196)
  tab.click("Undo")
  expect nudged_spot(tab) == (38, 196) and tab.is_disabled("Undo")
}

test "a look at another lake ends a run of nudges, and leaves nothing chosen" {
  tab = open_lake(3)
  press_each(tab, "n shift+left")
  for number in [2, 3] { tab.click(lake_button(number)) }
  tab.press("shift+left")
  expect nudged_spot(tab) == (14, 196)
  press_each(tab, "n shift+left")
  expect nudged_spot(tab) == (-10, 196)
  tab.click("Undo")
  expect nudged_spot(tab) == (14, 196) and tab.is_enabled("Undo")
}

test "a bad link's notice outlasts a press on the lake's own button, but not the workshop" {
  tab = open_lake(0)
  expect heading(tab)[0] == "Lake 1" and tells_of_link(tab)
  tab.click(lake_button(1))
  expect tells_of_link(tab)
  tab.click("Make a lake")
  tab.click(lake_button(1))
  expect heading(tab)[0] == "Lake 1" and not tells_of_link(tab)
}

test "the workshop's address with another tag leads to the last lake, with no notice" {
  tab = open_lake(3)
  press_each(tab, "n left")
  tab.visit("/?workshop&from=mail")
  expect heading(tab)[0] == "Lake 3" and tab.address() == "/?lake=3"
  expect not tab.is_visible(css(".notice"))
}

// Only a logbook that was written by hand can list one.
test "an unfair lake in Played lakes leads to the lake in play, with a bad link's notice" {
  set_time_limit(120s)
  unfair = made("Stub", pattern: triangle(clouds: [(0, 290)]))
  tab = open_saved(json.fill(`{"stet_version":2,"last_lake":3,"marks":[[?,"helped"]]}`, unfair))
  for from_workshop in [false, true] {
    if from_workshop { tab.click("Make a lake") }
    tab.click("Played lakes")
    tab.click("Stub, matched with hints")
    expect tab.address() == "/?lake=3" and tells_of_link(tab)
  }
}
