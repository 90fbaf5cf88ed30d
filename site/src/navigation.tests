// Where an address or a button leads.
import json
import test_tabs { BrowserTab, css }
import vectors { vec2 }
import ./browsing {
  drag, has_upwelling, heading, home_of, lake_button, link_to, open_lake, open_saved, press_each,
  saved_book, start_of, tally, tells_of_link,
}
import ./helpers { made, triangle }
import ./lakes

with test_tabs

// Where lake 3's first loose upwelling is. A stroke runs over its start, so it's read from the
// logbook.
fn nudged_spot(tab: BrowserTab) -> (Int, Int) {
  spot = saved_book(tab).resume(:numbered(3), lakes.lake(3)).upwellings.all[1].spot
  (spot.x, spot.y)
}

test "a run of nudges goes on after a look at the workshop" {
  tab = open_lake(3)
  press_each(tab, "n shift+left")
  expect nudged_spot(tab) == (14, 196)
  tab.click("Make a lake")
  tab.click(lake_button(3))
  tab.press("shift+left")
  expect nudged_spot(tab) == (-10, 196)
  tab.click("Undo")
  expect nudged_spot(tab) == (38, 196) and tab.is_disabled("Undo")
}

test "a look at another lake ends a run of nudges, and leaves nothing chosen" {
  tab = open_lake(3)
  press_each(tab, "n shift+left")
  for number in [2, 3] { tab.click(lake_button(number)) }
  tab.press("shift+left")
  expect nudged_spot(tab) == (14, 196)
  press_each(tab, "n shift+left")
  expect nudged_spot(tab) == (-10, 196)
  tab.click("Undo")
  expect nudged_spot(tab) == (14, 196) and tab.is_enabled("Undo")
}

test "the workshop's address with another tag leads to the last lake, with no notice" {
  tab = open_lake(3)
  press_each(tab, "n left")
  tab.visit("/?workshop&from=mail")
  expect heading(tab)[0] == "Lake 3" and tab.address() == "/?lake=3"
  expect not tab.is_visible(css(".notice"))
}

test "a friend gets the same wild lake from the address that a returning player sees" {
  tab = open_lake(1)
  tab.click("Random lake")
  tab.visit("/")
  expect heading(tab)[1] == "Wild Lake" and tab.has_text(css(".story"), "send its address")
  (shown, address) = (heading(tab), tab.address())
  tab.store(:local, "logbook", none)
  tab.visit(address)
  expect heading(tab) == shown
}

// The tests in lakes.tests run natively, so these two check that a browser makes the same lakes.
test "a shared address leads to the lake that was published" {
  tab = open_lake(413)
  expect tally(tab) == "0 of 13 strokes matched"
  for point in [vec2(27.0, 221.0), vec2(-119.0, -286.0), vec2(362.0, 47.0)] {
    expect has_upwelling(tab, point)
  }
}

test "a bad address and a damaged logbook lead to the first lake" {
  tab = open_lake(1000)
  expect heading(tab) == ["Lake 1", "First Light"]
  tab.store(:local, "logbook", `{"attempts":{"1":{"upwellings":{"all":[]}}}}`)
  tab.visit("/?lake=soon")
  expect has_upwelling(tab, start_of(1, 1))
}

test "a bad link opens the last lake as it was left, and says so" {
  set_time_limit(180s)
  tab = open_lake(3)
  drag(tab, start_of(3, 1), home_of(3, 1))
  saved = tab.stored(:local, "logbook")
  link = link_to(made("<b>Åsa & Bo</b> #1"))
  unfair = link_to(made("Stub", pattern: triangle(clouds: [(0, 290)])))
  for address in [
    link[..link.size - 1],
    link[..20] + "%" + link[21..],
    unfair,
    "/?lake=1000",
    "/?lake=41x",
  ] {
    tab.visit(address)
    expect tab.address() == "/?lake=3" and tells_of_link(tab) and has_upwelling(tab, home_of(3, 1))
  }

  expect tab.stored(:local, "logbook") == saved
  tab.visit("/")
  expect tab.address() == "/?lake=3" and not tells_of_link(tab)
}

test "a bad link's notice shows beside a win too, until a move or another lake" {
  set_time_limit(120s)
  tab = open_lake(1)
  tab.press("h")
  for button in ["Play again", "Lake 2, Three Ways, not matched yet"] {
    tab.visit("/?lake=0")
    expect tells_of_link(tab)
    tab.click(button)
    expect not tells_of_link(tab)
  }
}

test "a bad link's notice outlasts a press on the lake's own button, but not the workshop" {
  tab = open_lake(0)
  expect heading(tab)[0] == "Lake 1" and tells_of_link(tab)
  tab.click(lake_button(1))
  expect tells_of_link(tab)
  tab.click("Make a lake")
  tab.click(lake_button(1))
  expect heading(tab)[0] == "Lake 1" and not tells_of_link(tab)
}

test "an unfair lake isn't opened even if the logbook names it" {
  unfair = made("Stub", pattern: triangle(clouds: [(0, 290)]))
  expect open_saved("\{\"stet_version\":2,\"last_lake\":{json.encode(unfair)}}").address()
    == "/?lake=1"
}

// Only a logbook that was written by hand can list one.
test "an unfair lake in Played lakes leads to the lake in play, with a bad link's notice" {
  set_time_limit(120s)
  unfair = made("Stub", pattern: triangle(clouds: [(0, 290)]))
  tab = open_saved(json.fill(`{"stet_version":2,"last_lake":3,"marks":[[?,"helped"]]}`, unfair))
  for from_workshop in [false, true] {
    if from_workshop { tab.click("Make a lake") }
    tab.click("Played lakes")
    tab.click("Stub, matched with hints")
    expect tab.address() == "/?lake=3" and tells_of_link(tab)
  }
}
