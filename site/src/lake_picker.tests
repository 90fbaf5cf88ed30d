import test_tabs { css }
import vectors { vec2 }
import ./browsing {
  drag, first_version_logbook, has_upwelling, heading, home_of, is_won, open_lake, start_of, tally,
}

with test_tabs

test "a win marks its lake, and leads to the next" {
  tab = open_lake(1)
  drag(tab, start_of(1, 1), home_of(1, 1))
  tab.click("Next lake")
  expect heading(tab) == ["Lake 2", "Three Ways"] and tab.address() == "/?lake=2"
  expect tally(tab) == "0 of 3 strokes matched"
  expect tab.texts(css(".mark-unaided")) == ["1"] and tab.texts(css("[aria-current=true]")) == ["2"]
  tab.click("Lake 1, First Light, matched")
  expect is_won(tab)
}

test "a lake is as it was left, after a look at another and after a new visit" {
  tab = open_lake(2)
  drag(tab, start_of(2, 1), home_of(2, 1))
  tab.click("Lake 10, Compass Work, not matched yet")
  expect tally(tab) == "0 of 2 junctions matched"
  tab.click("Lake 2, Three Ways, not matched yet")
  tab.visit("/")
  expect heading(tab) == ["Lake 2", "Three Ways"] and has_upwelling(tab, home_of(2, 1))
}

test "a random lake is a wild one, and its address leads back to it" {
  tab = open_lake(1)
  tab.click("Random lake")
  before = heading(tab)
  expect before[1] == "Wild Lake"
  tab.store(:local, "logbook", none)
  tab.reload()
  expect heading(tab) == before
}

test "a friend gets the same wild lake from the address that a returning player sees" {
  tab = open_lake(1)
  tab.click("Random lake")
  tab.visit("/")
  expect heading(tab)[1] == "Wild Lake" and tab.has_text(css(".story"), "send its address")
  (shown, address) = (heading(tab), tab.address())
  tab.store(:local, "logbook", none)
  tab.visit(address)
  expect heading(tab) == shown
}

test "a bad address and a damaged logbook lead to the first lake" {
  tab = open_lake(1000)
  expect heading(tab) == ["Lake 1", "First Light"]
  tab.store(:local, "logbook", `{"attempts":{"1":{"upwellings":{"all":[]}}}}`)
  tab.visit("/?lake=soon")
  expect has_upwelling(tab, start_of(1, 1))
}

// The tests in lakes.tests run natively, so these two check that a browser makes the same lakes.
test "a shared address leads to the lake that was published" {
  tab = open_lake(413)
  expect tally(tab) == "0 of 13 strokes matched"
  for point in [vec2(27.0, 221.0), vec2(-119.0, -286.0), vec2(362.0, 47.0)] {
    expect has_upwelling(tab, point)
  }
}

test "progress that the first version saved can be finished, and the last lake leads to the first" {
  tab = open_lake(1)
  tab.store(:local, "logbook", first_version_logbook.utf8())
  tab.visit("/")
  expect heading(tab) == ["Lake 999", "Wild Lake"] and not is_won(tab)
  drag(tab, vec2(250.0, -250.0), vec2(30.0, -200.0))
  expect tab.texts(css(".mark-unaided")) == ["1"] and tab.texts(css(".mark-helped")) == ["2", "999"]
  tab.click("Next lake")
  expect tab.address() == "/?lake=1"
}

test "saved upwellings aren't used if one crowds another or is ashore" {
  tab = open_lake(1)
  for (spot, is_used) in [(`121, "y": 54`, true), (`121, "y": 53`, false), (`431, "y": 0`, false)] {
    tab.store(:local, "logbook", first_version_logbook.replace(`250, "y": -250`, spot).utf8())
    tab.visit("/?lake=999")
    expect tab.is_enabled("Reset") == is_used
  }
}
