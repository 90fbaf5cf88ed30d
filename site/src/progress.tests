// What the browser remembers between visits. damage.tests has what it does with a damaged text.
import test_tabs { css }
import vectors { vec2 }
import ./browsing {
  drag, first_version_logbook, has_upwelling, heading, home_of, is_won, open_lake, start_of, tally,
}

with test_tabs

test "a lake is as it was left, after a look at another and after a new visit" {
  tab = open_lake(2)
  drag(tab, start_of(2, 1), home_of(2, 1))
  tab.click("Lake 10, Compass Work, not matched yet")
  expect tally(tab) == "0 of 2 junctions matched"
  tab.click("Lake 2, Three Ways, not matched yet")
  tab.visit("/")
  expect heading(tab) == ["Lake 2", "Three Ways"] and has_upwelling(tab, home_of(2, 1))
}

test "progress that the first version saved can be finished, and the last lake leads to the first" {
  tab = open_lake(1)
  tab.store(:local, "logbook", first_version_logbook.utf8())
  tab.visit("/")
  expect heading(tab) == ["Lake 999", "Wild Lake"] and not is_won(tab)
  drag(tab, vec2(250.0, -250.0), vec2(30.0, -200.0))
  expect tab.texts(css(".mark-unaided")) == ["1"] and tab.texts(css(".mark-helped")) == ["2", "999"]
  tab.click("Next lake")
  expect tab.address() == "/?lake=1"
}

test "the game goes on when nothing can be saved" {
  tab = open_lake(1)
  tab.set_storage_full(true)
  drag(tab, start_of(1, 1), home_of(1, 1))
  expect is_won(tab)
}

test "moves and hints still count when nothing can be saved" {
  tab = open_lake(2)
  tab.set_storage_full(true)
  tab.click("Hint")
  tab.click("Undo")
  for i in 1..=2 { drag(tab, start_of(2, i), home_of(2, i)) }
  expect tab.texts(css(".mark-helped")) == ["2"]
}
