import test_tabs { css }
import ./browsing { drag, heading, home_of, is_won, open_lake, start_of, tally }

with test_tabs

test "a win marks its lake, and leads to the next" {
  tab = open_lake(1)
  drag(tab, start_of(1, 1), home_of(1, 1))
  tab.click("Next lake")
  expect heading(tab) == ["Lake 2", "Three Ways"] and tab.address() == "/?lake=2"
  expect tally(tab) == "0 of 3 strokes matched"
  expect tab.texts(css(".mark-unaided")) == ["1"] and tab.texts(css("[aria-current=true]")) == ["2"]
  tab.click("Lake 1, First Light, matched")
  expect is_won(tab)
}

test "a random lake is a wild one, and its address leads back to it" {
  tab = open_lake(1)
  tab.click("Random lake")
  before = heading(tab)
  expect before[1] == "Wild Lake"
  tab.store(:local, "logbook", none)
  tab.reload()
  expect heading(tab) == before
}
