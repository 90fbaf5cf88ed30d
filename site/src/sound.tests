import test_tabs
import ./browsing { drag, home_of, is_won, open_lake, start_of }

test "the sound can be turned off, and stays off" with test_tabs {
  tab = open_lake(1)
  expect tab.attribute("Sound", "aria-pressed") == "true"
  tab.click("Sound")
  tab.reload()
  expect tab.attribute("Sound", "aria-pressed") == "false"
  drag(tab, start_of(1, 1), home_of(1, 1))
  expect is_won(tab)
}
