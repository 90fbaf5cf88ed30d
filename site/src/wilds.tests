// The list of the wild lakes that have been played.
import test_tabs { BrowserTab, css }
import ./browsing { drag, has_upwelling, is_won, open_lake, start_of }

with test_tabs

fn listed(tab: BrowserTab) -> List<Text> { tab.texts(css("dialog .lake")) }

test "a wild lake that was played can be found again, and one that was only looked at isn't listed" {
  set_time_limit(120s)
  tab = open_lake(413)
  tab.click("Played lakes")
  expect listed(tab) == [] and tab.has_text(css("dialog"), "will appear here")
  tab.click("Close")
  drag(tab, start_of(413, 1), start_of(413, 1) + 20.0)
  tab.visit("/?lake=46")
  while not is_won(tab) { tab.press("h") }
  tab.visit("/?lake=500")
  tab.click("Lake 1, First Light, not matched yet")
  tab.reload()
  tab.click("Played lakes")
  expect listed(tab) == ["413", "46"] and not tab.has_text(css("dialog"), "will appear here")
  expect tab.is_visible("Lake 46, Wild Lake, matched with hints")
  expect tab.texts(css("dialog .mark-helped")) == ["46"]
  tab.click("Lake 413, Wild Lake, not matched yet")
  expect tab.count(css("dialog")) == 0 and tab.address() == "/?lake=413"
  expect has_upwelling(tab, start_of(413, 1) + 20.0)
}
